// Reads a whole register and checks every recorded distance against the names themselves. It takes
// no shortcuts, so that it shares none of the tree's mistakes.
import ./blocks { Error }
import ./distance
import ./model { Pages }
import ./names { Name }
import ./page { Address }
import ./pager { Pager, file_is_faithful, index_is_faithful }
import ./tree

pub data Census { names: Size, pages: Size, levels: Int }

// Every page that has been read is the model's.
spec fn has_read_from(stored: Pages) -> Bool {
  every Pager.read(_, address) returned found { stored.at(address) == :holds(found.value) }
}

pub fn check(register: Pager) -> Census {
  // A register that passes is all that the claims about adding, removing and searching ask for.
  claim if succeeds and has_read_from(register.pages) { register.is_sound() }
  claim if succeeds
      and has_read_from(register.pages)
      and file_is_faithful()
      and index_is_faithful() {
    register.is_soundly_linked()
  }

  summary = register.summary
  var pages = List<Address>()
  found = check_page(register, summary.root, page.root_representative, edit pages)
  register.check_space(pages)
  if Set.of(found).size != found.size { fail Error.damaged("a name is on file twice") }
  if found.size != summary.name_count {
    fail Error.damaged("there should be {summary.name_count} names, but there are {found.size}")
  }

  check_links(register)
  Census { names: found.size, pages: pages.size, levels: Int(summary.root.level) + 1 }
}

// The tree has passed by now, so it can be trusted to say what's on file.
fn check_links(register: Pager) {
  claim if succeeds and index_is_faithful() { register.links.are_flat() }
  claim if succeeds and register.is_sound() and file_is_faithful() and index_is_faithful() {
    register.links.are_among(register.on_file())
  }

  found = register.all_links()
  linked = found.map(link => link.variant) + found.map(link => link.official)
  on_file = tree.on_file_among(register, linked)
  officials = Map.of(found, link => (link.variant, link.official))
  for link in found {
    check_linked(link.variant, on_file)
    check_linked(link.official, on_file)
    if officials.has(link.official) { fail has_another_link(link.official) }
    if officials[link.variant] != link.official { fail has_another_link(link.variant) }
  }

  prove every link in found { on_file.has(link.variant) and on_file.has(link.official) }
  prove if register.is_sound() and file_is_faithful() {
    every name in on_file { register.on_file().has(name) }
  }
}

fn check_linked(name: Name, on_file: Set<Name>) {
  if not on_file.has(name) {
    fail Error.damaged("{name.spelling} is linked, but isn't on file")
  }

  if name.is_legacy() {
    fail Error.damaged("{name.spelling} is linked, but is a legacy name")
  }
}

fn has_another_link(variant: Name) -> Error {
  :damaged("{variant.spelling} is a variant, but has another link")
}

// Returns the letters of every name beneath the page.
fn check_page(
  register: Pager,
  address: Address,
  representative: [Char],
  edit pages: List<Address>,
) -> List<List<Char>> {
  spec stored = register.pages
  claim if succeeds and has_read_from(stored) {
    stored.is_sound_at(address, representative)
      and result == letters_of_each(stored.names_at(address))
      and pages == old pages + stored.addresses_at(address)
  }

  pages.push(address)
  contents = register.read(address)
  entries = contents.value.entries
  if not contents.value.belongs_at(address.level) {
    fail damaged(address, "an entry from another level")
  }

  if entries.size > register.summary.capacity { fail damaged(address, "too many entries") }

  var found = List<List<Char>>()
  for at, entry in entries {
    invariant if has_read_from(stored) {
      stored.has_page(address)
        and entries == stored.entries(address)
        and model.are_measured_from(representative, entries[..at])
        and (every done in entries[..at] { stored.is_sound_under(done) })
        and found == letters_of_each(stored.names_in(entries[..at]))
        and pages == old pages + [address] + stored.addresses_in(entries[..at])
    }

    letters = entry.name.letters
    if entry.offset != distance.between(representative, letters) {
      fail damaged(address, "a wrong offset for {entry.name.spelling}")
    }

    if entry.branch is some(branch) {
      beneath = check_page(register, branch.address, letters, edit pages)
      if farthest(letters, beneath) != branch.radius {
        fail damaged(address, "a wrong radius for {entry.name.spelling}")
      }

      found.append(beneath)
    } else {
      found.push(letters)
    }
  }

  found
}

fn farthest(center: [Char], found: [List<Char>]) -> Size? {
  claim if result is some(most) {
    (every letters in found { distance.edits(center, letters) <= most })
      and any letters in found { distance.edits(center, letters) == most }
  }

  found.map(letters => distance.between(center, letters)).max()
}

spec fn letters_of_each(found: [Name]) -> [List<Char>] { found.map(name => name.letters) }

fn damaged(address: Address, fault: Str) -> Error { :damaged("page {address.id} has {fault}") }
