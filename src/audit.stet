// Reads a whole register and checks every recorded distance against the names themselves. It takes
// no shortcuts, so that it shares none of the tree's mistakes.
import ./blocks { Error }
import ./distance
import ./page { Address }
import ./pager { Pager }

pub data Census { names: Size, pages: Size, levels: Int }

pub fn check(register: Pager) -> Census {
  summary = register.summary
  var pages = List<Address>()
  found = check_page(register, summary.root, page.root_representative, edit pages)
  register.check_space(pages)
  if Set.of(found).size != found.size { fail Error.damaged("a name is on file twice") }
  if found.size != summary.name_count {
    fail Error.damaged("there should be {summary.name_count} names, but there are {found.size}")
  }

  Census { names: found.size, pages: pages.size, levels: Int(summary.root.level) + 1 }
}

// Returns the letters of every name beneath the page.
fn check_page(
  register: Pager,
  address: Address,
  representative: [Char],
  edit pages: List<Address>,
) -> List<List<Char>> {
  pages.push(address)
  entries = register.read(address).value.entries
  if entries.size > register.summary.capacity { fail damaged(address, "too many entries") }

  var found = List<List<Char>>()
  for entry in entries {
    letters = entry.name.letters
    if entry.offset != distance.between(representative, letters) {
      fail damaged(address, "a wrong offset for {entry.name.spelling}")
    }

    if entry.branch is some(branch) {
      beneath = check_page(register, branch.address, letters, edit pages)
      if beneath.map(name => distance.between(letters, name)).max() != branch.radius {
        fail damaged(address, "a wrong radius for {entry.name.spelling}")
      }

      found.append(beneath)
    } else {
      found.push(letters)
    }
  }

  found
}

fn damaged(address: Address, fault: Str) -> Error { :damaged("page {address.id} has {fault}") }
