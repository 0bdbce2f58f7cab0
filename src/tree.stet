// Adds and removes names, and keeps every offset and radius exact as it does.
part proofs/tree

import ./distance
import ./model { Pages, are_measured_from, is_radius }
import ./names { Name }
import ./page { Address, Branch, Entry, Page }
import ./pager { Pager, file_is_faithful }
import ./split

// Returns, for each name in turn, the spelling that was already on file, or none if it was added.
pub fn add(edit register: Pager, batch: [Name]) -> List<Text?> {
  spec was_sound = (old register).is_sound()
  spec had = (old register).on_file()
  claim if succeeds and was_sound and file_is_faithful() {
    register.is_sound()
      and result.size == batch.size
      and are_added(had, batch, result, register.on_file())
  }

  var on_file = Spellings(), earlier = List<Text?>()
  wanted = letters_of(batch)
  look_up(register, register.summary.root, wanted, edit on_file)
  for at, name in batch {
    invariant earlier.size == at
    invariant if was_sound and file_is_faithful() { register.is_sound() }
    invariant if was_sound and file_is_faithful() {
      are_looked_up(register.on_file(), wanted, Spellings(), on_file)
    }

    invariant if was_sound and file_is_faithful() {
      are_added(had, batch, earlier, register.on_file())
    }

    earlier.push(copy on_file.get(name.letters))
    if on_file.has(name.letters) { continue }
    spec before = register.on_file()
    insert(edit register, name)
    proof staying_distinct(before, name, register.on_file())
    on_file[name.letters] = name.spelling
  }

  earlier
}

// The register `has` what it `had` and the names that are reported as added, and no others. Each
// spelling that's reported in place of one is on file.
pub spec fn are_added(had: [Name], batch: [Name], earlier: [Text?], has: [Name]) -> Bool {
  earlier.size <= batch.size
    and is_permutation(has, had + reported_as_added(batch, earlier))
    and every at, found in earlier {
      if found is some(spelling) { has.has(Name { ..batch[at], spelling }) }
    }
}

spec fn reported_as_added(batch: [Name], earlier: [Text?]) -> [Name] {
  if earlier.is_empty() or earlier.size > batch.size { return [] }
  at = earlier.size - 1
  reported_as_added(batch, earlier[..at]) + if earlier[at] is none { [batch[at]] } else { [] }
}

// Returns, for each name in turn, the spelling that was removed, or none if it wasn't on file.
pub fn remove(edit register: Pager, batch: [Name]) -> List<Text?> {
  var removed = Spellings()
  _ = remove_beneath(edit register, register.summary.root, letters_of(batch), edit removed)
  register.summary.name_count -= removed.size
  lower_root(edit register)
  batch.map(name => removed.swap_remove(name.letters))
}

// Every name on file, in order of its letters.
pub fn all_names(register: Pager) -> List<Name> {
  spec is_sound = register.pages.is_sound_at(register.summary.root, page.root_representative)
  claim if succeeds and is_sound and file_is_faithful() {
    is_permutation(result, register.on_file())
  }

  claim if succeeds {
    every at in 1..result.size { result[at - 1].letters[..] <= result[at].letters[..] }
  }

  var found = List<Name>()
  collect(register, register.summary.root, edit found)
  found.sort_by(name => name.letters[..])
  found
}

fn collect(register: Pager, address: Address, edit found: List<Name>) {
  spec pages = register.pages
  claim if succeeds and pages.is_sound_beneath(address) and file_is_faithful() {
    found == old found + pages.names_at(address)
  }

  entries = register.read(address).value.entries
  for at, entry in entries {
    invariant if pages.is_sound_beneath(address) and file_is_faithful() {
      entries == pages.entries(address) and found == old found + pages.names_in(entries[..at])
    }

    match entry.branch {
      some(branch) => collect(register, branch.address, edit found)
      none => found.push(entry.name)
    }
  }
}

type Wanted = Set<List<Char>>
type Spellings = Map<List<Char>, Text>

fn letters_of(batch: [Name]) -> Wanted {
  claim every letters: List<Char> {
    result.has(letters) == any name in batch { name.letters == letters }
  }

  Set.of(batch.map(name => name.letters))
}

// More names than this would rule out few branches, so it's quicker to read every page once.
const few_names = 16

fn may_hold(entry: Entry, wanted: Wanted) -> Bool {
  claim every letters: List<Char> {
    if wanted.has(letters) and distance.edits(entry.name.letters, letters) <= entry.radius() {
      result
    }
  } by {
    distance.is_symmetric(letters, entry.name.letters)
  }

  wanted.size > few_names
    or wanted.any(letters => distance.between(letters, entry.name.letters) <= entry.radius())
}

fn look_up(register: Pager, address: Address, wanted: Wanted, edit found: Spellings) {
  spec pages = register.pages
  claim if succeeds and pages.is_sound_beneath(address) and file_is_faithful() {
    are_looked_up(pages.names_at(address), wanted, old found, found)
  }

  entries = register.read(address).value.entries
  for at, entry in entries {
    invariant if pages.is_sound_beneath(address) and file_is_faithful() {
      entries == pages.entries(address)
        and are_looked_up(pages.names_in(entries[..at]), wanted, old found, found)
    }

    if entry.branch is some(branch) {
      if may_hold(entry, wanted) { look_up(register, branch.address, wanted, edit found) }
    } else if wanted.has(entry.name.letters) {
      found[entry.name.letters] = entry.name.spelling
    }
  }
}

fn insert(edit register: Pager, name: Name) {
  claim if succeeds {
    register.summary.name_count == old register.summary.name_count + 1
  }

  claim if succeeds and (old register).is_tree() and file_is_faithful() {
    register.is_tree() and is_permutation(register.on_file(), (old register).on_file() + [name])
  }

  root = register.summary.root
  register.summary.name_count += 1
  halves = insert_beneath(edit register, root, page.root_representative, name) else return
  new_root = register.allocate(root.level + 1)
  put_around(edit register, new_root, page.root_representative, halves)
  register.summary.root = new_root
}

// If the page had to split, returns the two entries that replace its own in the page above.
fn insert_beneath(
  edit register: Pager,
  address: Address,
  representative: [Char],
  name: Name,
) -> List<Entry>? {
  spec was = old register.pages
  claim register.summary == old register.summary
  claim if succeeds and was.is_tree(address, representative) and file_is_faithful() {
    is_inserted_at(was, address, representative, name, register.pages, result)
  }

  var contents = register.take_out(address)
  spec opened = register.pages
  proof model.taking_out(was, address, representative)
  insert_in(edit register, edit contents.entries, address.level, representative, name)
  prove if was.is_tree(address, representative) and file_is_faithful() {
    is_inserted_in(
      opened,
      was.entries(address),
      address.level,
      name,
      register.pages,
      contents.entries,
    )
  }

  if contents.entries.size > register.summary.capacity {
    prove if was.is_tree(address, representative) and file_is_faithful() {
      register.pages.at(address) is :taken_out
    }

    return split_page(edit register, address, contents.entries)
  }

  proof model.putting(register.pages, address, contents)
  register.put(address, contents)
  none
}

// Adds the name to a page's entries, or beneath the nearest of them.
fn insert_in(
  edit register: Pager,
  edit entries: List<Entry>,
  level: u8,
  representative: [Char],
  name: Name,
) {
  spec was = old register.pages
  claim register.summary == old register.summary
  claim if succeeds and are_measured_from(representative, old entries) {
    are_measured_from(representative, entries)
  }

  claim if succeeds and was.is_forest(old entries, level) and file_is_faithful() {
    is_inserted_in(was, old entries, level, name, register.pages, entries)
  }

  if level == 0 {
    entries.push(Entry { name: copy name, offset: distance.between(representative, name.letters) })
    prove was.addresses_in(entries) == was.addresses_in(old entries)
    prove was.names_in(entries) == was.names_in(old entries) + [name]
    return
  }

  (at, edits) = nearest_entry(entries, name)
  proof model.picking(was, entries, level, at)
  edit entry = entries[at]
  edit branch = entry.branch else panic("the pager checks each page's level")
  halves = insert_beneath(edit register, branch.address, entry.name.letters, name) else {
    branch.radius = max(branch.radius, edits)
    prove entries == (old entries).with_item_at(at, entries[at])
    proof if was.is_forest(old entries, level) and file_is_faithful() {
      widening(was, old entries, at, name, register.pages, entries[at])
    }

    return
  }

  measured = Page.around(representative, halves).entries
  spec others = measured
  entries.remove(at)
  entries.append(measured)
  proof if was.is_forest(old entries, level) and file_is_faithful() {
    model.remeasuring(register.pages, halves, others, level)
    model.replacing(was, old entries, at, register.pages, others, entries)
  }
}

// Returns the closest representative's position and distance. The tighter branch wins a tie.
fn nearest_entry(entries: [Entry], name: Name) -> (Size, Size) {
  claim result.0 < entries.size
    and result.1 == distance.edits(entries[result.0].name.letters, name.letters)

  ranks = entries.map(entry => (distance.between(entry.name.letters, name.letters), entry.radius()))
  at = ranks.find_min_by(rank => rank) else panic("a page of branches is never empty")
  (at, ranks[at].0)
}

// The caller measures the offsets of the two entries, since it knows which page they go in.
fn split_page(edit register: Pager, address: Address, take entries: List<Entry>) -> List<Entry> {
  spec was = old register.pages
  spec can_split = was.is_forest(old entries, address.level) and was.at(address) is :taken_out
  claim register.summary == old register.summary
  claim if succeeds and can_split and file_is_faithful() {
    is_split(was, address, old entries, register.pages, result)
  }

  (first, second) = split.in_two(entries)
  sibling = register.allocate(address.level)
  left = put_half(edit register, address, first)
  spec placed_first = Placed { entries: first.entries, address, entry: left, pages: register.pages }
  right = put_half(edit register, sibling, second)
  spec placed_second = Placed {
    entries: second.entries,
    address: sibling,
    entry: right,
    pages: register.pages,
  }

  prove sibling.level == address.level
  prove if file_is_faithful() { placed_first.follows(was) }
  prove if file_is_faithful() { placed_second.follows(placed_first.pages) }
  proof if can_split and file_is_faithful() {
    splitting(was, old entries, placed_first, placed_second)
  }

  [left, right]
}

fn put_half(edit register: Pager, address: Address, half: split.Half) -> Entry {
  spec was = old register.pages
  claim register.summary == old register.summary and differ_only_at(was, register.pages, address)
  claim if succeeds
      and half.entries.size > 0
      and was.is_forest(half.entries, address.level)
      and file_is_faithful() {
    are_put_under(was, half.entries, address, register.pages, result)
  }

  center = half.representative.letters
  put_around(edit register, address, center, half.entries)
  prove if half.entries.size > 0 and was.is_forest(half.entries, address.level) {
    was.names_under(half.entries[0]).size > 0
  }

  radius = measure_radius(register, address, center)
  Entry { name: half.representative, offset: 0, branch: Branch { address, radius } }
}

fn put_around(edit register: Pager, address: Address, representative: [Char], entries: [Entry]) {
  spec was = old register.pages
  claim register.summary == old register.summary and differ_only_at(was, register.pages, address)
  claim if was.is_forest(entries, address.level) {
    register.pages.is_tree(address, representative)
      and register.pages.names_at(address) == was.names_in(entries)
      and register.pages.addresses_at(address) == [address] + was.addresses_in(entries)
  }

  contents = Page.around(representative, entries)
  proof model.remeasuring(was, entries, contents.entries, address.level)
  proof model.putting(was, address, contents)
  register.put(address, contents)
}

// Returns whether any name was removed. A representative outlives its name, because the distances
// beneath it are measured from it. It goes when its page is empty or splits.
fn remove_beneath(
  edit register: Pager,
  address: Address,
  wanted: Wanted,
  edit removed: Spellings,
) -> Bool {
  removed_before = removed.size
  var contents = register.read(address).into_owned()
  for at in reverse 0..contents.entries.size {
    if not remove_from_entry(edit register, edit contents.entries[at], wanted, edit removed) {
      contents.entries.remove(at)
    }
  }

  if removed.size == removed_before { return false }
  register.put(address, contents)
  true
}

// Returns whether the entry stays in its page.
fn remove_from_entry(
  edit register: Pager,
  edit entry: Entry,
  wanted: Wanted,
  edit removed: Spellings,
) -> Bool {
  address = entry.branch?.address else {
    if not wanted.has(entry.name.letters) { return true }
    removed[entry.name.letters] = entry.name.spelling
    return false
  }

  if may_hold(entry, wanted) and remove_beneath(edit register, address, wanted, edit removed) {
    if register.read(address).value.entries.is_empty() {
      register.remove(address)
      return false
    }

    entry.branch = Branch { address, radius: measure_radius(register, address, entry.name.letters) }
  }

  true
}

// Replaces a root that has one branch by the page beneath it, and one that has none by a leaf.
fn lower_root(edit register: Pager) {
  while register.summary.root.level > 0 {
    root = register.summary.root
    match register.read(root).value.entries {
      [] => {
        register.summary.root = register.allocate(0)
        register.put(register.summary.root, Page { entries: [] })
      }
      [Entry { branch: some(only), .. }] => {
        entries = register.take_out(only.address).entries
        register.summary.root = only.address
        put_around(edit register, only.address, page.root_representative, entries)
      }
      else => return
    }

    register.remove(root)
  }
}

// The greatest number of edits from a page's representative to a name beneath it. Adding up the
// offsets and radii would give a limit on that, but a looser one at each level.
fn measure_radius(register: Pager, address: Address, representative: [Char]) -> Size {
  spec beneath = register.pages.names_at(address)
  claim if succeeds and register.pages.is_sound_at(address, representative) and file_is_faithful() {
    beneath.is_empty() or is_radius(result, representative, beneath)
  }

  var greatest: Size = 0
  reach_farthest(register, address, representative, 0, edit greatest)
  greatest
}

// `to_page` is the number of edits from `center` to this page's representative.
fn reach_farthest(
  register: Pager,
  address: Address,
  center: [Char],
  to_page: Size,
  edit greatest: Size,
) {
  spec pages = register.pages
  claim if succeeds and is_within(pages, address, center, to_page) and file_is_faithful() {
    is_raised_to_farthest(old greatest, greatest, center, pages.names_at(address))
  }

  entries = register.read(address).value.entries
  for at, entry in entries {
    invariant if is_within(pages, address, center, to_page) and file_is_faithful() {
      entries == pages.entries(address)
        and is_raised_to_farthest(old greatest, greatest, center, pages.names_in(entries[..at]))
    }

    proof ceilings_hold(pages, entry, center)
    if to_page + entry.offset + entry.radius() <= greatest { continue }
    edits = distance.between(center, entry.name.letters)
    if edits + entry.radius() <= greatest { continue }
    match entry.branch {
      some(branch) => reach_farthest(register, branch.address, center, edits, edit greatest)
      none => greatest = edits
    }
  }
}
