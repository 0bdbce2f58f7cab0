// Adds and removes names, and keeps every offset and radius exact as it does.
part proofs/tree

import ./distance
import ./model { Pages, are_measured_from, is_radius }
import ./names { Name }
import ./page { Address, Branch, Entry, Page }
import ./pager { Pager, file_is_faithful }
import ./split

// Returns, for each name in turn, the spelling that was already on file, or none if it was added.
pub fn add(edit register: Pager, batch: [Name]) -> List<Text?> {
  spec was_sound = (old register).is_sound()
  spec had = (old register).on_file()
  claim if succeeds and was_sound and file_is_faithful() {
    register.is_sound()
      and result.size == batch.size
      and are_added(had, batch, result, register.on_file())
  }

  var on_file = Spellings(), earlier = List<Text?>()
  wanted = letters_of(batch)
  look_up(register, register.summary.root, wanted, edit on_file)
  for at, name in batch {
    invariant earlier.size == at
    invariant if was_sound and file_is_faithful() { register.is_sound() }
    invariant if was_sound and file_is_faithful() {
      are_looked_up(register.on_file(), wanted, Spellings(), on_file)
    }

    invariant if was_sound and file_is_faithful() {
      are_added(had, batch, earlier, register.on_file())
    }

    earlier.push(copy on_file.get(name.letters))
    if on_file.has(name.letters) { continue }
    spec before = register.on_file()
    insert(edit register, name)
    proof staying_distinct(before, name, register.on_file())
    on_file[name.letters] = name.spelling
  }

  earlier
}

// The register `has` what it `had` and the names that are reported as added, and no others. Each
// spelling that's reported in place of one is on file.
pub spec fn are_added(had: [Name], batch: [Name], earlier: [Text?], has: [Name]) -> Bool {
  earlier.size <= batch.size
    and is_permutation(has, had + reported_as_added(batch, earlier))
    and every at, found in earlier {
      if found is some(spelling) { has.has(Name { ..batch[at], spelling }) }
    }
}

spec fn reported_as_added(batch: [Name], earlier: [Text?]) -> [Name] {
  if earlier.is_empty() or earlier.size > batch.size { return [] }
  at = earlier.size - 1
  reported_as_added(batch, earlier[..at]) + if earlier[at] is none { [batch[at]] } else { [] }
}

// Returns, for each name in turn, the spelling that was removed, or none if it wasn't on file.
pub fn remove(edit register: Pager, batch: [Name]) -> List<Text?> {
  spec had = (old register).on_file()
  claim if succeeds and (old register).is_sound() and file_is_faithful() {
    register.is_sound()
      and (every name: Name {
        register.on_file().has(name) == (had.has(name) and not has_letters(batch, name.letters))
      })
      and are_reported_as_removed(had, batch, result)
  }

  var removed = List<Name>()
  wanted = letters_of(batch)
  _ = remove_beneath(
    edit register,
    register.summary.root,
    proof_only(page.root_representative),
    wanted,
    edit removed,
  )
  proof if (old register).is_sound() and file_is_faithful() {
    thinning(had, wanted, removed, register.on_file())
  }

  register.summary.name_count -= removed.size
  lower_root(edit register)
  spellings_removed(batch, removed)
}

pub spec fn has_letters(among: [Name], letters: [Char]) -> Bool {
  any name in among { name.letters == letters }
}

// Each name that the register `had` is reported the first time that the batch has its letters.
pub spec fn are_reported_as_removed(had: [Name], batch: [Name], report: [Text?]) -> Bool {
  report.size == batch.size and every at, name in batch {
    if report[at] is some(spelling) {
      had.has(Name { ..name, spelling }) and not has_letters(batch[..at], name.letters)
    } else {
      not has_letters(had, name.letters) or has_letters(batch[..at], name.letters)
    }
  }
}

fn spellings_removed(batch: [Name], removed: [Name]) -> List<Text?> {
  claim are_reported_as_removed(removed, batch, result)

  var unreported = Map.of(removed, name => (name.letters, name.spelling)), report = List<Text?>()
  spec all = unreported
  prove every name in removed { all.has(name.letters) }
  prove every letters, spelling in all { removed.has(Name { spelling, letters }) }
  for at, name in batch {
    invariant every letters: List<Char> {
      unreported.get(letters)
        == if has_letters(batch[..at], letters) { none } else { all.get(letters) }
    }

    invariant are_reported_as_removed(removed, batch[..at], report)

    report.push(unreported.swap_remove(name.letters))
  }

  report
}

// Every name on file, in order of its letters.
pub fn all_names(register: Pager) -> List<Name> {
  spec is_sound = register.pages.is_sound_at(register.summary.root, page.root_representative)
  claim if succeeds and is_sound and file_is_faithful() {
    is_permutation(result, register.on_file())
  }

  claim if succeeds {
    every at in 1..result.size { result[at - 1].letters[..] <= result[at].letters[..] }
  }

  var found = List<Name>()
  collect(register, register.summary.root, edit found)
  found.sort_by(name => name.letters[..])
  found
}

fn collect(register: Pager, address: Address, edit found: List<Name>) {
  spec pages = register.pages
  claim if succeeds and pages.is_sound_beneath(address) and file_is_faithful() {
    found == old found + pages.names_at(address)
  }

  entries = register.read(address).value.entries
  for at, entry in entries {
    invariant if pages.is_sound_beneath(address) and file_is_faithful() {
      entries == pages.entries(address) and found == old found + pages.names_in(entries[..at])
    }

    match entry.branch {
      some(branch) => collect(register, branch.address, edit found)
      none => found.push(entry.name)
    }
  }
}

type Wanted = Set<List<Char>>
type Spellings = Map<List<Char>, Text>

fn letters_of(batch: [Name]) -> Wanted {
  claim every letters: List<Char> { result.has(letters) == has_letters(batch, letters) }

  Set.of(batch.map(name => name.letters))
}

// More names than this would rule out few branches, so it's quicker to read every page once.
const few_names = 16

fn may_hold(entry: Entry, wanted: Wanted) -> Bool {
  claim every letters: List<Char> {
    if wanted.has(letters) and distance.edits(entry.name.letters, letters) <= entry.radius() {
      result
    }
  } by {
    distance.is_symmetric(letters, entry.name.letters)
  }

  wanted.size > few_names
    or wanted.any(letters => distance.between(letters, entry.name.letters) <= entry.radius())
}

fn look_up(register: Pager, address: Address, wanted: Wanted, edit found: Spellings) {
  spec pages = register.pages
  claim if succeeds and pages.is_sound_beneath(address) and file_is_faithful() {
    are_looked_up(pages.names_at(address), wanted, old found, found)
  }

  entries = register.read(address).value.entries
  for at, entry in entries {
    invariant if pages.is_sound_beneath(address) and file_is_faithful() {
      entries == pages.entries(address)
        and are_looked_up(pages.names_in(entries[..at]), wanted, old found, found)
    }

    if entry.branch is some(branch) {
      if may_hold(entry, wanted) { look_up(register, branch.address, wanted, edit found) }
    } else if wanted.has(entry.name.letters) {
      found[entry.name.letters] = entry.name.spelling
    }
  }
}

fn insert(edit register: Pager, name: Name) {
  claim if succeeds {
    register.summary.name_count == old register.summary.name_count + 1
  }

  claim if succeeds and (old register).is_tree() and file_is_faithful() {
    register.is_tree() and is_permutation(register.on_file(), (old register).on_file() + [name])
  }

  root = register.summary.root
  register.summary.name_count += 1
  halves = insert_beneath(edit register, root, page.root_representative, name) else return
  new_root = register.allocate(root.level + 1)
  put_around(edit register, new_root, page.root_representative, halves)
  register.summary.root = new_root
}

// If the page had to split, returns the two entries that replace its own in the page above.
fn insert_beneath(
  edit register: Pager,
  address: Address,
  representative: [Char],
  name: Name,
) -> List<Entry>? {
  spec was = old register.pages
  claim register.summary == old register.summary
  claim if succeeds and was.is_tree(address, representative) and file_is_faithful() {
    is_inserted_at(was, address, representative, name, register.pages, result)
  }

  var contents = register.take_out(address)
  spec opened = register.pages
  proof model.taking_out(was, address, representative)
  insert_in(edit register, edit contents.entries, address.level, representative, name)
  prove if was.is_tree(address, representative) and file_is_faithful() {
    is_inserted_in(
      opened,
      was.entries(address),
      address.level,
      name,
      register.pages,
      contents.entries,
    )
  }

  if contents.entries.size > register.summary.capacity {
    prove if was.is_tree(address, representative) and file_is_faithful() {
      register.pages.at(address) is :taken_out
    }

    return split_page(edit register, address, contents.entries)
  }

  proof model.putting(register.pages, address, contents)
  register.put(address, contents)
  none
}

// Adds the name to a page's entries, or beneath the nearest of them.
fn insert_in(
  edit register: Pager,
  edit entries: List<Entry>,
  level: u8,
  representative: [Char],
  name: Name,
) {
  spec was = old register.pages
  claim register.summary == old register.summary
  claim if succeeds and are_measured_from(representative, old entries) {
    are_measured_from(representative, entries)
  }

  claim if succeeds and was.is_forest(old entries, level) and file_is_faithful() {
    is_inserted_in(was, old entries, level, name, register.pages, entries)
  }

  if level == 0 {
    entries.push(Entry { name: copy name, offset: distance.between(representative, name.letters) })
    prove was.addresses_in(entries) == was.addresses_in(old entries)
    prove was.names_in(entries) == was.names_in(old entries) + [name]
    return
  }

  (at, edits) = nearest_entry(entries, name)
  proof model.picking(was, entries, level, at)
  edit entry = entries[at]
  edit branch = entry.branch else panic("the pager checks each page's level")
  halves = insert_beneath(edit register, branch.address, entry.name.letters, name) else {
    branch.radius = max(branch.radius, edits)
    prove entries == (old entries).with_item_at(at, entries[at])
    proof if was.is_forest(old entries, level) and file_is_faithful() {
      widening(was, old entries, at, name, register.pages, entries[at])
    }

    return
  }

  measured = Page.around(representative, halves).entries
  spec others = measured
  entries.remove(at)
  entries.append(measured)
  proof if was.is_forest(old entries, level) and file_is_faithful() {
    model.remeasuring(register.pages, halves, others, level)
    model.replacing(was, old entries, at, register.pages, others, entries)
  }
}

// Returns the closest representative's position and distance. The tighter branch wins a tie.
fn nearest_entry(entries: [Entry], name: Name) -> (Size, Size) {
  claim result.0 < entries.size
    and result.1 == distance.edits(entries[result.0].name.letters, name.letters)

  ranks = entries.map(entry => (distance.between(entry.name.letters, name.letters), entry.radius()))
  at = ranks.find_min_by(rank => rank) else panic("a page of branches is never empty")
  (at, ranks[at].0)
}

// The caller measures the offsets of the two entries, since it knows which page they go in.
fn split_page(edit register: Pager, address: Address, take entries: List<Entry>) -> List<Entry> {
  spec was = old register.pages
  spec can_split = was.is_forest(old entries, address.level) and was.at(address) is :taken_out
  claim register.summary == old register.summary
  claim if succeeds and can_split and file_is_faithful() {
    is_split(was, address, old entries, register.pages, result)
  }

  (first, second) = split.in_two(entries)
  sibling = register.allocate(address.level)
  left = put_half(edit register, address, first)
  spec placed_first = Placed { entries: first.entries, address, entry: left, pages: register.pages }
  right = put_half(edit register, sibling, second)
  spec placed_second = Placed {
    entries: second.entries,
    address: sibling,
    entry: right,
    pages: register.pages,
  }

  prove sibling.level == address.level
  prove if file_is_faithful() { placed_first.follows(was) }
  prove if file_is_faithful() { placed_second.follows(placed_first.pages) }
  proof if can_split and file_is_faithful() {
    splitting(was, old entries, placed_first, placed_second)
  }

  [left, right]
}

fn put_half(edit register: Pager, address: Address, half: split.Half) -> Entry {
  spec was = old register.pages
  claim register.summary == old register.summary and differ_only_at(was, register.pages, address)
  claim if succeeds
      and half.entries.size > 0
      and was.is_forest(half.entries, address.level)
      and file_is_faithful() {
    are_put_under(was, half.entries, address, register.pages, result)
  }

  center = half.representative.letters
  put_around(edit register, address, center, half.entries)
  proof model.has_a_name(register.pages, address)
  radius = measure_radius(register, address, center)
  Entry { name: half.representative, offset: 0, branch: Branch { address, radius } }
}

fn put_around(edit register: Pager, address: Address, representative: [Char], entries: [Entry]) {
  spec was = old register.pages
  claim register.summary == old register.summary and differ_only_at(was, register.pages, address)
  claim if was.is_forest(entries, address.level) {
    register.pages.is_tree(address, representative)
      and register.pages.names_at(address) == was.names_in(entries)
      and register.pages.addresses_at(address) == [address] + was.addresses_in(entries)
  }

  contents = Page.around(representative, entries)
  proof model.remeasuring(was, entries, contents.entries, address.level)
  proof model.putting(was, address, contents)
  register.put(address, contents)
}

// Returns whether any name was removed. A representative outlives its name, because the distances
// beneath it are measured from it. It goes when its page is empty or splits.
fn remove_beneath(
  edit register: Pager,
  address: Address,
  representative: ProofOnly<List<Char>>,
  wanted: Wanted,
  edit removed: List<Name>,
) -> Bool {
  spec was = old register.pages
  claim register.summary == old register.summary and removed.size >= old removed.size
  claim if succeeds {
    result == (removed.size > old removed.size) and (result or identical(register.pages, was))
  }

  claim if succeeds and was.is_tree(address, representative) and file_is_faithful() {
    register.pages.is_tree(address, representative)
      and was.keeps_to(
        was.addresses_at(address),
        register.pages,
        register.pages.addresses_at(address),
      )
      and are_moved(
        wanted,
        was.names_at(address),
        register.pages.names_at(address),
        old removed,
        removed,
      )
      and are_unwanted(register.pages.names_at(address), wanted)
  }

  removed_before = removed.size
  var contents = register.read(address).into_owned()
  spec entries = contents.entries
  spec was_tree = was.is_tree(address, representative) and entries == was.entries(address)
  prove if was_tree { was.is_forest(entries, address.level) }
  for at in reverse 0..contents.entries.size {
    invariant at <= contents.entries.size
    invariant register.summary == old register.summary and removed.size >= removed_before
    invariant if removed.size == removed_before {
      identical(register.pages, was) and contents.entries == entries
    }

    invariant if was_tree { are_measured_from(representative, contents.entries) }
    invariant if was_tree and file_is_faithful() {
      register.pages.is_forest(contents.entries, address.level)
        and was.keeps_to(
          was.addresses_in(entries),
          register.pages,
          register.pages.addresses_in(contents.entries),
        )
        and are_moved(
          wanted,
          was.names_in(entries),
          register.pages.names_in(contents.entries),
          old removed,
          removed,
        )
        and are_cleared_from(register.pages, contents.entries, at, wanted)
    }

    remove_in(edit register, edit contents.entries, at, wanted, edit removed)
  }

  if removed.size == removed_before { return false }
  proof model.putting(register.pages, address, contents)
  register.put(address, contents)
  true
}

// Removes the wanted names at one of a page's entries, and the entry too if that's all it had.
fn remove_in(
  edit register: Pager,
  edit entries: List<Entry>,
  at: Size,
  wanted: Wanted,
  edit removed: List<Name>,
) {
  require at < entries.size
  spec was = old register.pages
  spec level = model.level_of((old entries)[at])
  claim register.summary == old register.summary
    and removed.size >= old removed.size
    and at <= entries.size
  claim if succeeds and removed.size == old removed.size {
    identical(register.pages, was) and entries == old entries
  }

  claim every entry in entries {
    any earlier in old entries {
      entry.name == earlier.name and entry.offset == earlier.offset
    }
  }

  claim if succeeds and was.is_forest(old entries, level) and file_is_faithful() {
    register.pages.is_forest(entries, level)
      and was.keeps_to(
        was.addresses_in(old entries),
        register.pages,
        register.pages.addresses_in(entries),
      )
      and are_moved(
        wanted,
        was.names_in(old entries),
        register.pages.names_in(entries),
        old removed,
        removed,
      )
      and if are_cleared_from(was, old entries, at + 1, wanted) {
        are_cleared_from(register.pages, entries, at, wanted)
      }
  }

  proof model.picking(was, entries, level, at)
  stays = remove_from_entry(edit register, edit entries[at], wanted, edit removed)
  spec left = kept(entries[at], stays)
  if not stays { entries.remove(at) }
  proof if was.is_forest(old entries, level) and file_is_faithful() {
    model.replacing(was, old entries, at, register.pages, left, entries)
    prove every later in at + 1..(old entries).size {
      (old entries).without(at)[later - 1] == (old entries)[later]
    }
  }
}

// Returns whether the entry stays in its page.
fn remove_from_entry(
  edit register: Pager,
  edit entry: Entry,
  wanted: Wanted,
  edit removed: List<Name>,
) -> Bool {
  spec was = old register.pages
  spec level = model.level_of(old entry)
  claim register.summary == old register.summary and removed.size >= old removed.size
  claim entry.name == old entry.name and entry.offset == old entry.offset
  claim if succeeds and removed.size == old removed.size {
    result and identical(register.pages, was) and entry == old entry
  }

  claim if succeeds and was.is_forest([old entry], level) and file_is_faithful() {
    left = kept(entry, result)
    register.pages.is_forest(left, level)
      and was.keeps_to(
        was.addresses_under(old entry),
        register.pages,
        register.pages.addresses_in(left),
      )
      and are_moved(
        wanted,
        was.names_under(old entry),
        register.pages.names_in(left),
        old removed,
        removed,
      )
      and are_unwanted(register.pages.names_in(left), wanted)
  }

  address = entry.branch?.address else {
    if not wanted.has(entry.name.letters) { return true }
    removed.push(entry.name)
    return false
  }

  if not may_hold(entry, wanted) { return true }
  proof model.picking(was, [entry], level, 0)
  if not remove_beneath(
    edit register,
    address,
    proof_only(entry.name.letters),
    wanted,
    edit removed,
  ) {
    return true
  }

  if register.read(address).value.entries.is_empty() {
    register.remove(address)
    return false
  }

  proof model.has_a_name(register.pages, address)
  entry.branch = Branch { address, radius: measure_radius(register, address, entry.name.letters) }
  true
}

// Replaces a root that has one branch by the page beneath it, and one that has none by a leaf.
fn lower_root(edit register: Pager) {
  claim register.summary.name_count == old register.summary.name_count
  claim if succeeds and (old register).is_tree() and file_is_faithful() {
    register.is_tree() and register.on_file() == (old register).on_file()
  }

  while register.summary.root.level > 0 {
    invariant register.summary.name_count == old register.summary.name_count
    invariant if (old register).is_tree() and file_is_faithful() {
      register.is_tree() and register.on_file() == (old register).on_file()
    }

    root = register.summary.root
    match register.read(root).value.entries {
      [] => {
        register.summary.root = register.allocate(0)
        put_around(edit register, register.summary.root, page.root_representative, [])
      }
      [Entry { name, branch: some(only), .. }] => {
        proof if (old register).is_tree() and file_is_faithful() {
          prove register.pages.is_forest(register.pages.entries(root), root.level)
          model.picking(register.pages, register.pages.entries(root), root.level, 0)
          prove register.on_file() == register.pages.names_at(only.address)
          model.taking_out(register.pages, only.address, name.letters)
        }

        entries = register.take_out(only.address).entries
        register.summary.root = only.address
        put_around(edit register, only.address, page.root_representative, entries)
      }
      else => return
    }

    proof model.freeing(register.pages, root, register.summary.root, page.root_representative)
    register.remove(root)
  }
}

// The greatest number of edits from a page's representative to a name beneath it. Adding up the
// offsets and radii would give a limit on that, but a looser one at each level.
fn measure_radius(register: Pager, address: Address, representative: [Char]) -> Size {
  spec beneath = register.pages.names_at(address)
  claim if succeeds and register.pages.is_sound_at(address, representative) and file_is_faithful() {
    beneath.is_empty() or is_radius(result, representative, beneath)
  }

  var greatest: Size = 0
  reach_farthest(register, address, representative, 0, edit greatest)
  greatest
}

// `to_page` is the number of edits from `center` to this page's representative.
fn reach_farthest(
  register: Pager,
  address: Address,
  center: [Char],
  to_page: Size,
  edit greatest: Size,
) {
  spec pages = register.pages
  claim if succeeds and is_within(pages, address, center, to_page) and file_is_faithful() {
    is_raised_to_farthest(old greatest, greatest, center, pages.names_at(address))
  }

  entries = register.read(address).value.entries
  for at, entry in entries {
    invariant if is_within(pages, address, center, to_page) and file_is_faithful() {
      entries == pages.entries(address)
        and is_raised_to_farthest(old greatest, greatest, center, pages.names_in(entries[..at]))
    }

    proof ceilings_hold(pages, entry, center)
    if to_page + entry.offset + entry.radius() <= greatest { continue }
    edits = distance.between(center, entry.name.letters)
    if edits + entry.radius() <= greatest { continue }
    match entry.branch {
      some(branch) => reach_farthest(register, branch.address, center, edits, edit greatest)
      none => greatest = edits
    }
  }
}
