// Puts a name under the nearest representatives, and splits the pages that it fills.
part of tree

fn insert(edit register: Pager, name: Name) {
  claim if succeeds {
    register.summary.name_count == old register.summary.name_count + 1
  }

  claim if succeeds and (old register).is_tree() and file_is_faithful() {
    register.is_tree() and is_permutation(register.on_file(), (old register).on_file() + [name])
  }

  root = register.summary.root
  register.summary.name_count += 1
  halves = insert_beneath(edit register, root, page.root_representative, name) else return
  new_root = register.allocate(root.level + 1)
  put_around(edit register, new_root, page.root_representative, halves)
  register.summary.root = new_root
}

// If the page had to split, returns the two entries that replace its own in the page above.
fn insert_beneath(
  edit register: Pager,
  address: Address,
  representative: [Char],
  name: Name,
) -> List<Entry>? {
  spec was = old register.pages
  claim register.summary == old register.summary
  claim if succeeds and was.is_tree(address, representative) and file_is_faithful() {
    is_inserted_at(was, address, representative, name, register.pages, result)
  }

  var contents = register.take_out(address)
  spec opened = register.pages
  proof model.taking_out(was, address, representative)
  insert_in(edit register, edit contents.entries, address.level, representative, name)
  prove if was.is_tree(address, representative) and file_is_faithful() {
    is_inserted_in(
      opened,
      was.entries(address),
      address.level,
      name,
      register.pages,
      contents.entries,
    )
  }

  if contents.entries.size > register.summary.capacity {
    prove if was.is_tree(address, representative) and file_is_faithful() {
      register.pages.at(address) is :taken_out
    }

    return split_page(edit register, address, contents.entries)
  }

  proof model.putting(register.pages, address, contents)
  register.put(address, contents)
  none
}

// Adds the name to a page's entries, or beneath the nearest of them.
fn insert_in(
  edit register: Pager,
  edit entries: List<Entry>,
  level: u8,
  representative: [Char],
  name: Name,
) {
  spec was = old register.pages
  claim register.summary == old register.summary
  claim if succeeds and are_measured_from(representative, old entries) {
    are_measured_from(representative, entries)
  }

  claim if succeeds and was.is_forest(old entries, level) and file_is_faithful() {
    is_inserted_in(was, old entries, level, name, register.pages, entries)
  }

  if level == 0 {
    entries.push(Entry { name: copy name, offset: distance.between(representative, name.letters) })
    prove was.addresses_in(entries) == was.addresses_in(old entries)
    prove was.names_in(entries) == was.names_in(old entries) + [name]
    return
  }

  (at, edits) = nearest_entry(entries, name)
  proof model.picking(was, entries, level, at)
  edit entry = entries[at]
  edit branch = entry.branch else panic("the pager checks each page's level")
  halves = insert_beneath(edit register, branch.address, entry.name.letters, name) else {
    branch.radius = max(branch.radius, edits)
    prove entries == (old entries).with_item_at(at, entries[at])
    proof if was.is_forest(old entries, level) and file_is_faithful() {
      widening(was, old entries, at, name, register.pages, entries[at])
    }

    return
  }

  measured = Page.around(representative, halves).entries
  spec others = measured
  entries.remove(at)
  entries.append(measured)
  proof if was.is_forest(old entries, level) and file_is_faithful() {
    model.remeasuring(register.pages, halves, others, level)
    model.replacing(was, old entries, at, register.pages, others, entries)
  }
}

// Returns the closest representative's position and distance. The tighter branch wins a tie.
fn nearest_entry(entries: [Entry], name: Name) -> (Size, Size) {
  claim result.0 < entries.size
    and result.1 == distance.edits(entries[result.0].name.letters, name.letters)

  ranks = entries.map(entry => (distance.between(entry.name.letters, name.letters), entry.radius()))
  at = ranks.find_min_by(rank => rank) else panic("a page of branches is never empty")
  (at, ranks[at].0)
}

// The caller measures the offsets of the two entries, since it knows which page they go in.
fn split_page(edit register: Pager, address: Address, take entries: List<Entry>) -> List<Entry> {
  spec was = old register.pages
  spec can_split = was.is_forest(old entries, address.level) and was.at(address) is :taken_out
  claim register.summary == old register.summary
  claim if succeeds and can_split and file_is_faithful() {
    is_split(was, address, old entries, register.pages, result)
  }

  (first, second) = split.in_two(entries)
  sibling = register.allocate(address.level)
  left = put_half(edit register, address, first)
  spec placed_first = Placed { entries: first.entries, address, entry: left, pages: register.pages }
  right = put_half(edit register, sibling, second)
  spec placed_second = Placed {
    entries: second.entries,
    address: sibling,
    entry: right,
    pages: register.pages,
  }

  prove sibling.level == address.level
  prove if file_is_faithful() { placed_first.follows(was) }
  prove if file_is_faithful() { placed_second.follows(placed_first.pages) }
  proof if can_split and file_is_faithful() {
    splitting(was, old entries, placed_first, placed_second)
  }

  [left, right]
}

fn put_half(edit register: Pager, address: Address, half: split.Half) -> Entry {
  spec was = old register.pages
  claim register.summary == old register.summary and differ_only_at(was, register.pages, address)
  claim if succeeds
      and half.entries.size > 0
      and was.is_forest(half.entries, address.level)
      and file_is_faithful() {
    are_put_under(was, half.entries, address, register.pages, result)
  }

  center = half.representative.letters
  put_around(edit register, address, center, half.entries)
  radius = measure_radius(register, address, center)
  Entry { name: half.representative, offset: 0, branch: Branch { address, radius } }
}

fn put_around(edit register: Pager, address: Address, representative: [Char], entries: [Entry]) {
  spec was = old register.pages
  claim register.summary == old register.summary and differ_only_at(was, register.pages, address)
  claim if was.is_forest(entries, address.level) {
    register.pages.is_tree(address, representative)
      and register.pages.names_at(address) == was.names_in(entries)
      and register.pages.addresses_at(address) == [address] + was.addresses_in(entries)
  }

  contents = Page.around(representative, entries)
  proof model.remeasuring(was, entries, contents.entries, address.level)
  proof model.putting(was, address, contents)
  register.put(address, contents)
}
