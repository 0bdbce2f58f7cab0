// Takes names out of their pages, and frees the pages that are no longer needed.
part of tree

// Returns whether any name was removed. A representative outlives its name, because the distances
// beneath it are measured from it. It goes when its page is empty or splits.
fn remove_beneath(
  edit register: Pager,
  address: Address,
  representative: ProofOnly<List<Char>>,
  wanted: Wanted,
  edit removed: List<Name>,
) -> Bool {
  spec was = old register.pages
  claim register.summary == old register.summary and removed.size >= old removed.size
  claim if succeeds {
    result == (removed.size > old removed.size) and (result or identical(register.pages, was))
  }

  claim if succeeds and was.is_tree(address, representative) and file_is_faithful() {
    register.pages.is_tree(address, representative)
      and was.keeps_to(
        was.addresses_at(address),
        register.pages,
        register.pages.addresses_at(address),
      )
      and are_moved(
        wanted,
        was.names_at(address),
        register.pages.names_at(address),
        old removed,
        removed,
      )
      and are_unwanted(register.pages.names_at(address), wanted)
  }

  removed_before = removed.size
  var contents = register.read(address).into_owned()
  spec entries = contents.entries
  spec was_tree = was.is_tree(address, representative) and entries == was.entries(address)
  prove if was_tree { was.is_forest(entries, address.level) }
  for at in reverse 0..contents.entries.size {
    invariant at <= contents.entries.size
    invariant register.summary == old register.summary and removed.size >= removed_before
    invariant if removed.size == removed_before {
      identical(register.pages, was) and contents.entries == entries
    }

    invariant if was_tree { are_measured_from(representative, contents.entries) }
    invariant if was_tree and file_is_faithful() {
      is_removed_in(
        was,
        entries,
        address.level,
        wanted,
        register.pages,
        contents.entries,
        old removed,
        removed,
      ) and are_cleared_from(register.pages, contents.entries, at, wanted)
    }

    remove_in(edit register, edit contents.entries, at, wanted, edit removed)
  }

  // Every entry has been cleared, and so has the whole page.
  prove if was_tree and file_is_faithful() {
    are_unwanted(register.pages.names_in(contents.entries), wanted)
  }

  // The page that was read is the model's, so the loop's facts apply.
  prove if was.is_tree(address, representative) and file_is_faithful() { was_tree }
  if removed.size == removed_before { return false }
  proof model.putting(register.pages, address, contents)
  register.put(address, contents)
  true
}

// Removes the wanted names at one of a page's entries, and the entry too if that's all it had.
fn remove_in(
  edit register: Pager,
  edit entries: List<Entry>,
  at: Size,
  wanted: Wanted,
  edit removed: List<Name>,
) {
  require at < entries.size
  spec was = old register.pages
  spec level = model.level_of((old entries)[at])
  claim register.summary == old register.summary
    and removed.size >= old removed.size
    and at <= entries.size
  claim if succeeds and removed.size == old removed.size {
    identical(register.pages, was) and entries == old entries
  }

  claim every entry in entries {
    any earlier in old entries {
      entry.name == earlier.name and entry.offset == earlier.offset
    }
  }

  claim if succeeds and was.is_forest(old entries, level) and file_is_faithful() {
    is_removed_in(was, old entries, level, wanted, register.pages, entries, old removed, removed)
      and if are_cleared_from(was, old entries, at + 1, wanted) {
        are_cleared_from(register.pages, entries, at, wanted)
      }
  }

  proof model.picking(was, entries, level, at)
  stays = remove_from_entry(edit register, edit entries[at], wanted, edit removed)
  spec left = kept(entries[at], stays)
  if not stays { entries.remove(at) }
  proof if was.is_forest(old entries, level) and file_is_faithful() {
    model.replacing(was, old entries, at, register.pages, left, entries)
    prove every later in at + 1..(old entries).size {
      (old entries).without(at)[later - 1] == (old entries)[later]
    }
  }
}

// Returns whether the entry stays in its page.
fn remove_from_entry(
  edit register: Pager,
  edit entry: Entry,
  wanted: Wanted,
  edit removed: List<Name>,
) -> Bool {
  spec was = old register.pages
  spec level = model.level_of(old entry)
  claim register.summary == old register.summary and removed.size >= old removed.size
  claim entry.name == old entry.name and entry.offset == old entry.offset
  claim if succeeds and removed.size == old removed.size {
    result and identical(register.pages, was) and entry == old entry
  }

  claim if succeeds and was.is_forest([old entry], level) and file_is_faithful() {
    left = kept(entry, result)
    is_removed_in(was, [old entry], level, wanted, register.pages, left, old removed, removed)
      and are_unwanted(register.pages.names_in(left), wanted)
  }

  address = entry.branch?.address else {
    if not wanted.has(entry.name.letters) { return true }
    removed.push(entry.name)
    return false
  }

  if not may_hold(entry, wanted) { return true }
  proof model.picking(was, [entry], level, 0)
  if not remove_beneath(
    edit register,
    address,
    proof_only(entry.name.letters),
    wanted,
    edit removed,
  ) {
    return true
  }

  if register.read(address).value.entries.is_empty() {
    register.remove(address)
    return false
  }

  proof model.has_a_name(register.pages, address)
  entry.branch = Branch { address, radius: measure_radius(register, address, entry.name.letters) }
  true
}

// Replaces a root that has one branch by the page beneath it, and one that has none by a leaf.
fn lower_root(edit register: Pager) {
  claim register.summary.name_count == old register.summary.name_count
  claim if succeeds and (old register).is_tree() and file_is_faithful() {
    register.is_tree() and register.on_file() == (old register).on_file()
  }

  while register.summary.root.level > 0 {
    invariant register.summary.name_count == old register.summary.name_count
    invariant if (old register).is_tree() and file_is_faithful() {
      register.is_tree() and register.on_file() == (old register).on_file()
    }

    root = register.summary.root
    match register.read(root).value.entries {
      [] => {
        register.summary.root = register.allocate(0)
        put_around(edit register, register.summary.root, page.root_representative, [])
      }
      [Entry { name, branch: some(only), .. }] => {
        proof if (old register).is_tree() and file_is_faithful() {
          prove register.pages.is_forest(register.pages.entries(root), root.level)
          model.picking(register.pages, register.pages.entries(root), root.level, 0)
          prove register.on_file() == register.pages.names_at(only.address)
          model.taking_out(register.pages, only.address, name.letters)
        }

        entries = register.take_out(only.address).entries
        register.summary.root = only.address
        put_around(edit register, only.address, page.root_representative, entries)
      }
      else => return
    }

    proof model.freeing(register.pages, root, register.summary.root, page.root_representative)
    register.remove(root)
  }
}
