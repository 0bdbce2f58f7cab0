// What each of the tree's steps does to its pages, and why that keeps them sound.
part of tree

// The page is sound, and its offsets limit how far each of its entries is from the center.
spec fn is_within(pages: Pages, address: Address, center: [Char], to_page: Int) -> Bool {
  pages.is_sound_beneath(address) and every entry in pages.entries(address) {
    distance.edits(center, entry.name.letters) <= to_page + entry.offset
  }
}

// `now` is the greatest of `was` and the edits from the center to each of the names.
spec fn is_raised_to_farthest(was: Int, now: Int, center: [Char], seen: [Name]) -> Bool {
  was <= now
    and (every name in seen { distance.edits(center, name.letters) <= now })
    and (now == was or any name in seen { distance.edits(center, name.letters) == now })
}

proof fn ceilings_hold(pages: Pages, entry: Entry, center: [Char]) {
  to_entry = distance.edits(center, entry.name.letters)
  claim if pages.is_sound_under(entry) {
    every name in pages.names_under(entry) {
      distance.edits(center, name.letters) <= to_entry + entry.radius()
    }
  }

  claim if pages.is_sound_under(entry) and entry.branch is some(branch) {
    is_within(pages, branch.address, center, to_entry)
  }

  if pages.is_sound_under(entry) and entry.branch is some(branch) {
    prove every name in pages.names_under(entry) {
      distance.edits(center, name.letters) <= to_entry + branch.radius
    } by {
      distance.triangle(center, entry.name.letters, name.letters)
    }

    prove every lower in pages.entries(branch.address) {
      distance.edits(center, lower.name.letters) <= to_entry + lower.offset
    } by {
      distance.triangle(center, entry.name.letters, lower.name.letters)
    }
  }
}

// The entries have been put in the page at this address, which `entry` now represents.
spec fn are_put_under(
  pages: Pages,
  entries: [Entry],
  address: Address,
  later: Pages,
  entry: Entry,
) -> Bool {
  later.is_sound_under(entry)
    and model.level_of(entry) == address.level + 1
    and later.names_under(entry) == pages.names_in(entries)
    and later.addresses_under(entry) == [address] + pages.addresses_in(entries)
}

spec fn differ_only_at(pages: Pages, later: Pages, address: Address) -> Bool {
  every other: Address { other == address or later.at(other) == pages.at(other) }
}

// The halves can stand in the page above for the one at this address, which had these entries.
spec fn is_split(
  pages: Pages,
  address: Address,
  entries: [Entry],
  later: Pages,
  halves: [Entry],
) -> Bool {
  later.is_forest(halves, address.level + 1)
    and is_permutation(later.names_in(halves), pages.names_in(entries))
    and pages.keeps_to([address] + pages.addresses_in(entries), later, later.addresses_in(halves))
}

// One half of a split: its entries went in the page at `address`, under `entry`, leaving `pages`.
spec data Placed { entries: List<Entry>, address: Address, entry: Entry, pages: Pages }

spec fn Placed.follows(self, earlier: Pages) -> Bool {
  differ_only_at(earlier, @pages, @address)
    and if earlier.is_forest(@entries, @address.level) {
      are_put_under(earlier, @entries, @address, @pages, @entry)
    }
}

proof fn splitting(pages: Pages, entries: [Entry], first: Placed, second: Placed) {
  level = first.address.level

  require pages.is_forest(entries, level), is_permutation(first.entries + second.entries, entries)
  require pages.at(first.address) is not :free, pages.at(second.address) is :free
  require second.address.level == level, first.follows(pages), second.follows(first.pages)

  claim is_split(pages, first.address, entries, second.pages, [first.entry, second.entry])

  model.dividing(pages, entries, first.entries, second.entries)
  prove pages.is_forest(first.entries, level) and pages.is_forest(second.entries, level)
  model.forest_is_lower(pages, first.entries, level)
  model.forest_is_lower(pages, second.entries, level)
  model.entries_are_untouched(pages, second.entries, level, first.pages)
  prove first.pages.is_forest(second.entries, level)
  model.entry_is_untouched(first.pages, first.entry, second.pages)
  halves = [first.entry, second.entry]
  prove second.pages.names_in(halves)
    == pages.names_in(first.entries) + pages.names_in(second.entries)
  prove second.pages.addresses_in(halves)
    == [first.address]
      + pages.addresses_in(first.entries)
      + [second.address]
      + pages.addresses_in(second.entries)
}

// In the `later` pages, the entries have become the `changed` ones, which have this name as well.
spec fn is_inserted_in(
  pages: Pages,
  entries: [Entry],
  level: Int,
  name: Name,
  later: Pages,
  changed: [Entry],
) -> Bool {
  later.is_forest(changed, level)
    and is_permutation(later.names_in(changed), pages.names_in(entries) + [name])
    and pages.keeps_to(pages.addresses_in(entries), later, later.addresses_in(changed))
}

// The same for a page, which may have split in two `halves`.
spec fn is_inserted_at(
  pages: Pages,
  address: Address,
  representative: [Char],
  name: Name,
  later: Pages,
  halves: List<Entry>?,
) -> Bool {
  (had, expected) = (pages.addresses_at(address), pages.names_at(address) + [name])
  if halves is some(both) {
    later.is_forest(both, address.level + 1)
      and is_permutation(later.names_in(both), expected)
      and pages.keeps_to(had, later, later.addresses_in(both))
  } else {
    later.is_tree(address, representative)
      and is_permutation(later.names_at(address), expected)
      and pages.keeps_to(had, later, later.addresses_at(address))
  }
}

// A branch that has gained a name only has to reach that one too.
proof fn widening(pages: Pages, entries: [Entry], at: Int, name: Name, later: Pages, wider: Entry) {
  require 0 <= at < entries.size

  entry = entries[at]
  level = model.level_of(entry)

  require pages.is_forest(entries, level), wider.name == entry.name
  require entry.branch is some(branch)
    and is_inserted_at(pages, branch.address, entry.name.letters, name, later, none)
    and wider.branch is some(widened)
    and widened.address == branch.address
    and widened.radius == max(branch.radius, distance.edits(entry.name.letters, name.letters))

  claim is_inserted_in(pages, entries, level, name, later, entries.with_item_at(at, wider))

  prove later.names_in([wider]) == later.names_under(wider)
  prove is_permutation(later.names_under(wider), pages.names_under(entry) + [name])
  prove is_radius(entry.radius(), entry.name.letters, pages.names_under(entry))
  prove is_radius(wider.radius(), entry.name.letters, later.names_under(wider))
  model.replacing(pages, entries, at, later, [wider], entries.with_item_at(at, wider))
}

// The spellings that are `found` have gained those of the wanted names that were `seen`, and no
// others.
spec fn are_looked_up(seen: [Name], wanted: Wanted, earlier: Spellings, found: Spellings) -> Bool {
  (every name in seen {
    if wanted.has(name.letters) { found.has(name.letters) }
  })
    and every letters: List<Char> {
      found.get(letters) == earlier.get(letters) or any name in seen {
        name.letters == letters and found.get(letters) == name.spelling
      }
    }
}

// Only wanted names have left those that a branch `had`, and each has joined the `removed`.
spec fn are_moved(
  wanted: Wanted,
  had: [Name],
  has: [Name],
  earlier: [Name],
  removed: [Name],
) -> Bool {
  every name: Name {
    has.count_of(name) + removed.count_of(name) == had.count_of(name) + earlier.count_of(name)
      and (wanted.has(name.letters) or has.count_of(name) == had.count_of(name))
  }
}

// In the `later` pages, the entries have become the `changed` ones, by losing wanted names.
spec fn is_removed_in(
  pages: Pages,
  entries: [Entry],
  level: Int,
  wanted: Wanted,
  later: Pages,
  changed: [Entry],
  earlier: [Name],
  removed: [Name],
) -> Bool {
  later.is_forest(changed, level)
    and pages.keeps_to(pages.addresses_in(entries), later, later.addresses_in(changed))
    and are_moved(wanted, pages.names_in(entries), later.names_in(changed), earlier, removed)
}

spec fn are_unwanted(left: [Name], wanted: Wanted) -> Bool {
  every name in left { not wanted.has(name.letters) }
}

spec fn are_cleared_from(pages: Pages, entries: [Entry], first: Int, wanted: Wanted) -> Bool {
  every at, entry in entries { at < first or are_unwanted(pages.names_under(entry), wanted) }
}

spec fn kept(entry: Entry, stays: Bool) -> [Entry] {
  if stays { [entry] } else { [] }
}

proof fn thinning(had: [Name], wanted: Wanted, removed: [Name], has: [Name]) {
  require are_moved(wanted, had, has, [], removed), are_unwanted(has, wanted)
  require had.all_distinct(name => name.letters)
  claim has.all_distinct(name => name.letters) and has.size + removed.size == had.size
  claim every name: Name {
    has.has(name) == (had.has(name) and not wanted.has(name.letters))
  }

  claim every name: Name {
    removed.has(name) == (had.has(name) and wanted.has(name.letters))
  }

  prove is_permutation(has + removed, had)
}
