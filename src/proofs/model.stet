// How what's beneath a page is made up of what's beneath its entries.
part of model

pub proof fn names_under_is(pages: Pages, entry: Entry) {
  about pages.names_under(entry)
  claim pages.names_under(entry)
    == if entry.branch is some(branch) { pages.names_at(branch.address) } else { [entry.name] }

  if entry.branch is some(branch) {
    lower = pages.entries(branch.address)
    flat_map_same(
      lower,
      each => pages.names_down(each, level_of(entry) - 1),
      lower,
      each => pages.names_under(each),
    )
  }
}

pub proof fn addresses_under_is(pages: Pages, entry: Entry) {
  about pages.addresses_under(entry)
  claim pages.addresses_under(entry)
    == if entry.branch is some(branch) { pages.addresses_at(branch.address) } else { [] }

  if entry.branch is some(branch) {
    lower = pages.entries(branch.address)
    flat_map_same(
      lower,
      each => pages.addresses_down(each, level_of(entry) - 1),
      lower,
      each => pages.addresses_under(each),
    )
  }
}

pub proof fn pages_are_lower(pages: Pages, entry: Entry) {
  decreases level_of(entry)
  claim if pages.is_sound_under(entry) {
    every address in pages.addresses_under(entry) {
      address.level < level_of(entry) and pages.at(address) is :holds(_)
    }
  }

  if entry.branch is some(branch) and pages.is_sound_under(entry) {
    prove every lower in pages.entries(branch.address) {
      every address in pages.addresses_under(lower) {
        address.level < level_of(entry) and pages.at(address) is :holds(_)
      }
    } by {
      pages_are_lower(pages, lower)
    }
  }
}

pub proof fn forest_is_lower(pages: Pages, entries: [Entry], level: Int) {
  claim if pages.is_forest(entries, level) {
    every address in pages.addresses_in(entries) {
      address.level < level and pages.at(address) is :holds(_)
    }
  }

  if pages.is_forest(entries, level) {
    prove every entry in entries {
      every address in pages.addresses_under(entry) {
        address.level < level and pages.at(address) is :holds(_)
      }
    } by {
      pages_are_lower(pages, entry)
    }
  }
}

// An entry only depends on the pages beneath it.
pub proof fn entry_is_untouched(pages: Pages, entry: Entry, later: Pages) {
  require pages.is_sound_under(entry)
  require every address in pages.addresses_under(entry) { later.at(address) == pages.at(address) }
  decreases (level_of(entry), 0)
  claim later.is_sound_under(entry)
  claim later.names_under(entry) == pages.names_under(entry)
  claim later.addresses_under(entry) == pages.addresses_under(entry)

  if entry.branch is some(branch) {
    entries_are_untouched(pages, pages.entries(branch.address), branch.address.level, later)
  }
}

pub proof fn entries_are_untouched(pages: Pages, entries: [Entry], level: Int, later: Pages) {
  require are_at_level(entries, level), every entry in entries { pages.is_sound_under(entry) }
  require every address in pages.addresses_in(entries) { later.at(address) == pages.at(address) }
  decreases (level, 1)
  claim pages.leaves_alone(entries, later)

  prove every entry in entries {
    later.is_sound_under(entry)
      and later.names_under(entry) == pages.names_under(entry)
      and later.addresses_under(entry) == pages.addresses_under(entry)
  } by {
    entry_is_untouched(pages, entry, later)
  }

  flat_map_same(entries, each => later.names_under(each), entries, each => pages.names_under(each))
}

// Changing a page leaves alone what's beneath the entries of its own level.
pub proof fn changing_beside(pages: Pages, entries: [Entry], address: Address, slot: Slot) {
  claim if pages.is_forest(entries, address.level) {
    pages.leaves_alone(entries, pages.with_slot(address, slot))
      and not pages.addresses_in(entries).has(address)
  }

  if pages.is_forest(entries, address.level) {
    forest_is_lower(pages, entries, address.level)
    entries_are_untouched(pages, entries, address.level, pages.with_slot(address, slot))
  }
}

pub proof fn putting(pages: Pages, address: Address, contents: Page) {
  later = pages.with_slot(address, :holds(contents))
  claim if pages.is_forest(contents.entries, address.level) {
    later.is_sound_beneath(address)
      and later.entries(address) == contents.entries
      and later.names_at(address) == pages.names_in(contents.entries)
      and later.addresses_at(address) == [address] + pages.addresses_in(contents.entries)
      and has_no_repeats(later.addresses_at(address))
  }

  changing_beside(pages, contents.entries, address, :holds(contents))
}

// What's beneath an entry doesn't depend on its offset.
pub proof fn remeasuring(pages: Pages, entries: [Entry], moved: [Entry], level: Int) {
  require moved.size == entries.size
  require every at, entry in moved {
    entry.name == entries[at].name and entry.branch == entries[at].branch
  }

  claim pages.names_in(moved) == pages.names_in(entries)
  claim pages.addresses_in(moved) == pages.addresses_in(entries)
  claim if pages.is_forest(entries, level) { pages.is_forest(moved, level) }
}

proof fn counting_by_entry(pages: Pages, entries: [Entry]) {
  decreases entries.size
  claim every name: Name {
    pages.names_in(entries).count_of(name)
      == entries.sum(each => pages.names_under(each).count_of(name))
  }

  claim every address: Address {
    pages.addresses_in(entries).count_of(address)
      == entries.sum(each => pages.addresses_under(each).count_of(address))
  }

  if entries.size > 0 { counting_by_entry(pages, entries[..entries.size - 1]) }
}

// Dividing entries in two, in any order, divides what's beneath them.
pub proof fn dividing(pages: Pages, entries: [Entry], first: [Entry], second: [Entry]) {
  require is_permutation(first + second, entries)
  claim every name: Name {
    pages.names_in(entries).count_of(name)
      == pages.names_in(first).count_of(name) + pages.names_in(second).count_of(name)
  }

  claim every address: Address {
    pages.addresses_in(entries).count_of(address)
      == pages.addresses_in(first).count_of(address) + pages.addresses_in(second).count_of(address)
  }

  counting_by_entry(pages, entries)
  counting_by_entry(pages, first)
  counting_by_entry(pages, second)
}

pub proof fn taking_out(pages: Pages, address: Address, representative: [Char]) {
  (entries, later) = (pages.entries(address), pages.with_slot(address, :taken_out))
  claim if pages.is_tree(address, representative) {
    later.is_forest(entries, address.level)
      and later.names_in(entries) == pages.names_at(address)
      and [address] + later.addresses_in(entries) == pages.addresses_at(address)
  }

  prove if pages.is_tree(address, representative) { pages.is_forest(entries, address.level) }
  changing_beside(pages, entries, address, :taken_out)
}

pub proof fn picking(pages: Pages, entries: [Entry], level: Int, at: Int) {
  require 0 <= at < entries.size
  claim if pages.is_forest(entries, level) { pages.is_forest([entries[at]], level) }
  claim if pages.is_forest(entries, level) and entries[at].branch is some(branch) {
    pages.is_tree(branch.address, entries[at].name.letters)
  }

  dividing(pages, entries, entries.without(at), [entries[at]])
}

// A change beneath one entry, which puts `others` in its place, can't reach the rest of its page.
pub proof fn replacing(
  pages: Pages,
  entries: [Entry],
  at: Int,
  later: Pages,
  others: [Entry],
  changed: [Entry],
) {
  require 0 <= at < entries.size, is_permutation(entries.without(at) + others, changed)

  level = level_of(entries[at])

  require pages.is_forest(entries, level), later.is_forest(others, level)
  require pages.keeps_to(pages.addresses_under(entries[at]), later, later.addresses_in(others))

  claim later.is_forest(changed, level) and pages.leaves_alone(entries.without(at), later)
  claim pages.keeps_to(pages.addresses_in(entries), later, later.addresses_in(changed))
  claim every name: Name {
    later.names_in(changed).count_of(name) - later.names_in(others).count_of(name)
      == pages.names_in(entries).count_of(name) - pages.names_under(entries[at]).count_of(name)
  }

  rest = entries.without(at)
  dividing(pages, entries, rest, [entries[at]])
  dividing(later, changed, rest, others)
  prove pages.addresses_in([entries[at]]) == pages.addresses_under(entries[at])
  prove pages.is_forest(rest, level)
  forest_is_lower(pages, rest, level)
  prove every address in pages.addresses_in(rest) {
    not pages.addresses_under(entries[at]).has(address)
  }

  entries_are_untouched(pages, rest, level, later)
}

pub proof fn has_a_name(pages: Pages, address: Address) {
  claim if pages.is_sound_beneath(address) and pages.entries(address).size > 0 {
    pages.names_at(address).size > 0
  }
}

// Freeing a higher page leaves a tree alone.
pub proof fn freeing(pages: Pages, higher: Address, root: Address, representative: [Char]) {
  later = pages.with_slot(higher, :free)
  claim if pages.is_tree(root, representative) and root.level < higher.level {
    later.is_tree(root, representative) and later.names_at(root) == pages.names_at(root)
  }

  if pages.is_tree(root, representative) and root.level < higher.level {
    forest_is_lower(pages, pages.entries(root), root.level)
    entries_are_untouched(pages, pages.entries(root), root.level, later)
  }
}
