// What it means for a register's pages to be sound. Only claims use this, and it's never built.
part proofs/model

import ./distance { edits }
import ./names { Name }
import ./page { Address, Entry, Page }

// A page that's been taken out keeps its address, but nothing is known of what's there.
pub type Slot = free | taken_out | holds(Page)

// What's at every address, whether that's in memory or in the file.
pub spec type Pages { slots: SpecMap<Address, Slot> }

pub spec fn Pages.new() -> Pages { Pages { slots: SpecMap<Address, Slot>() } }

pub spec fn Pages.at(self, address: Address) -> Slot {
  opaque
  @slots.get(address) else Slot.free
}

pub spec fn Pages.with_slot(self, address: Address, slot: Slot) -> Pages {
  opaque

  claim every other: Address {
    result.at(other) == if other == address { slot } else { @at(other) }
  }

  Pages { slots: @slots.with_entry(address, slot) }
}

// The level of the page that the entry belongs in.
pub spec fn level_of(entry: Entry) -> Int {
  if entry.branch is some(branch) { branch.address.level + 1 } else { 0 }
}

pub spec fn are_at_level(entries: [Entry], level: Int) -> Bool {
  every entry in entries { level_of(entry) == level }
}

pub spec fn Pages.has_page(self, address: Address) -> Bool {
  @at(address) is :holds(found) and are_at_level(found.entries, address.level)
}

pub spec fn Pages.entries(self, address: Address) -> [Entry] {
  opaque

  claim every entry in result { level_of(entry) == address.level }
  claim if @at(address) is :holds(found) and @has_page(address) { result == found.entries }

  if @at(address) is :holds(found) and @has_page(address) { found.entries } else { [] }
}

// The names on file beneath an entry, some entries or a page.
pub spec fn Pages.names_under(self, entry: Entry) -> [Name] {
  opaque
  @names_down(entry, level_of(entry))
}

pub spec fn Pages.names_in(self, entries: [Entry]) -> [Name] {
  entries.flat_map(entry => @names_under(entry))
}

pub spec fn Pages.names_at(self, address: Address) -> [Name] { @names_in(@entries(address)) }

spec fn Pages.names_down(self, entry: Entry, levels: Int) -> [Name] {
  decreases levels

  if entry.branch is some(branch) and levels > 0 {
    @entries(branch.address).flat_map(lower => @names_down(lower, levels - 1))
  } else {
    [entry.name]
  }
}

// The radius is the greatest number of edits from the center to one of the names.
pub spec fn is_radius(radius: Int, center: [Char], beneath: [Name]) -> Bool {
  (every name in beneath { edits(center, name.letters) <= radius })
    and any name in beneath { edits(center, name.letters) == radius }
}

pub spec fn are_measured_from(representative: [Char], entries: [Entry]) -> Bool {
  every entry in entries { entry.offset == edits(representative, entry.name.letters) }
}

// The entry's radius is true, and so is every distance that's recorded beneath it.
pub spec fn Pages.is_sound_under(self, entry: Entry) -> Bool {
  decreases level_of(entry)

  branch = entry.branch else return true
  @has_page(branch.address)
    and are_measured_from(entry.name.letters, @entries(branch.address))
    and (every lower in @entries(branch.address) { @is_sound_under(lower) })
    and is_radius(branch.radius, entry.name.letters, @names_at(branch.address))
}

pub spec fn Pages.is_sound_beneath(self, address: Address) -> Bool {
  @has_page(address) and every entry in @entries(address) { @is_sound_under(entry) }
}

pub spec fn Pages.is_sound_at(self, address: Address, representative: [Char]) -> Bool {
  @is_sound_beneath(address) and are_measured_from(representative, @entries(address))
}
