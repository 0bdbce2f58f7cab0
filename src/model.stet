// What it means for a register to be sound. Only claims use this, and it's never built.
part proofs/model

import ./distance { edits }
import ./links { Link }
import ./names { Name }
import ./page { Address, Entry, Page }

// A page that's been taken out keeps its address, but nothing is known of what's there.
pub type Slot = free | taken_out | holds(Page)

// What's at every address, whether that's in memory or in the file.
pub spec type Pages { slots: SpecMap<Address, Slot> }

pub spec fn Pages.new() -> Pages { Pages { slots: SpecMap<Address, Slot>() } }

pub spec fn Pages.at(self, address: Address) -> Slot {
  opaque
  @slots.get(address) else Slot.free
}

pub spec fn Pages.with_slot(self, address: Address, slot: Slot) -> Pages {
  opaque

  claim every other: Address {
    result.at(other) == if other == address { slot } else { @at(other) }
  }

  Pages { slots: @slots.with_entry(address, slot) }
}

// The level of the page that the entry belongs in.
pub spec fn level_of(entry: Entry) -> Int {
  if entry.branch is some(branch) { branch.address.level + 1 } else { 0 }
}

pub spec fn are_at_level(entries: [Entry], level: Int) -> Bool {
  every entry in entries { level_of(entry) == level }
}

pub spec fn Pages.has_page(self, address: Address) -> Bool {
  @at(address) is :holds(found) and are_at_level(found.entries, address.level)
}

pub spec fn Pages.entries(self, address: Address) -> [Entry] {
  opaque

  claim every entry in result { level_of(entry) == address.level }
  claim if @at(address) is :holds(found) and @has_page(address) { result == found.entries }

  if @at(address) is :holds(found) and @has_page(address) { found.entries } else { [] }
}

// The names on file beneath an entry, some entries or a page.
pub spec fn Pages.names_under(self, entry: Entry) -> [Name] {
  opaque
  @names_down(entry, level_of(entry))
}

pub spec fn Pages.names_in(self, entries: [Entry]) -> [Name] {
  entries.flat_map(entry => @names_under(entry))
}

pub spec fn Pages.names_at(self, address: Address) -> [Name] { @names_in(@entries(address)) }

spec fn Pages.names_down(self, entry: Entry, levels: Int) -> [Name] {
  decreases levels

  if entry.branch is some(branch) and levels > 0 {
    @entries(branch.address).flat_map(lower => @names_down(lower, levels - 1))
  } else {
    [entry.name]
  }
}

// The addresses of the pages beneath an entry or some entries, or of a page and those beneath it.
pub spec fn Pages.addresses_under(self, entry: Entry) -> [Address] {
  opaque
  @addresses_down(entry, level_of(entry))
}

pub spec fn Pages.addresses_in(self, entries: [Entry]) -> [Address] {
  entries.flat_map(entry => @addresses_under(entry))
}

pub spec fn Pages.addresses_at(self, address: Address) -> [Address] {
  [address] + @addresses_in(@entries(address))
}

spec fn Pages.addresses_down(self, entry: Entry, levels: Int) -> [Address] {
  decreases levels

  if entry.branch is some(branch) and levels > 0 {
    [branch.address]
      + @entries(branch.address).flat_map(lower => @addresses_down(lower, levels - 1))
  } else {
    []
  }
}

pub spec fn has_no_repeats(addresses: [Address]) -> Bool {
  every address: Address { addresses.count_of(address) <= 1 }
}

// The radius is the greatest number of edits from the center to one of the names.
pub spec fn is_radius(radius: Int, center: [Char], beneath: [Name]) -> Bool {
  (every name in beneath { edits(center, name.letters) <= radius })
    and any name in beneath { edits(center, name.letters) == radius }
}

pub spec fn are_measured_from(representative: [Char], entries: [Entry]) -> Bool {
  every entry in entries { entry.offset == edits(representative, entry.name.letters) }
}

// The entry's radius is true, and so is every distance that's recorded beneath it.
pub spec fn Pages.is_sound_under(self, entry: Entry) -> Bool {
  decreases level_of(entry)

  branch = entry.branch else return true
  @has_page(branch.address)
    and are_measured_from(entry.name.letters, @entries(branch.address))
    and (every lower in @entries(branch.address) { @is_sound_under(lower) })
    and is_radius(branch.radius, entry.name.letters, @names_at(branch.address))
}

pub spec fn Pages.is_sound_beneath(self, address: Address) -> Bool {
  @has_page(address) and every entry in @entries(address) { @is_sound_under(entry) }
}

pub spec fn Pages.is_sound_at(self, address: Address, representative: [Char]) -> Bool {
  @is_sound_beneath(address) and are_measured_from(representative, @entries(address))
}

// The entries could make a page at this level: each is sound, and they share no page.
pub spec fn Pages.is_forest(self, entries: [Entry], level: Int) -> Bool {
  are_at_level(entries, level)
    and (every entry in entries { @is_sound_under(entry) })
    and has_no_repeats(@addresses_in(entries))
}

pub spec fn Pages.is_tree(self, address: Address, representative: [Char]) -> Bool {
  @is_sound_at(address, representative) and has_no_repeats(@addresses_at(address))
}

// From these pages to the `later` ones, a change kept to the addresses that it `had` and to free
// ones. It now `has` these.
pub spec fn Pages.keeps_to(self, had: [Address], later: Pages, has: [Address]) -> Bool {
  every address: Address {
    if @at(address) is not :free and not had.has(address) {
      later.at(address) == @at(address) and not has.has(address)
    }
  }
}

// The entries are still sound in the `later` pages, and have the same beneath them.
pub spec fn Pages.leaves_alone(self, entries: [Entry], later: Pages) -> Bool {
  (every entry in entries {
    later.is_sound_under(entry) and later.names_under(entry) == @names_under(entry)
  })
    and later.names_in(entries) == @names_in(entries)
    and later.addresses_in(entries) == @addresses_in(entries)
}

// All of a register's links, whether or not they've been read.
pub spec type AllLinks { links: List<Link> }

pub spec fn AllLinks.new() -> AllLinks {
  claim every link: Link { not result.has(link) }

  AllLinks { links: [] }
}

pub spec fn AllLinks.has(self, link: Link) -> Bool {
  opaque
  @links.has(link)
}

pub spec fn AllLinks.changed(self, dropped: [Link], made: [Link]) -> AllLinks {
  opaque

  claim every link: Link {
    result.has(link) == (made.has(link) or (@has(link) and not dropped.has(link)))
  }

  AllLinks { links: @links.filter(link => not dropped.has(link)) + made }
}

// Every variant has just one official name, which isn't a variant.
pub spec fn AllLinks.are_flat(self) -> Bool {
  every link: Link {
    every other: Link {
      if @has(link) and @has(other) {
        other.variant != link.official and (other.variant != link.variant or other == link)
      }
    }
  }
}

pub spec fn AllLinks.are_among(self, on_file: [Name]) -> Bool {
  every link: Link {
    if @has(link) { on_file.has(link.variant) and on_file.has(link.official) }
  }
}

// Each variant keeps its official name, or else they've both become variants of another.
pub spec fn AllLinks.stay_together_in(self, later: AllLinks) -> Bool {
  every link: Link {
    if @has(link) and not later.has(link) {
      any official: Name {
        later.has(Link { variant: link.variant, official })
          and later.has(Link { variant: link.official, official })
      }
    }
  }
}
