// Why the tree's walks may skip a branch.
part of tree

// The page is sound, and its offsets limit how far each of its entries is from the center.
spec fn is_within(pages: Pages, address: Address, center: [Char], to_page: Int) -> Bool {
  pages.is_sound_beneath(address) and every entry in pages.entries(address) {
    distance.edits(center, entry.name.letters) <= to_page + entry.offset
  }
}

// `now` is the greatest of `was` and the edits from the center to each of the names.
spec fn is_raised_to_farthest(was: Int, now: Int, center: [Char], seen: [Name]) -> Bool {
  was <= now
    and (every name in seen { distance.edits(center, name.letters) <= now })
    and (now == was or any name in seen { distance.edits(center, name.letters) == now })
}

proof fn ceilings_hold(pages: Pages, entry: Entry, center: [Char]) {
  to_entry = distance.edits(center, entry.name.letters)
  claim if pages.is_sound_under(entry) {
    every name in pages.names_under(entry) {
      distance.edits(center, name.letters) <= to_entry + entry.radius()
    }
  }

  claim if pages.is_sound_under(entry) and entry.branch is some(branch) {
    is_within(pages, branch.address, center, to_entry)
  }

  if pages.is_sound_under(entry) and entry.branch is some(branch) {
    prove every name in pages.names_under(entry) {
      distance.edits(center, name.letters) <= to_entry + branch.radius
    } by {
      distance.triangle(center, entry.name.letters, name.letters)
    }

    prove every lower in pages.entries(branch.address) {
      distance.edits(center, lower.name.letters) <= to_entry + lower.offset
    } by {
      distance.triangle(center, entry.name.letters, lower.name.letters)
    }
  }
}
