// Measures a radius exactly, skipping the branches that can't hold the farthest name.
part of tree

// The greatest number of edits from a page's representative to a name beneath it. Adding up the
// offsets and radii would give a limit on that, but a looser one at each level.
fn measure_radius(register: Pager, address: Address, representative: [Char]) -> Size {
  spec beneath = register.pages.names_at(address)
  claim if succeeds and register.pages.is_sound_at(address, representative) and file_is_faithful() {
    beneath.is_empty() or is_radius(result, representative, beneath)
  }

  var greatest: Size = 0
  reach_farthest(register, address, representative, 0, edit greatest)
  greatest
}

// `to_page` is the number of edits from `center` to this page's representative.
fn reach_farthest(
  register: Pager,
  address: Address,
  center: [Char],
  to_page: Size,
  edit greatest: Size,
) {
  spec pages = register.pages
  claim if succeeds and is_within(pages, address, center, to_page) and file_is_faithful() {
    is_raised_to_farthest(old greatest, greatest, center, pages.names_at(address))
  }

  entries = register.read(address).value.entries
  for at, entry in entries {
    invariant if is_within(pages, address, center, to_page) and file_is_faithful() {
      entries == pages.entries(address)
        and is_raised_to_farthest(old greatest, greatest, center, pages.names_in(entries[..at]))
    }

    proof ceilings_hold(pages, entry, center)
    if to_page + entry.offset + entry.radius() <= greatest { continue }
    edits = distance.between(center, entry.name.letters)
    if edits + entry.radius() <= greatest { continue }
    match entry.branch {
      some(branch) => reach_farthest(register, branch.address, center, edits, edit greatest)
      none => greatest = edits
    }
  }
}
