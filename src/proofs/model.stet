// How what's beneath a page is made up of what's beneath its entries.
part of model

pub proof fn names_under_is(pages: Pages, entry: Entry) {
  about pages.names_under(entry)
  claim pages.names_under(entry)
    == if entry.branch is some(branch) { pages.names_at(branch.address) } else { [entry.name] }

  if entry.branch is some(branch) {
    lower = pages.entries(branch.address)
    flat_map_same(
      lower,
      each => pages.names_down(each, level_of(entry) - 1),
      lower,
      each => pages.names_under(each),
    )
  }
}
