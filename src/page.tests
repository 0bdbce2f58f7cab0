fn entry(typed: Str, branch: Branch? = none) -> Entry {
  Entry { name: names.parse(typed), offset: 99, branch }
}

test "offsets are measured from the representative" {
  entries = [entry("Rampur"), entry("Rampoor")]
  expect Page.around("rampur".char_list(), entries).entries.map(each => each.offset) == [0, 2]
  expect Page.around(root_representative, entries).entries.map(each => each.offset) == [6, 7]
}

test "a page of names belongs at level 0, and a page of branches just above them" {
  leaf = Page { entries: [entry("Rampur")] }
  expect leaf.belongs_at(0) and not leaf.belongs_at(1)
  branch = Branch { address: Address { id: 5, level: 1 }, radius: 3 }
  fork = Page { entries: [entry("Rampur", branch)] }
  expect fork.belongs_at(2) and not fork.belongs_at(1) and not fork.belongs_at(0)
}
