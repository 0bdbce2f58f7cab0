import system { FakeDisk }
import ./adding
import ./links { Link }
import ./names
import ./page { Branch, Entry, Page }
import ./samples { link, parse_all }

with Fs, Disk, FileInfo, FileControl = FakeDisk.new()

// Makes a register of one leaf, which is page 3, under the representative Rampur in page 4.
fn by_hand(leaf: [(Str, Size)], radius: Size, name_count: Size) -> Pager {
  var register = pager.create("r", 3)
  address = register.summary.root
  entries = leaf.map(((typed, offset)) => Entry { name: names.parse(typed), offset })
  register.put(address, Page { entries })
  root = register.allocate(1)
  top = Entry { name: names.parse("Rampur"), offset: 6, branch: Branch { address, radius } }
  register.put(root, Page { entries: [top] })
  register.summary = pager.Summary { capacity: 3, root, name_count }
  register
}

test "a sound register is counted" {
  expect check(by_hand([("Rampur", 0), ("Rampoor", 2)], 2, 2))
    == Census { names: 2, pages: 2, levels: 2 }
}

test "a radius has to be the greatest distance exactly" {
  expect check(by_hand([("Rampur", 0), ("Rampoor", 2)], each(1, 3), 2)) fails Error.damaged(
    "page 4 has a wrong radius for Rampur"
  )
}

test "each other fault is named" {
  expect check(by_hand([], 0, 0)) fails Error.damaged("page 4 has a wrong radius for Rampur")
  expect check(by_hand([("Rampoor", 1)], 2, 1)) fails Error.damaged(
    "page 3 has a wrong offset for Rampoor"
  )

  expect check(by_hand([("Rampur", 0), ("RAMPUR", 0)], 0, 2)) fails Error.damaged(
    "a name is on file twice"
  )

  expect check(by_hand([("Rampur", 0)], 0, 2)) fails Error.damaged(
    "there should be 2 names, but there are 1"
  )

  expect check(by_hand([("a", 5), ("m", 5), ("p", 5), ("u", 5)], 5, 4)) fails Error.damaged(
    "page 3 has too many entries"
  )
}

test "a page that nothing leads to is noticed" {
  var register = by_hand([("Rampur", 0)], 0, 1)
  _ = register.allocate(0)
  expect check(register) fails Error.damaged("nothing leads to block 5")
}

test "a name in a page of branches is noticed, even before a commit" {
  var register = by_hand([("Rampur", 0)], 0, 1)
  register.put(register.summary.root, Page {
    entries: [Entry { name: names.parse("a"), offset: 1 }],
  })

  expect check(register) fails Error.damaged("page 4 has an entry from another level")
}

fn linked_by_hand(made: [Link]) -> Pager {
  var register = pager.create("r", 8)
  _ = adding.add(edit register, parse_all("Rampur Rampoor Agra") + [overlong()])
  register.change_links([], made)
  register
}

fn overlong() -> Name { names.of_any_length("a".repeat(101)) }

test "the pages of sound links aren't counted" {
  expect check(linked_by_hand([link("Rampoor", "Rampur"), link("Agra", "Rampur")]))
    == Census { names: 4, pages: 1, levels: 1 }
}

test "each fault in the links is named" {
  faults: List<(List<Link>, Text)> = [
    ([link("Puri", "Rampur")], "Puri is linked, but isn't on file"),
    ([link("Rampoor", "RAMPUR")], "RAMPUR is linked, but isn't on file"),
    ([link("Agra", "Agra")], "Agra is a variant, but has another link"),
    ([link("Rampoor", "Agra"), link("Agra", "Rampur")], "Agra is a variant, but has another link"),
    (
      [link("Rampoor", "Agra"), link("Rampoor", "Rampur")],
      "the links are repeated or out of order",
    ),
    (
      [Link { variant: overlong(), official: names.parse("Agra") }],
      "{overlong().spelling} is linked, but is a legacy name",
    ),
  ]

  (made, fault) = faults[each(0..faults.size)]
  expect check(linked_by_hand(made)) fails Error.damaged(fault)
}
