// Shows each half as its representative and then its names, in alphabetical order.
fn halves(typed: Str) -> List<Text> {
  (first, second) = in_two(typed.words().map(word => Entry { name: names.parse(word), offset: 0 }))
  [first, second]
    .map(half => {
      members = half.entries.map(entry => entry.name.spelling).sorted().join(" ")
      "{half.representative.spelling}: {members}"
    })
    .sorted()
}

test "similar names stay together, around the one in their middle" {
  expect halves("Raampur Devgarh Rampura Deogarh Rampur Deogadh")
    == ["Deogarh: Deogadh Deogarh Devgarh", "Rampur: Raampur Rampur Rampura"]
}

test "one odd name doesn't get a page to itself" {
  expect halves("pur pura puri Thiruvananthapuram").all(half => half.words().count() == 3)
}

// Representatives can repeat, if a name is removed and added again.
test "names that are all equally far apart are shared evenly" {
  expect halves(each("a b c d e f", "a a a a a a")).all(half => half.words().count() == 4)
}
