fn apart(a: Str, b: Str) -> Int { between(a.char_list(), b.char_list()) }

test apart {
  "", ""              => 0
  "", "pur"           => 3
  "rampur", "rampur"  => 0
  "rampur", "raampur" => 1
  "rampur", "rampura" => 1
  "rampur", "rampoor" => 2
  "rampur", "rmapur"  => 2
  "kitten", "sitting" => 3
  "रामपुर", "रामपूर"    => 1
}

// Every spelling in the letters a and b that's at most one edit from `word`.
fn neighbours(word: [Char]) -> List<List<Char>> {
  var found = List<List<Char>>()
  for at in 0..=word.size {
    for middle in ["", "a", "b"] {
      found.push(word[..at] + middle.char_list() + word[at..])
      if at < word.size { found.push(word[..at] + middle.char_list() + word[at + 1..]) }
    }
  }

  found
}

test "the distance is the fewest single edits, made in any order" {
  start = each("", "a", "ab", "bba", "abab").char_list()
  var reached = Set.of([start])
  for steps in 1..=3 {
    for word in reached.keys() {
      for next in neighbours(word) {
        if reached.add(next) { expect between(start, next) == steps }
      }
    }
  }
}

test "a very long name is compared with itself at once" {
  long = "ab".repeat(500_000)
  expect apart(long, long) == 0
}
