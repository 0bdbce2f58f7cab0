// Edit distance, and the facts about it that let a search skip a branch.
part proofs/distance

// The fewest letters to add, drop or replace to turn `a` into `b`.
pub spec fn edits(a: [Char], b: [Char]) -> Int {
  decreases a.size + b.size
  claim result >= 0

  if a.size == 0 { return b.size }
  if b.size == 0 { return a.size }
  (rest_a, rest_b) = (a[..a.size - 1], b[..b.size - 1])
  replacing = edits(rest_a, rest_b) + if a[a.size - 1] == b[b.size - 1] { 0 } else { 1 }
  min(replacing, min(edits(rest_a, b), edits(a, rest_b)) + 1)
}

pub fn between(a: [Char], b: [Char]) -> Size {
  claim result == edits(a, b)

  // A split compares names with themselves. That could take seconds for a legacy name, since those
  // have no limit on their length.
  proof is_zero_only_if_equal(a, b)
  if a == b { return 0 }

  // One row of the usual table: the edits from the letters of `a` so far to each prefix of `b`.
  var row = List.filled_by(b.size + 1, j => j)
  for i, letter in a {
    // The row is complete for the letters of `a` before this one.
    invariant every j in 0..row.size { row[j] == edits(a[..i], b[..j]) }

    var diagonal = row[0], left = i + 1
    row[0] = left
    for j, other in b {
      invariant diagonal == edits(a[..i], b[..j]) and left == edits(a[..i + 1], b[..j])
      invariant every k in 0..j + 1 { row[k] == edits(a[..i + 1], b[..k]) }

      // The rest of the row is still the one above.
      invariant every k in j + 1..row.size { row[k] == edits(a[..i], b[..k]) }

      above = row[j + 1]
      left = min(min(diagonal + Int(letter != other), above + 1), left + 1)
      row[j + 1] = left
      diagonal = above
    }
  }

  row[b.size]
}
