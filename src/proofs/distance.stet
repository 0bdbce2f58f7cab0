// Edit distance is a metric.
part of distance

pub proof fn is_symmetric(a: [Char], b: [Char]) {
  decreases a.size + b.size
  claim edits(a, b) == edits(b, a)

  if a.size > 0 and b.size > 0 {
    is_symmetric(a[..a.size - 1], b[..b.size - 1])
    is_symmetric(a[..a.size - 1], b)
    is_symmetric(a, b[..b.size - 1])
  }
}

pub proof fn is_zero_only_if_equal(a: [Char], b: [Char]) {
  decreases a.size
  claim (edits(a, b) == 0) == (a == b)

  if a.size > 0 and b.size > 0 { is_zero_only_if_equal(a[..a.size - 1], b[..b.size - 1]) }
}

// Going by way of a third spelling is never shorter.
pub proof fn triangle(a: [Char], b: [Char], c: [Char]) {
  decreases a.size + b.size + c.size
  claim edits(a, c) <= edits(a, b) + edits(b, c)

  if a.size > 0 and b.size > 0 and c.size > 0 {
    (rest_a, rest_b, rest_c) = (a[..a.size - 1], b[..b.size - 1], c[..c.size - 1])
    triangle(rest_a, b, c)
    triangle(a, b, rest_c)
    triangle(a, rest_b, c)
    triangle(rest_a, rest_b, c)
    triangle(a, rest_b, rest_c)
    triangle(rest_a, rest_b, rest_c)
  }
}
