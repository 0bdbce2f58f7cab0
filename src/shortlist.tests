fn best_of(room: Count, offers: [(Str, Size)]) -> Shortlist {
  var best = Shortlist(room)
  for (typed, edits) in offers { best.offer(names.parse(typed), edits) }
  best
}

test "the fewest edits win, and then the alphabet, whatever the capitals" {
  best = best_of(3, [("Puri", 2), ("Zira", 1), ("Pura", 2), ("agra", 2), ("Pura", 2), ("Ara", 3)])
  expect best.in_order().map(found => found.name.spelling) == ["Zira", "agra", "Pura"]
}

test "nothing is ruled out while there's room, or while it could win a tie" {
  expect not best_of(2, [("Pura", 2)]).rules_out_all(99)
  full = best_of(1, [("Pura", 2)])
  expect full.rules_out_all(3) and not full.rules_out_all(2)
  expect full.rules_out(2, "puri".char_list()) and not full.rules_out(2, "agra".char_list())
}

fn numbered(number: Size) -> Name { Name { spelling: "", letters: "{number}".char_list() } }

test "asking for every name of a large register takes no longer than sorting them" {
  var best = Shortlist(650_000)
  for number in reverse 0..650_000 { best.offer(numbered(number), number) }
  expect best.in_order().size == 650_000
}

test "a long shortlist that keeps losing names is quick too, in whatever order they come" {
  (total, room) = (400_000, 200_000)
  step = each(1, total - 1, 7919)  // Rising, falling and scattered.
  var best = Shortlist(room)
  for time in 0..total {
    number = time * step % total
    best.offer(numbered(number), number)
  }

  expect best.in_order().map(found => Int(found.edits)) == List.filled_by(room, at => Int(at))
}
