// What stays true as a shortlist takes a new match.
part of shortlist

proof fn is_an_ordering(matches: [Match]) { claim is_strict_weak_order(matches, is_worse) }

// A list that was full has dropped its worst match, which was no better than the new one.
proof fn admitting(had: [Match], kept: [Match], offered: Match, has: [Match], room: Int) {
  require are_distinct(had), every listed in had { listed.rank() != offered.rank() }
  require 1 <= room, had.size <= room, is_permutation(has, kept + [offered])
  require if had.size < room {
    kept == had
  } else {
    is_permutation(kept + [had[0]], had)
      and (every listed in had { not is_worse(listed, had[0]) })
      and not is_worse(offered, had[0])
  }

  claim are_distinct(has)
  claim every edits: Int {
    every letters: List<Char> {
      if accounts_for(had, room, edits, letters) { accounts_for(has, room, edits, letters) }
    }
  }

  if had.size == room {
    // Every match that stays is ahead of the one that was dropped.
    prove every listed in kept { is_worse(had[0], listed) }
    prove is_worse(had[0], offered)
    prove every listed in has { is_worse(had[0], listed) }
  }

  prove are_distinct(kept)
  prove are_distinct(kept + [offered])
}
