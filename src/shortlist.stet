// The best matches that a search has seen so far.
part proofs/shortlist

import ./names { Name }

pub type Count = Int where it >= 1
pub data Match { name: Name, edits: Size }

// Fewer edits come first, and ties go in order of their letters.
pub spec fn comes_before(first: Match, edits: Int, letters: [Char]) -> Bool {
  first.edits < edits or (first.edits == edits and first.name.letters[..] < letters)
}

pub spec fn is_in_order(matches: [Match]) -> Bool {
  every later in 0..matches.size {
    every at in 0..later {
      comes_before(matches[at], matches[later].edits, matches[later].name.letters)
    }
  }
}

// The name is listed, or else the list is full of names that come before it.
pub spec fn accounts_for(matches: [Match], room: Int, edits: Int, letters: [Char]) -> Bool {
  (any listed in matches { listed.edits == edits and listed.name.letters == letters })
    or (matches.size == room and every listed in matches { comes_before(listed, edits, letters) })
}

// The worst match is on top of the heap, since it's the one that a new name has to beat.
pub type Shortlist {
  pub readonly room: Count,
  heap: Heap<Match> = Heap(),
  admitted: Set<Rank> = Set(),  // Every match that has ever been listed, so that none comes twice.
}
  claim @heap.size <= @room and is_heap(@heap.items(), is_worse)
  claim are_distinct(@heap.items())
  claim every listed in @heap.items() { @admitted.has(listed.rank()) }
  claim every rank in @admitted { accounts_for(@heap.items(), @room, rank.0, rank.1) }

type Rank = (Size, List<Char>)

spec fn are_distinct(matches: [Match]) -> Bool { matches.all_distinct(listed => listed.rank()) }

pub fn Shortlist.new(room: Count) -> Shortlist { Shortlist { room } }

// They're in no order.
pub spec fn Shortlist.matches(self) -> [Match] { @heap.items() }

// Whether every name that's at least `floor` edits away is too far, whatever its letters.
pub fn Shortlist.rules_out_all(self, floor: Int) -> Bool {
  claim result == (@matches().size == @room and every listed in @matches() { listed.edits < floor })

  @heap.size == @room and @worst().edits < floor
}

// The same for one name, which may lose a tie by its letters.
pub fn Shortlist.rules_out(self, floor: Int, letters: [Char]) -> Bool {
  claim result
    == (@matches().size == @room
      and every listed in @matches() { comes_before(listed, floor, letters) })

  @heap.size == @room and @worst().beats(floor, letters)
}

pub fn Shortlist.offer(edit self, name: Name, edits: Size) {
  claim @room == old @room
  claim accounts_for(@matches(), @room, edits, name.letters)
  claim every listed in @matches() {
    listed == Match { name, edits } or (old self).matches().has(listed)
  }

  claim every other_edits: Int {
    every other: List<Char> {
      if accounts_for((old self).matches(), @room, other_edits, other) {
        accounts_for(@matches(), @room, other_edits, other)
      }
    }
  }

  if @rules_out(edits, name.letters) { return }
  offered = Match { name, edits }
  if not @admitted.add(offered.rank()) { return }
  spec had = @heap.items()
  proof is_an_ordering(had)
  if @heap.size == @room { @heap.pop(is_worse) }
  spec kept = @heap.items()
  proof is_an_ordering(kept + [offered])
  @heap.push(offered, is_worse)
  proof admitting(had, kept, Match { name, edits }, @heap.items(), @room)
}

pub fn Shortlist.in_order(self) -> List<Match> {
  claim is_permutation(result, @matches()) and is_in_order(result)

  var ranked = copy @heap.unordered()
  ranked.sort_with((a, b) => is_worse(b, a))
  ranked
}

fn Shortlist.worst(self) -> read Match {
  require @heap.size > 0
  claim @matches().has(result) and every listed in @matches() { not is_worse(listed, result) }

  proof heap_root_is_minimum(@heap.items(), is_worse)
  @heap.unordered()[0]
}

fn is_worse(a: Match, b: Match) -> Bool { b.beats(a.edits, a.name.letters) }

fn Match.rank(self) -> Rank { (@edits, @name.letters) }

fn Match.beats(self, edits: Int, letters: [Char]) -> Bool {
  if @edits == edits { @name.letters[..] < letters } else { @edits < edits }
}
