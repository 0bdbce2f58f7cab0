// The best matches that a search has seen so far.
import ./names { Name }

pub type Count = Int where it >= 1
pub data Match { name: Name, edits: Size }

// Fewer edits come first, and ties go in order of their letters.
pub spec fn comes_before(first: Match, edits: Int, letters: [Char]) -> Bool {
  first.edits < edits or (first.edits == edits and first.name.letters[..] < letters)
}

pub spec fn is_in_order(matches: [Match]) -> Bool {
  every later in 0..matches.size {
    every at in 0..later {
      comes_before(matches[at], matches[later].edits, matches[later].name.letters)
    }
  }
}

// The name is listed, or else the list is full of names that come before it.
pub spec fn accounts_for(matches: [Match], room: Int, edits: Int, letters: [Char]) -> Bool {
  (any listed in matches { listed.edits == edits and listed.name.letters == letters })
    or (matches.size == room and every listed in matches { comes_before(listed, edits, letters) })
}

pub type Shortlist { pub readonly room: Count, pub readonly matches: List<Match> = [] }
  claim @matches.size <= @room and is_in_order(@matches)

pub fn Shortlist.new(room: Count) -> Shortlist { Shortlist { room } }

// Whether every name that's at least `floor` edits away is too far, whatever its letters.
pub fn Shortlist.rules_out_all(self, floor: Int) -> Bool {
  claim result == (@matches.size == @room and every listed in @matches { listed.edits < floor })

  @matches.size == @room and @matches[@room - 1].edits < floor
}

// The same for one name, which may lose a tie by its letters.
pub fn Shortlist.rules_out(self, floor: Int, letters: [Char]) -> Bool {
  claim result
    == (@matches.size == @room
      and every listed in @matches { comes_before(listed, floor, letters) })

  @matches.size == @room and @matches[@room - 1].beats(floor, letters)
}

pub fn Shortlist.offer(edit self, name: Name, edits: Size) {
  claim @room == old @room
  claim accounts_for(@matches, @room, edits, name.letters)
  claim every listed in @matches {
    listed == Match { name, edits } or (old @matches).has(listed)
  }

  claim every other_edits: Int {
    every other: List<Char> {
      if accounts_for(old @matches, @room, other_edits, other) {
        accounts_for(@matches, @room, other_edits, other)
      }
    }
  }

  at = @matches.partition_point(listed => listed.beats(edits, name.letters))
  if at == @room { return }
  if @matches.get(at) is some(next) and next.edits == edits and next.name.letters == name.letters {
    return
  }

  @matches.insert(at, Match { name, edits })
  @matches.truncate(@room)
}

fn Match.beats(self, edits: Int, letters: [Char]) -> Bool {
  if @edits == edits { @name.letters[..] < letters } else { @edits < edits }
}
