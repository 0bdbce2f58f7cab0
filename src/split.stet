// Divides a full page's entries into two groups of similar names, each with a representative.
import ./distance
import ./names { Name }
import ./page { Entry }

pub data Half { representative: Name, entries: List<Entry> }

// Pages of one entry would let the tree grow tall without growing wide.
const min_entries = 2

pub fn in_two(take entries: List<Entry>) -> (Half, Half) {
  require entries.size >= 2 * min_entries

  // No entry is lost or repeated, and each half is represented by one of its own.
  claim is_permutation(result.0.entries + result.1.entries, old entries)
  claim result.0.entries.size >= 2 and result.1.entries.size >= 2
  claim any entry in result.0.entries { entry.name == result.0.representative }
  claim any entry in result.1.entries { entry.name == result.1.representative }

  (first, second) = poles(entries)
  entries.sort_by(entry => lean(entry, first, second))
  fewest = max(min_entries, entries.size / 4)
  cut = natural_cut(entries.map(entry => lean(entry, first, second)))
  rest = entries.split_off(cut.clamp(fewest, entries.size - fewest))
  (half(entries), half(rest))
}

// The two names that leave the entries closest, in total, to one or the other.
fn poles(entries: [Entry]) -> (List<Char>, List<Char>) {
  apart = entries.map(from => entries.map(to => edits(from, to)))
  var best = (0, 1), least = Int.max_value()
  for second in 1..entries.size {
    for first in 0..second {
      var total = 0
      for at in 0..entries.size { total += min(apart[first][at], apart[second][at]) }
      if total < least { (best, least) = ((first, second), total) }
    }
  }

  (entries[best.0].name.letters, entries[best.1].name.letters)
}

// This is negative for an entry that's closer to the first pole.
fn lean(entry: Entry, first: [Char], second: [Char]) -> Int {
  distance.between(entry.name.letters, first) - distance.between(entry.name.letters, second)
}

// Sends each entry to the closer pole, and uses those in between to even out the halves.
fn natural_cut(leans: [Int]) -> Int {
  min(max(leans.size / 2, leans.count(lean => lean < 0)), leans.count(lean => lean <= 0))
}

// Chooses the representative that's closest, in total, to the others.
fn half(take entries: List<Entry>) -> Half {
  claim result.entries == old entries
  claim any entry in result.entries { entry.name == result.representative }

  totals = entries.map(from => entries.sum(to => edits(from, to)))
  center = totals.find_min_by(total => total) else panic("a half is never empty")
  Half { representative: entries[center].name, entries }
}

fn edits(from: Entry, to: Entry) -> Size { distance.between(from.name.letters, to.name.letters) }
