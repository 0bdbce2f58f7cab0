import random
import system { FakeDisk }
import ./adding
import ./audit
import ./samples { SmallCapacity, crowded, crowded_word, parse_all }
import ./tree

with Fs, Disk, FileInfo, FileControl = FakeDisk.new()

fn shown(answer: Answer) -> List<(Int, Text)> {
  answer.matches.map(found => (Int(found.edits), found.name.spelling))
}

// Compares the query with every name, by the whole table.
fn by_comparing_all(on_file: [Text], query: Str, count: Int) -> List<(Int, Text)> {
  var ranked = on_file.map(name => (plain_edits(query.char_list(), name.char_list()), copy name))
  ranked.sort()
  ranked.truncate(count)
  ranked
}

fn plain_edits(a: [Char], b: [Char]) -> Int {
  var cells = List.filled_by(a.size + 1, i => List.filled_by(b.size + 1, j => i + j))
  for i, x in a {
    for j, y in b {
      replacing = cells[i][j] + if x == y { 0 } else { 1 }
      cells[i + 1][j + 1] = min(replacing, 1 + min(cells[i][j + 1], cells[i + 1][j]))
    }
  }

  cells[a.size][b.size]
}

test "an empty register has no matches" {
  expect closest(pager.create("r", 3), "rampur".char_list(), 5)
    == Answer { matches: [], comparisons: 0, pages_read: 1 }
}

test "a far branch is skipped, unless its names are needed" {
  var register = pager.create("r", 5)
  _ = adding.add(edit register, parse_all("Raampur Devgarh Rampura Deogarh Rampur Deogadh"))
  near = closest(register, "rampoor".char_list(), 2)
  expect shown(near) == [(2, "Rampur"), (3, "Raampur")] and near.pages_read == 2
  expect near.comparisons == 4  // The two representatives, and the two other names under Rampur.

  all = closest(register, "rampoor".char_list(), Int.max_value())
  expect all.matches.size == 6 and all.comparisons == 6 and all.pages_read == 3
}

// Counts the names and representatives beneath a page, but not one that represents its own page.
fn strangers(register: Pager, address: Address, representative: [Char]) -> Int {
  var total = 0
  for entry in register.read(address).value.entries {
    letters = entry.name.letters
    if letters != representative { total += 1 }
    if entry.branch is some(branch) { total += strangers(register, branch.address, letters) }
  }

  total
}

test "a search that can skip nothing counts its work at every level" {
  var rng = random.new(1), register = pager.create("r", 3)
  _ = adding.add(edit register, crowded(edit rng, 200))
  census = audit.check(register)
  expect census.levels >= 5

  answer = closest(register, "abx".char_list(), Int.max_value())
  expect answer.comparisons == strangers(register, register.summary.root, [])
  expect answer.pages_read == census.pages
}

test "the matches are those from comparing every name" (seed: u32, capacity: SmallCapacity) {
  var rng = random.new(seed), register = pager.create("r", capacity), on_file = List<Text>()
  for _ in 0..8 {
    (coming, going) = (crowded(edit rng, rng.below(25)), crowded(edit rng, rng.below(20)))
    _ = adding.add(edit register, coming)
    _ = tree.remove(edit register, going)
    for name in coming { on_file.push_unique(name.spelling) }
    on_file.retain(spelling => going.all(name => name.spelling != spelling))

    for count in [1, 2, 7, 200] {
      query = crowded_word(edit rng) + ["", "x", "bbx"][rng.below(3)]
      expect shown(closest(register, query.char_list(), count))
        == by_comparing_all(on_file, query, count)
    }
  }
}
