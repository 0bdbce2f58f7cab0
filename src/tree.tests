import random
import system { FakeDisk }
import ./audit
import ./samples { crowded, parse_all }

with Fs, Disk, FileInfo, FileControl = FakeDisk.new()

fn spellings(register: Pager) -> List<Text> { all_names(register).map(name => name.spelling) }

// Each of the root's representatives, with its radius.
fn top(register: Pager) -> List<(Text, Size)> {
  root = register.read(register.summary.root)
  root.value.entries.map(entry => (entry.name.spelling, entry.radius())).sorted()
}

test "a full page splits around two of its names" {
  var register = pager.create("r", 5)
  _ = add(edit register, parse_all("Raampur Devgarh Rampura Deogarh Rampur"))
  expect audit.check(register).pages == 1
  _ = add(edit register, parse_all("Deogadh"))
  expect top(register) == [("Deogarh", 1), ("Rampur", 1)]
  _ = add(edit register, parse_all("Rampoor"))
  expect top(register) == [("Deogarh", 1), ("Rampur", 2)]
}

test "a name is only added once, and keeps its first spelling" {
  var register = pager.create("r", 3)
  expect add(edit register, parse_all("Rampur RAMPUR")) == [none, "Rampur"]
  expect add(edit register, parse_all("agra rampur")) == [none, "Rampur"]
  expect spellings(register) == ["agra", "Rampur"]
}

type SmallCapacity = Int where 3 <= it <= 6

test "the tree agrees with a plain list" (seed: u32, capacity: SmallCapacity) {
  var rng = random.new(seed), register = pager.create("r", capacity), model = List<Text>()
  for _ in 0..14 {
    // A large batch is looked up in another way than a small one.
    batch = crowded(edit rng, [1, 2, 5, 30][rng.below(4)])
    for at, earlier in add(edit register, batch) {
      expect (earlier is not none) == model.has(batch[at].spelling)
      model.push_unique(batch[at].spelling)
    }

    if rng.below(4) == 0 {
      _ = register.commit()
      register = pager.open_to_change("r")
    }

    expect spellings(register) == model.sorted()
    expect audit.check(register).names == model.size
  }
}
