import random
import system { FakeDisk }
import ./adding { add }
import ./audit
import ./removal
import ./samples { SmallCapacity, crowded, parse_all }

with Fs, Disk, FileInfo, FileControl = FakeDisk.new()

fn spellings(register: Pager) -> List<Text> { all_names(register).map(name => name.spelling) }

fn sorted_spellings(found: [Name]) -> List<Text> { found.map(name => name.spelling).sorted() }

// Each of the root's representatives, with its radius.
fn top(register: Pager) -> List<(Text, Size)> {
  root = register.read(register.summary.root)
  root.value.entries.map(entry => (entry.name.spelling, entry.radius())).sorted()
}

test "a full page splits around two of its names" {
  var register = pager.create("r", 5)
  _ = add(edit register, parse_all("Raampur Devgarh Rampura Deogarh Rampur"))
  expect audit.check(register).pages == 1
  _ = add(edit register, parse_all("Deogadh"))
  expect top(register) == [("Deogarh", 1), ("Rampur", 1)]
  _ = add(edit register, parse_all("Rampoor"))
  expect top(register) == [("Deogarh", 1), ("Rampur", 2)]
}

test "a name is only added once, and keeps its first spelling" {
  var register = pager.create("r", 3)
  expect add(edit register, parse_all("Rampur RAMPUR")) == [none, "Rampur"]
  expect add(edit register, parse_all("agra rampur")) == [none, "Rampur"]
  expect spellings(register) == ["agra", "Rampur"]
}

test "removing a representative leaves the names beneath it" {
  var register = pager.create("r", 5)
  _ = add(edit register, parse_all("Raampur Devgarh Rampura Deogarh Rampur Deogadh Rampoor"))
  expect remove(edit register, parse_all("RAMPUR Rampur Agra")) == parse_all("Rampur")
  expect top(register) == [("Deogarh", 1), ("Rampur", 2)]
  expect spellings(register) == ["Deogadh", "Deogarh", "Devgarh", "Raampur", "Rampoor", "Rampura"]

  // The radius follows the farthest name, and the representative's own name can come back.
  _ = remove(edit register, parse_all("Rampoor"))
  expect top(register) == [("Deogarh", 1), ("Rampur", 1)]
  expect add(edit register, parse_all("Rampur")) == [none]
}

test "a tall tree shrinks to one page, whether its names go together or one at a time" {
  var rng = random.new(1), register = pager.create("r", 3)
  _ = add(edit register, crowded(edit rng, 100))
  expect audit.check(register).levels >= 4
  var everything = all_names(register)
  rng.shuffle(edit everything)
  for batch in everything.chunks(each(1, 20, 100)) {
    expect sorted_spellings(remove(edit register, batch)) == sorted_spellings(batch)
    _ = audit.check(register)
  }

  expect audit.check(register) == audit.Census { names: 0, pages: 1, levels: 1 }
}

test "the tree agrees with a plain list" (seed: u32, capacity: SmallCapacity) {
  var rng = random.new(seed), register = pager.create("r", capacity), model = List<Text>()
  for _ in 0..20 {
    // A large batch is looked up in another way than a small one.
    batch = crowded(edit rng, [1, 2, 5, 30][rng.below(4)])
    is_adding = rng.below(5) < 3
    were_on_file = if is_adding {
      add(edit register, batch).map(earlier => earlier is not none)
    } else {
      removal.remove(edit register, batch).map(fate => fate is :removed(_))
    }

    for at, name in batch {
      expect were_on_file[at] == model.has(name.spelling)
      model.retain(spelling => spelling != name.spelling)
      if is_adding { model.push(name.spelling) }
    }

    if rng.below(4) == 0 {
      _ = register.commit()
      register = pager.open_to_change("r")
    }

    expect spellings(register) == model.sorted()
    expect audit.check(register).names == model.size
  }
}
