// Generated commands, compared with the plain register.
import random
import server/scenarios { run_command }
import ../samples { crowded_word }
import ./helpers { listing, printing, with_machine }
import ./plain_register { PlainRegister }

// Most are on file, so that most rows have an official name that can be used.
fn some_names(edit rng: random.Rng, on_file: [Text], count: Size) -> List<Text> {
  List.filled_by(count, _ => {
    if rng.choice(on_file) is some(name) and rng.below(5) > 0 {
      name
    } else {
      crowded_word(edit rng)
    }
  })
}

fn expect_same_as(plain: PlainRegister, name: Str) {
  expect run_command("check r").exit_code == 0
  expect listing() == plain.names()
  expect run_command("villages r") == printing(plain.villages())
  expect run_command("villages r {name}").stdout == "{plain.village(name)}\n"
  found = run_command("find r {name}").stdout.lines()
  for line in found[..found.size - 1] {
    fields = line.split('\t').map(field => "{field}")
    expect fields.get(2) == plain.official_of(fields[1])
  }
}

test "the commands agree with a plain register" (seed: u32) with scenarios {
  set_time_limit(120s)
  with_machine(() => {
    var rng = random.new(seed), plain = PlainRegister()
    _ = run_command("init r --page-entries 3")
    for step in 0..20 {
      batch = some_names(edit rng, plain.names(), 1 + rng.below(7))
      match if step == 0 { 0 } else { rng.below(7) } {
        0 => {
          added = List.filled_by(15, _ => crowded_word(edit rng))
          expect run_command("add r {added.join(" ")}").exit_code == 0
          plain.add(added)
        }
        1 => expect run_command("remove r {batch.join(" ")}") == plain.remove(batch)
        2 => expect run_command("unlink r {batch.join(" ")}") == plain.unlink(batch)
        else => {
          rows = batch.chunks(3).map(row => copy row)
          sheet = rows.map(row => row.join("\t")).join("\n")
          expect run_command("link r --from -", input: sheet) == plain.link(rows)
        }
      }

      expect_same_as(plain, batch[0])
      corrected = crowded_word(edit rng)
      expect run_command("rename r {batch[0]} {corrected}") == plain.rename(batch[0], corrected)
      expect_same_as(plain, corrected)
    }
  })
}
