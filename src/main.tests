// These tests run the real main on a simulated machine.
import random
import server/scenarios { CommandResult, run_command, start_command }
import ./plain_register { PlainRegister }
import ./samples { crowded_word }
import ./tests/helpers {
  as_saved, listing, printing, read_pages, refusal, with_machine, with_register, with_villages,
}

test "a typist adds, finds and removes names" with scenarios {
  with_register(() => {
    expect run_command("find r RAMPOOR -n 2")
      == printing(["2\tRampur", "3\tRaampur", "4 comparisons, 2 pages read, 6 names on file"])

    expect run_command("add r rampur 'Rampur  Kalan' --from -", input: "रामपुर\n")
      == printing(["already on file: Rampur", "added: Rampur Kalan", "added: रामपुर"])

    expect run_command("find r रामपूर -n 1").stdout.starts_with("1\tरामपुर\n")
    expect run_command("remove r rampur Agra")
      == printing(["removed: Rampur", "not on file: Agra"], exit_code: 1)

    expect run_command("find r Rampur -n 2").stdout.starts_with("1\tRaampur\n1\tRampura\n")
  })
}

test "a register is loaded from two lists, and a representative is removed by a third"
    with scenarios {
  with_machine(files: [("first.txt", "Kotli\nSeetapur\nKotla\n")], () => {
    expect run_command("init k --page-entries 5") == CommandResult {}
    second = "Sitapura\nKOTLI\nSitapur\nKotala\n"
    expect run_command("add k --from first.txt --from -", input: second) == printing([
      "added: Kotli",
      "added: Seetapur",
      "added: Kotla",
      "added: Sitapura",
      "already on file: Kotli",
      "added: Sitapur",
      "added: Kotala",
    ])

    expect run_command("init k") == refusal(2, "that folder already has a register")
    expect run_command("rename k Kotli KOTALA")
      == refusal(2, "Kotala is already on file as another name")

    expect run_command("remove k --from -", input: "kotla\r\n\r\nKotla\r\n")
      == printing(["removed: Kotla", "not on file: Kotla"], exit_code: 1)

    expect run_command("tree k") == printing([
      "[Kotla] radius 1",
      "  Kotala",
      "  Kotli",
      "[Sitapur] radius 2",
      "  Seetapur",
      "  Sitapur",
      "  Sitapura",
    ])

    expect run_command("villages k Kotla") == printing(["not on file: Kotla"], exit_code: 1)
    expect run_command("check k") == printing(["sound: 5 names in 3 pages, 2 levels"])
  })
}

test "a removed representative still heads its page, but isn't on file" with scenarios {
  with_register(() => {
    _ = run_command("remove r Rampur")
    expect run_command("list r")
      == printing(["Deogadh", "Deogarh", "Devgarh", "Raampur", "Rampura"])
    expect run_command("check r") == printing(["sound: 5 names in 3 pages, 2 levels"])
    expect run_command("tree r") == printing([
      "[Deogarh] radius 1",
      "  Deogadh",
      "  Deogarh",
      "  Devgarh",
      "[Rampur] radius 1",
      "  Raampur",
      "  Rampura",
    ])
  })
}

test "a bad request is refused, and changes nothing" with scenarios {
  with_register(() => {
    before = read_pages()
    expect run_command("init r") == refusal(2, "that folder already has a register")
    expect run_command("add typo Agra") == refusal(2, "that folder has no register")
    expect run_command("find r ' '") == refusal(2, "the name is blank")
    expect run_command("add r Agra ''") == refusal(2, "name 2 is blank")
    expect run_command("remove r --from -", input: concat(["Rampur\n\n", [u8(0xff)]]))
      == refusal(2, "line 3 isn't UTF-8")

    expect run_command("add r --from x") == refusal(2, "\"x\": no such file or folder")
    for arguments in ["add r", "find r Agra -n 0", "init s --page-entries 2"] {
      expect run_command(arguments).exit_code == 2
    }

    expect read_pages() == before
  })
}

test "a reader that goes away ends the tool with 141" with scenarios {
  with_register(() => {
    process = start_command("find r Rampur")
    process.close_output()
    expect process.wait_for_exit(1m) == 141
  })
}

test "a list of names isn't put on file as one name" with scenarios {
  with_register(() => {
    expect run_command("add r --from -", input: "Agra\rPuri\rKotla\r")
      == refusal(2, "line 1 has a line break in it")

    expect run_command("add r 'Agra\nPuri'") == refusal(2, "name 1 has a line break in it")
    expect run_command("add r 'Agra\r'") == printing(["added: Agra"])
  })
}

test "lists that were joined together don't put a byte-order mark on file" with scenarios {
  with_register(() => {
    expect run_command("add r --from -", input: "\u{feff}Agra\r\n\u{feff}Rampur\r\n")
      == printing(["added: Agra", "already on file: Rampur"])
  })
}

test "lists that were joined together have the names that each has alone" with scenarios {
  lists: List<List<Text>> = [["Agra"], [], ["Puri", "Kotla"]]
  joined = lists.map(names => as_saved(names)).join("")
  with_register(() => {
    expect run_command("add r --from -", input: joined)
      == printing(["added: Agra", "added: Puri", "added: Kotla"])
  })
}

test "a second list doesn't silently take the place of the first" with scenarios {
  with_register(() => {
    expect run_command("remove r --from villages --from -", input: "Rampur\n\u{1b}\n")
      == refusal(2, "list 2, line 2 has a control character")

    expect run_command("remove r --from villages --from -", input: "Agra\n").stdout
      .ends_with("removed: Deogadh\nnot on file: Agra\n")

    expect run_command("list r") == CommandResult {}
  })
}

test "however a batch is given, each of its names is answered or it's refused" with scenarios {
  sources: List<(Text, Int)> = [("Agra", 1), ("--from villages", 6), ("--from -", 2)]
  (command, first, second) =
    (each("add", "remove", "unlink"), sources[each(0..3)], sources[each(0..3)])
  with_register(() => {
    outcome = run_command("{command} r {first.0} {second.0}", input: "Puri\nKotla\n")
    expect outcome.exit_code == 2 or outcome.stdout.lines().size == first.1 + second.1
  })
}

test "a name that's pasted with invisible characters is the same name" with scenarios {
  pasted = "Rampur\nRampur\u{200b}\n\u{200e}Ram\u{ad}pur\n\u{200b}\n"
    + "Rampur \u{200b} Kalan\nDeo\u{feff}garh\n"

  joined = "लक्ष्\u{200d}मीपुर"
  with_machine(files: [("pasted.txt", pasted)], () => {
    expect run_command("init r") == CommandResult {}
    expect run_command("add r --from pasted.txt") == printing([
      "added: Rampur",
      "already on file: Rampur",
      "already on file: Rampur",
      "added: Rampur Kalan",
      "added: Deogarh",
    ])

    expect run_command("add r {joined} लक्ष्मीपुर Ra\u{200b}\u{304}mpur Ram\u{200c}pur") == printing([
      "added: {joined}",
      "already on file: {joined}",
      "added: Rāmpur",
      "already on file: Rampur",
    ])

    expect run_command("find r \u{200f}Ram\u{200d}pur\u{2060}") == printing([
      "0\tRampur",
      "1\tRāmpur",
      "6\tDeogarh",
      "6\tRampur Kalan",
      "10\t{joined}",
      "5 comparisons, 1 page read, 5 names on file",
    ])

    expect run_command("add r Agra '\u{200b} \u{200d}'") == refusal(2, "name 2 is blank")
    expect run_command("find r \u{200d}") == refusal(2, "the name is blank")
    expect run_command("remove r Ram\u{200b}pur लक्ष्मीपुर Ag\u{ad}ra")
      == printing(["removed: Rampur", "removed: {joined}", "not on file: Agra"], exit_code: 1)
  })
}

test "a name of more than 100 letters refuses its batch" with scenarios {
  (first, second) = ("a".repeat(50), "b".repeat(49))
  (longest, overlong) = ("{first} {second}", "{first} {second}b")
  with_register(() => {
    before = read_pages()
    expect run_command("add r --from -", input: "Agra\n{overlong}\n")
      == refusal(2, "line 2 has more than 100 letters")

    expect run_command("add r Agra '{overlong}'") == refusal(2, "name 2 has more than 100 letters")
    expect run_command("find r '{overlong}'") == refusal(2, "the name has more than 100 letters")
    expect read_pages() == before

    expect run_command("add r '{first}  \u{200b}{second}'") == printing(["added: {longest}"])
    expect run_command("remove r Rampur '{overlong}'")
      == printing(["removed: Rampur", "not on file: {overlong}"], exit_code: 1)
  })
}

test "the wrong file is refused before the register is even looked for" with scenarios {
  with_machine(() => {
    expect run_command("add nowhere --from -", input: "{"a".repeat(3000)}\n".repeat(66))
      == refusal(2, "line 1 has more than 100 letters")
  })
}

test "villages shows them all, or the one that a name is in" with scenarios {
  with_villages(() => {
    rampur = "Rampur\tRaampur\tRampura"
    expect run_command("villages r") == printing(["Deogarh\tDevgarh", rampur])
    expect run_command("villages r RAMPUR") == printing([rampur])
    expect run_command("villages r rampura") == printing([rampur])
    expect run_command("villages r deogadh") == printing(["Deogadh"])
    expect run_command("villages r Ag\u{ad}ra") == printing(["not on file: Agra"], exit_code: 1)
    expect run_command("villages r ''") == refusal(2, "the name is blank")
  })
}

test "a variant stands for its official name, and a new name is added first" with scenarios {
  with_villages(() => {
    expect run_command("link r Raampur Rampoor rampur raampur RAMPOOR") == printing([
      "added: Rampoor",
      "linked: Rampoor -> Rampur",
      "unchanged: Rampur",
      "unchanged: Raampur",
      "unchanged: Rampoor",
    ])
  })
}

test "another village's official name brings its variants along" with scenarios {
  with_villages(() => {
    expect run_command("link r Deogarh Rampur Rampura") == printing([
      "linked: Rampur -> Deogarh",
      "linked: Raampur -> Deogarh",
      "linked: Rampura -> Deogarh",
      "unchanged: Rampura",
    ])

    expect run_command("villages r") == printing(["Deogarh\tDevgarh\tRaampur\tRampur\tRampura"])
  })
}

test "a link that's refused changes nothing" with scenarios {
  with_villages(() => {
    before = read_pages()
    expect run_command("link r Deogarh Agra rampura Rampur")
      == refusal(2, "Rampura is a variant of Rampur")

    expect run_command("link r Agra Agra") == refusal(2, "Agra isn't on file")
    expect run_command("link r '' Agra") == refusal(2, "name 1 is blank")
    expect run_command("link r Rampur Agra {"a".repeat(101)}")
      == refusal(2, "name 3 has more than 100 letters")

    for given in ["", "Rampur", "Rampur --from villages", "--from - --from -"] {
      expect run_command("link r {given}").exit_code == 2
    }

    expect read_pages() == before
  })
}

test "a sheet's blank lines and fields are skipped, however it was saved" with scenarios {
  sheet = as_saved(["Rampur\t\u{200b}\tAgra\t", "\t \t", "Deogadh", "agra\tRampur  Kalan"])
  with_register(() => {
    expect run_command("link r --from -", input: sheet) == printing([
      "added: Agra",
      "linked: Agra -> Rampur",
      "added: Rampur Kalan",
      "linked: Rampur Kalan -> Rampur",
    ])
  })
}

test "one bad row refuses the whole sheet, and the message says which" with scenarios {
  rows: List<(Text, Text)> = [
    ("Deogarh\tagra", "line 3: Agra is a variant of Rampur"),
    ("Puri\nRampur\tPuri", "line 3: Puri isn't on file"),
    ("\u{feff} \tRampur\tPuri", "line 3 has names, but its official name is blank"),
    ("Rampur\t{"a".repeat(101)}", "line 3 has more than 100 letters"),
    ("Rampur\tPuri\t\rDeogarh\tKotla\t\r", "line 3 has a line break in it"),
  ]

  with_villages(() => {
    before = read_pages()
    for (row, message) in rows {
      expect run_command("link r --from -", input: "Rampur\tAgra\n\n{row}") == refusal(2, message)
    }

    expect run_command("link r --from villages --from -", input: "Puri")
      == refusal(2, "list 2, line 1: Puri isn't on file")

    expect read_pages() == before
  })
}

test "an official name that loses its last variant has no links" with scenarios {
  with_villages(() => {
    expect run_command("unlink r Devgarh ''") == refusal(2, "name 2 is blank")
    expect run_command("unlink r --from -", input: "DEVGARH\n") == printing(["unlinked: Devgarh"])
    expect run_command("villages r") == printing(["Rampur\tRaampur\tRampura"])
    expect run_command("villages r Devgarh") == printing(["Devgarh"])
    expect run_command("remove r Deogarh") == printing(["removed: Deogarh"])
  })
}

test "a variant is made official by unlinking it, and linking the old name to it" with scenarios {
  with_villages(() => {
    expect run_command("unlink r Raampur") == printing(["unlinked: Raampur"])
    expect run_command("link r Raampur Rampur").exit_code == 0
    expect run_command("villages r Rampur") == printing(["Raampur\tRampur\tRampura"])
  })
}

test "a find shows the official name that belongs in the court's order" with scenarios {
  sheet = "Laxmipur\tLuxmipore\t\tLaxmipura\t\r\n\t\t\r\nRampur\r\n"
    + "lakshmipur\tलक्ष्मीपुर\tLAXMI\u{200b}PUR\r\n"
    + "Luxmipore\tLachhmipur\tLakshmipur\tLaxmipura\r\nRampur\tRampore\r\n"

  with_machine(files: [("sheet.txt", sheet)], () => {
    expect run_command("init v") == CommandResult {}
    expect run_command("add v Lakshmipur Laxmipur Rampur")
      == printing(["added: Lakshmipur", "added: Laxmipur", "added: Rampur"])

    expect run_command("link v --from sheet.txt") == printing([
      "added: Luxmipore",
      "linked: Luxmipore -> Laxmipur",
      "added: Laxmipura",
      "linked: Laxmipura -> Laxmipur",
      "added: लक्ष्मीपुर",
      "linked: लक्ष्मीपुर -> Lakshmipur",
      "linked: Laxmipur -> Lakshmipur",
      "linked: Laxmipura -> Lakshmipur",
      "linked: Luxmipore -> Lakshmipur",
      "added: Lachhmipur",
      "linked: Lachhmipur -> Lakshmipur",
      "unchanged: Lakshmipur",
      "unchanged: Laxmipura",
      "added: Rampore",
      "linked: Rampore -> Rampur",
    ])

    expect run_command("link v Rampur Raampur Laxmipura")
      == refusal(2, "Laxmipura is a variant of Lakshmipur")

    expect run_command("unlink v lachhmipur Rampur Raampur Lachhmipur") == printing(
      [
        "unlinked: Lachhmipur",
        "not a variant: Rampur",
        "not on file: Raampur",
        "not a variant: Lachhmipur",
      ],
      exit_code: 1,
    )

    expect run_command("find v Laxmipoor -n 10") == printing([
      "2\tLaxmipur\tLakshmipur",
      "3\tLaxmipura\tLakshmipur",
      "3\tLuxmipore\tLakshmipur",
      "5\tLachhmipur",
      "5\tLakshmipur",
      "5\tRampore\tRampur",
      "5\tRampur",
      "10\tलक्ष्मीपुर\tLakshmipur",
      "8 comparisons, 1 page read, 8 names on file",
    ])

    expect run_command("remove v Rampur Lakshmipur Laxmipura Rampore") == printing(
      ["removed: Rampur", "has variants: Lakshmipur", "removed: Laxmipura", "removed: Rampore"],
      exit_code: 1,
    )

    expect run_command("villages v") == printing(["Lakshmipur\tLaxmipur\tLuxmipore\tलक्ष्मीपुर"])
  })
}

// Most are on file, so that most rows have an official name that can be used.
fn some_names(edit rng: random.Rng, on_file: [Text], count: Size) -> List<Text> {
  List.filled_by(count, _ => {
    if rng.choice(on_file) is some(name) and rng.below(5) > 0 {
      name
    } else {
      crowded_word(edit rng)
    }
  })
}

fn expect_same_as(plain: PlainRegister, name: Str) {
  expect run_command("check r").exit_code == 0
  expect listing() == plain.names()
  expect run_command("villages r") == printing(plain.villages())
  expect run_command("villages r {name}").stdout == "{plain.village(name)}\n"
  found = run_command("find r {name}").stdout.lines()
  for line in found[..found.size - 1] {
    fields = line.split('\t').map(field => "{field}")
    expect fields.get(2) == plain.official_of(fields[1])
  }
}

test "the commands agree with a plain register" (seed: u32) with scenarios {
  set_time_limit(120s)
  with_machine(() => {
    var rng = random.new(seed), plain = PlainRegister()
    _ = run_command("init r --page-entries 3")
    for step in 0..20 {
      batch = some_names(edit rng, plain.names(), 1 + rng.below(7))
      match if step == 0 { 0 } else { rng.below(7) } {
        0 => {
          added = List.filled_by(15, _ => crowded_word(edit rng))
          expect run_command("add r {added.join(" ")}").exit_code == 0
          plain.add(added)
        }
        1 => expect run_command("remove r {batch.join(" ")}") == plain.remove(batch)
        2 => expect run_command("unlink r {batch.join(" ")}") == plain.unlink(batch)
        else => {
          rows = batch.chunks(3).map(row => copy row)
          sheet = rows.map(row => row.join("\t")).join("\n")
          expect run_command("link r --from -", input: sheet) == plain.link(rows)
        }
      }

      expect_same_as(plain, batch[0])
      corrected = crowded_word(edit rng)
      expect run_command("rename r {batch[0]} {corrected}") == plain.rename(batch[0], corrected)
      expect_same_as(plain, corrected)
    }
  })
}

test "a typist corrects an unlinked name, an official name and a variant" with scenarios {
  with_machine(() => {
    expect run_command("init w") == CommandResult {}
    expect run_command("add w rampur Deogrh Raipur")
      == printing(["added: rampur", "added: Deogrh", "added: Raipur"])

    expect run_command("link w rampur Rampore रामपुर") == printing([
      "added: Rampore",
      "linked: Rampore -> rampur",
      "added: रामपुर",
      "linked: रामपुर -> rampur",
    ])

    expect run_command("rename w DEOGRH ' Deo\u{200b}garh '")
      == printing(["renamed: Deogrh -> Deogarh"])

    expect run_command("rename w Rampur Rampur") == printing(["renamed: rampur -> Rampur"])
    expect run_command("rename w rampore Raampur") == printing(["renamed: Rampore -> Raampur"])
    expect run_command("rename w Deogrh Devgarh") == printing(["not on file: Deogrh"], exit_code: 1)
    expect run_command("find w Rampore -n 10") == printing([
      "2\tRampur",
      "3\tRaampur\tRampur",
      "3\tRaipur",
      "6\tDeogarh",
      "7\tरामपुर\tRampur",
      "5 comparisons, 1 page read, 5 names on file",
    ])
  })
}

test "a name keeps its place in its village, however little or much it changes" with scenarios {
  official = each("RAMPUR", "Ram\u{200d}pur", "रामपुर")
  variant = each("raampur", "Raam\u{200c}pur", "Agra")
  with_villages(() => {
    expect run_command("rename r Rampur {official}") == printing(["renamed: Rampur -> {official}"])
    expect run_command("rename r Raampur {variant}") == printing(["renamed: Raampur -> {variant}"])
    expect run_command("villages r")
      == printing(["Deogarh\tDevgarh", "{official}\t{variant}\tRampura"])

    expect listing().filter(name => name != official and name != variant)
      == ["Deogadh", "Deogarh", "Devgarh", "Rampura"]

    expect run_command("check r").stdout.starts_with("sound: 6 names")
  })
}

test "a rename that's refused, or has nothing to do, changes nothing" with scenarios {
  with_villages(() => {
    before = read_pages()
    expect run_command("rename r RAMPUR ' Ram\u{ad}pur'") == printing(["unchanged: Rampur"])
    for corrected in ["Puri", "Agra", "Rampur"] {
      expect run_command("rename r Ag\u{ad}ra {corrected}")
        == printing(["not on file: Agra"], exit_code: 1)
    }

    // Its own variant, another village's two names, and one that has no links.
    for other in ["Raampur", "Deogarh", "Devgarh", "Deogadh"] {
      expect run_command("rename r Rampur {other.upper_ascii()}\u{200d}")
        == refusal(2, "{other} is already on file as another name")

      expect run_command("rename r {other} Rampur")
        == refusal(2, "Rampur is already on file as another name")
    }

    expect run_command("rename r \u{200d} Agra") == refusal(2, "the old name is blank")
    expect run_command("rename r Agra ''") == refusal(2, "the new name is blank")
    expect run_command("rename r Rampur {"a".repeat(101)}")
      == refusal(2, "the new name has more than 100 letters")

    expect run_command("rename typo Rampur Agra") == refusal(2, "that folder has no register")
    for given in ["", "Rampur", "Rampur Agra Puri", "Rampur Agra --from villages"] {
      outcome = run_command("rename r {given}")
      expect outcome.exit_code == 2 and outcome.stdout == ""
    }

    expect read_pages() == before
  })
}

test "a spreadsheet's row isn't taken for one name, but a column of names is read" with scenarios {
  sheet = "Deogarh\r\nRampur\tRampore\tरामपुर\r\n"
  column = "\tAgra\t\t\r\n\t\t\r\nRampur\t\u{200b}\r\n\u{200b}\tRampur  Kalan\r\n\"Kota\"\r\n"
  with_machine(files: [("sheet.txt", sheet), ("column.txt", column)], () => {
    expect run_command("init t") == CommandResult {}
    expect run_command("add t --from sheet.txt") == refusal(2, "line 2 has a tab in it")
    expect run_command("add t --from column.txt")
      == printing(["added: Agra", "added: Rampur", "added: Rampur Kalan", "added: \"Kota\""])

    expect run_command("link t Rampur 'Rampore\tRampoor'") == refusal(2, "name 2 has a tab in it")
    expect run_command("rename t Agra 'Rampore \t\u{200b} Rampur'")
      == refusal(2, "the new name has a tab in it")

    expect run_command("remove t Agra 'Rampur\tKalan'") == refusal(2, "name 2 has a tab in it")
    expect run_command("rename t Rampur\u{200b} 'Raampur\t'")
      == printing(["renamed: Rampur -> Raampur"])

    expect run_command("list t") == printing(["\"Kota\"", "Agra", "Raampur", "Rampur Kalan"])
  })
}

test "wherever a command takes a name, a tab inside it refuses the command" with scenarios {
  row = each("Rampur\tKalan", "\u{feff}\tRampur\u{200d} \t\t Kalan\t\r")
  uses: List<(Text, Text)> = [
    ("add r Agra '{row}'", "name 2"),
    ("add r --from -", "line 2"),
    ("remove r Raampur '{row}'", "name 2"),
    ("remove r --from villages --from -", "list 2, line 2"),
    ("rename r '{row}' Agra", "the old name"),
    ("rename r Deogadh '{row}'", "the new name"),
    ("link r '{row}' Agra", "name 1"),
    ("link r Rampur Agra '{row}'", "name 3"),
    ("unlink r Raampur '{row}'", "name 2"),
    ("unlink r --from -", "line 2"),
    ("find r '{row}'", "the name"),
    ("villages r '{row}'", "the name"),
  ]

  with_villages(() => {
    expect run_command("link r Rampur 'Rampur Kalan'").exit_code == 0
    before = read_pages()
    for (arguments, place) in uses {
      expect run_command(arguments, input: "Raampur\n{row}\n")
        == refusal(2, "{place} has a tab in it")
    }

    expect read_pages() == before
  })
}
