// How names are read from arguments and lists, and which are refused.
import server/scenarios { CommandResult, run_command }
import ./helpers {
  as_saved, printing, read_pages, refusal, with_machine, with_register, with_villages,
}

test "a name that's pasted with invisible characters is the same name" with scenarios {
  pasted = "Rampur\nRampur\u{200b}\n\u{200e}Ram\u{ad}pur\n\u{200b}\n"
    + "Rampur \u{200b} Kalan\nDeo\u{feff}garh\n"

  joined = "लक्ष्\u{200d}मीपुर"
  with_machine(files: [("pasted.txt", pasted)], () => {
    expect run_command("init r") == CommandResult {}
    expect run_command("add r --from pasted.txt") == printing([
      "added: Rampur",
      "already on file: Rampur",
      "already on file: Rampur",
      "added: Rampur Kalan",
      "added: Deogarh",
    ])

    expect run_command("add r {joined} लक्ष्मीपुर Ra\u{200b}\u{304}mpur Ram\u{200c}pur") == printing([
      "added: {joined}",
      "already on file: {joined}",
      "added: Rāmpur",
      "already on file: Rampur",
    ])

    expect run_command("find r \u{200f}Ram\u{200d}pur\u{2060}") == printing([
      "0\tRampur",
      "1\tRāmpur",
      "6\tDeogarh",
      "6\tRampur Kalan",
      "10\t{joined}",
      "5 comparisons, 1 page read, 5 names on file",
    ])

    expect run_command("add r Agra '\u{200b} \u{200d}'") == refusal(2, "name 2 is blank")
    expect run_command("find r \u{200d}") == refusal(2, "the name is blank")
    expect run_command("remove r Ram\u{200b}pur लक्ष्मीपुर Ag\u{ad}ra")
      == printing(["removed: Rampur", "removed: {joined}", "not on file: Agra"], exit_code: 1)
  })
}

test "a name of more than 100 letters refuses its batch" with scenarios {
  (first, second) = ("a".repeat(50), "b".repeat(49))
  (longest, overlong) = ("{first} {second}", "{first} {second}b")
  with_register(() => {
    before = read_pages()
    expect run_command("add r --from -", input: "Agra\n{overlong}\n")
      == refusal(2, "line 2 has more than 100 letters")

    expect run_command("add r Agra '{overlong}'") == refusal(2, "name 2 has more than 100 letters")
    expect run_command("find r '{overlong}'") == refusal(2, "the name has more than 100 letters")
    expect read_pages() == before

    expect run_command("add r '{first}  \u{200b}{second}'") == printing(["added: {longest}"])
    expect run_command("remove r Rampur '{overlong}'")
      == printing(["removed: Rampur", "not on file: {overlong}"], exit_code: 1)
  })
}

test "the wrong file is refused before the register is even looked for" with scenarios {
  with_machine(() => {
    expect run_command("add nowhere --from -", input: "{"a".repeat(3000)}\n".repeat(66))
      == refusal(2, "line 1 has more than 100 letters")
  })
}

test "a list of names isn't put on file as one name" with scenarios {
  with_register(() => {
    expect run_command("add r --from -", input: "Agra\rPuri\rKotla\r")
      == refusal(2, "line 1 has a line break in it")

    expect run_command("add r 'Agra\nPuri'") == refusal(2, "name 1 has a line break in it")
    expect run_command("add r 'Agra\r'") == printing(["added: Agra"])
  })
}

test "a spreadsheet's row isn't taken for one name, but a column of names is read" with scenarios {
  sheet = "Deogarh\r\nRampur\tRampore\tरामपुर\r\n"
  column = "\tAgra\t\t\r\n\t\t\r\nRampur\t\u{200b}\r\n\u{200b}\tRampur  Kalan\r\n\"Kota\"\r\n"
  with_machine(files: [("sheet.txt", sheet), ("column.txt", column)], () => {
    expect run_command("init t") == CommandResult {}
    expect run_command("add t --from sheet.txt") == refusal(2, "line 2 has a tab in it")
    expect run_command("add t --from column.txt")
      == printing(["added: Agra", "added: Rampur", "added: Rampur Kalan", "added: \"Kota\""])

    expect run_command("link t Rampur 'Rampore\tRampoor'") == refusal(2, "name 2 has a tab in it")
    expect run_command("rename t Agra 'Rampore \t\u{200b} Rampur'")
      == refusal(2, "the new name has a tab in it")

    expect run_command("remove t Agra 'Rampur\tKalan'") == refusal(2, "name 2 has a tab in it")
    expect run_command("rename t Rampur\u{200b} 'Raampur\t'")
      == printing(["renamed: Rampur -> Raampur"])

    expect run_command("list t") == printing(["\"Kota\"", "Agra", "Raampur", "Rampur Kalan"])
  })
}

test "wherever a command takes a name, a tab inside it refuses the command" with scenarios {
  row = each("Rampur\tKalan", "\u{feff}\tRampur\u{200d} \t\t Kalan\t\r")
  uses: List<(Text, Text)> = [
    ("add r Agra '{row}'", "name 2"),
    ("add r --from -", "line 2"),
    ("remove r Raampur '{row}'", "name 2"),
    ("remove r --from villages --from -", "list 2, line 2"),
    ("rename r '{row}' Agra", "the old name"),
    ("rename r Deogadh '{row}'", "the new name"),
    ("link r '{row}' Agra", "name 1"),
    ("link r Rampur Agra '{row}'", "name 3"),
    ("unlink r Raampur '{row}'", "name 2"),
    ("unlink r --from -", "line 2"),
    ("find r '{row}'", "the name"),
    ("villages r '{row}'", "the name"),
  ]

  with_villages(() => {
    expect run_command("link r Rampur 'Rampur Kalan'").exit_code == 0
    before = read_pages()
    for (arguments, place) in uses {
      expect run_command(arguments, input: "Raampur\n{row}\n")
        == refusal(2, "{place} has a tab in it")
    }

    expect read_pages() == before
  })
}

test "lists that were joined together don't put a byte-order mark on file" with scenarios {
  with_register(() => {
    expect run_command("add r --from -", input: "\u{feff}Agra\r\n\u{feff}Rampur\r\n")
      == printing(["added: Agra", "already on file: Rampur"])
  })
}

test "lists that were joined together have the names that each has alone" with scenarios {
  lists: List<List<Text>> = [["Agra"], [], ["Puri", "Kotla"]]
  joined = lists.map(names => as_saved(names)).join("")
  with_register(() => {
    expect run_command("add r --from -", input: joined)
      == printing(["added: Agra", "added: Puri", "added: Kotla"])
  })
}

test "a second list doesn't silently take the place of the first" with scenarios {
  with_register(() => {
    expect run_command("remove r --from villages --from -", input: "Rampur\n\u{1b}\n")
      == refusal(2, "list 2, line 2 has a control character")

    expect run_command("remove r --from villages --from -", input: "Agra\n").stdout
      .ends_with("removed: Deogadh\nnot on file: Agra\n")

    expect run_command("list r") == CommandResult {}
  })
}

test "however a batch is given, each of its names is answered or it's refused" with scenarios {
  sources: List<(Text, Int)> = [("Agra", 1), ("--from villages", 6), ("--from -", 2)]
  (command, first, second) =
    (each("add", "remove", "unlink"), sources[each(0..3)], sources[each(0..3)])
  with_register(() => {
    outcome = run_command("{command} r {first.0} {second.0}", input: "Puri\nKotla\n")
    expect outcome.exit_code == 2 or outcome.stdout.lines().size == first.1 + second.1
  })
}
