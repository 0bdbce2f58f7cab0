// Linking, unlinking and showing villages.
import server/scenarios { CommandResult, run_command }
import ./helpers {
  as_saved, printing, read_pages, refusal, with_machine, with_register, with_villages,
}

test "villages shows them all, or the one that a name is in" with scenarios {
  with_villages(() => {
    rampur = "Rampur\tRaampur\tRampura"
    expect run_command("villages r") == printing(["Deogarh\tDevgarh", rampur])
    expect run_command("villages r RAMPUR") == printing([rampur])
    expect run_command("villages r rampura") == printing([rampur])
    expect run_command("villages r deogadh") == printing(["Deogadh"])
    expect run_command("villages r Ag\u{ad}ra") == printing(["not on file: Agra"], exit_code: 1)
    expect run_command("villages r ''") == refusal(2, "the name is blank")
  })
}

test "a variant stands for its official name, and a new name is added first" with scenarios {
  with_villages(() => {
    expect run_command("link r Raampur Rampoor rampur raampur RAMPOOR") == printing([
      "added: Rampoor",
      "linked: Rampoor -> Rampur",
      "unchanged: Rampur",
      "unchanged: Raampur",
      "unchanged: Rampoor",
    ])
  })
}

test "another village's official name brings its variants along" with scenarios {
  with_villages(() => {
    expect run_command("link r Deogarh Rampur Rampura") == printing([
      "linked: Rampur -> Deogarh",
      "linked: Raampur -> Deogarh",
      "linked: Rampura -> Deogarh",
      "unchanged: Rampura",
    ])

    expect run_command("villages r") == printing(["Deogarh\tDevgarh\tRaampur\tRampur\tRampura"])
  })
}

test "a link that's refused changes nothing" with scenarios {
  with_villages(() => {
    before = read_pages()
    expect run_command("link r Deogarh Agra rampura Rampur")
      == refusal(2, "Rampura is a variant of Rampur")

    expect run_command("link r Agra Agra") == refusal(2, "Agra isn't on file")
    expect run_command("link r '' Agra") == refusal(2, "name 1 is blank")
    expect run_command("link r Rampur Agra {"a".repeat(101)}")
      == refusal(2, "name 3 has more than 100 letters")

    for given in ["", "Rampur", "Rampur --from villages", "--from - --from -"] {
      expect run_command("link r {given}").exit_code == 2
    }

    expect read_pages() == before
  })
}

test "a sheet's blank lines and fields are skipped, however it was saved" with scenarios {
  sheet = as_saved(["Rampur\t\u{200b}\tAgra\t", "\t \t", "Deogadh", "agra\tRampur  Kalan"])
  with_register(() => {
    expect run_command("link r --from -", input: sheet) == printing([
      "added: Agra",
      "linked: Agra -> Rampur",
      "added: Rampur Kalan",
      "linked: Rampur Kalan -> Rampur",
    ])
  })
}

test "one bad row refuses the whole sheet, and the message says which" with scenarios {
  rows: List<(Text, Text)> = [
    ("Deogarh\tagra", "line 3: Agra is a variant of Rampur"),
    ("Puri\nRampur\tPuri", "line 3: Puri isn't on file"),
    ("\u{feff} \tRampur\tPuri", "line 3 has names, but its official name is blank"),
    ("Rampur\t{"a".repeat(101)}", "line 3 has more than 100 letters"),
    ("Rampur\tPuri\t\rDeogarh\tKotla\t\r", "line 3 has a line break in it"),
  ]

  with_villages(() => {
    before = read_pages()
    for (row, message) in rows {
      expect run_command("link r --from -", input: "Rampur\tAgra\n\n{row}") == refusal(2, message)
    }

    expect run_command("link r --from villages --from -", input: "Puri")
      == refusal(2, "list 2, line 1: Puri isn't on file")

    expect read_pages() == before
  })
}

test "an official name that loses its last variant has no links" with scenarios {
  with_villages(() => {
    expect run_command("unlink r Devgarh ''") == refusal(2, "name 2 is blank")
    expect run_command("unlink r --from -", input: "DEVGARH\n") == printing(["unlinked: Devgarh"])
    expect run_command("villages r") == printing(["Rampur\tRaampur\tRampura"])
    expect run_command("villages r Devgarh") == printing(["Devgarh"])
    expect run_command("remove r Deogarh") == printing(["removed: Deogarh"])
  })
}

test "a variant is made official by unlinking it, and linking the old name to it" with scenarios {
  with_villages(() => {
    expect run_command("unlink r Raampur") == printing(["unlinked: Raampur"])
    expect run_command("link r Raampur Rampur").exit_code == 0
    expect run_command("villages r Rampur") == printing(["Raampur\tRampur\tRampura"])
  })
}

test "a find shows the official name that belongs in the court's order" with scenarios {
  sheet = "Laxmipur\tLuxmipore\t\tLaxmipura\t\r\n\t\t\r\nRampur\r\n"
    + "lakshmipur\tलक्ष्मीपुर\tLAXMI\u{200b}PUR\r\n"
    + "Luxmipore\tLachhmipur\tLakshmipur\tLaxmipura\r\nRampur\tRampore\r\n"

  with_machine(files: [("sheet.txt", sheet)], () => {
    expect run_command("init v") == CommandResult {}
    expect run_command("add v Lakshmipur Laxmipur Rampur")
      == printing(["added: Lakshmipur", "added: Laxmipur", "added: Rampur"])

    expect run_command("link v --from sheet.txt") == printing([
      "added: Luxmipore",
      "linked: Luxmipore -> Laxmipur",
      "added: Laxmipura",
      "linked: Laxmipura -> Laxmipur",
      "added: लक्ष्मीपुर",
      "linked: लक्ष्मीपुर -> Lakshmipur",
      "linked: Laxmipur -> Lakshmipur",
      "linked: Laxmipura -> Lakshmipur",
      "linked: Luxmipore -> Lakshmipur",
      "added: Lachhmipur",
      "linked: Lachhmipur -> Lakshmipur",
      "unchanged: Lakshmipur",
      "unchanged: Laxmipura",
      "added: Rampore",
      "linked: Rampore -> Rampur",
    ])

    expect run_command("link v Rampur Raampur Laxmipura")
      == refusal(2, "Laxmipura is a variant of Lakshmipur")

    expect run_command("unlink v lachhmipur Rampur Raampur Lachhmipur") == printing(
      [
        "unlinked: Lachhmipur",
        "not a variant: Rampur",
        "not on file: Raampur",
        "not a variant: Lachhmipur",
      ],
      exit_code: 1,
    )

    expect run_command("find v Laxmipoor -n 10") == printing([
      "2\tLaxmipur\tLakshmipur",
      "3\tLaxmipura\tLakshmipur",
      "3\tLuxmipore\tLakshmipur",
      "5\tLachhmipur",
      "5\tLakshmipur",
      "5\tRampore\tRampur",
      "5\tRampur",
      "10\tलक्ष्मीपुर\tLakshmipur",
      "8 comparisons, 1 page read, 8 names on file",
    ])

    expect run_command("remove v Rampur Lakshmipur Laxmipura Rampore") == printing(
      ["removed: Rampur", "has variants: Lakshmipur", "removed: Laxmipura", "removed: Rampore"],
      exit_code: 1,
    )

    expect run_command("villages v") == printing(["Lakshmipur\tLaxmipur\tLuxmipore\tलक्ष्मीपुर"])
  })
}
