// Correcting a spelling.
import server/scenarios { CommandResult, run_command }
import ./helpers { listing, printing, read_pages, refusal, with_machine, with_villages }

test "a typist corrects an unlinked name, an official name and a variant" with scenarios {
  with_machine(() => {
    expect run_command("init w") == CommandResult {}
    expect run_command("add w rampur Deogrh Raipur")
      == printing(["added: rampur", "added: Deogrh", "added: Raipur"])

    expect run_command("link w rampur Rampore रामपुर") == printing([
      "added: Rampore",
      "linked: Rampore -> rampur",
      "added: रामपुर",
      "linked: रामपुर -> rampur",
    ])

    expect run_command("rename w DEOGRH ' Deo\u{200b}garh '")
      == printing(["renamed: Deogrh -> Deogarh"])

    expect run_command("rename w Rampur Rampur") == printing(["renamed: rampur -> Rampur"])
    expect run_command("rename w rampore Raampur") == printing(["renamed: Rampore -> Raampur"])
    expect run_command("rename w Deogrh Devgarh") == printing(["not on file: Deogrh"], exit_code: 1)
    expect run_command("find w Rampore -n 10") == printing([
      "2\tRampur",
      "3\tRaampur\tRampur",
      "3\tRaipur",
      "6\tDeogarh",
      "7\tरामपुर\tRampur",
      "5 comparisons, 1 page read, 5 names on file",
    ])
  })
}

test "a name keeps its place in its village, however little or much it changes" with scenarios {
  official = each("RAMPUR", "Ram\u{200d}pur", "रामपुर")
  variant = each("raampur", "Raam\u{200c}pur", "Agra")
  with_villages(() => {
    expect run_command("rename r Rampur {official}") == printing(["renamed: Rampur -> {official}"])
    expect run_command("rename r Raampur {variant}") == printing(["renamed: Raampur -> {variant}"])
    expect run_command("villages r")
      == printing(["Deogarh\tDevgarh", "{official}\t{variant}\tRampura"])

    expect listing().filter(name => name != official and name != variant)
      == ["Deogadh", "Deogarh", "Devgarh", "Rampura"]

    expect run_command("check r").stdout.starts_with("sound: 6 names")
  })
}

test "a rename that's refused, or has nothing to do, changes nothing" with scenarios {
  with_villages(() => {
    before = read_pages()
    expect run_command("rename r RAMPUR ' Ram\u{ad}pur'") == printing(["unchanged: Rampur"])
    for corrected in ["Puri", "Agra", "Rampur"] {
      expect run_command("rename r Ag\u{ad}ra {corrected}")
        == printing(["not on file: Agra"], exit_code: 1)
    }

    // Its own variant, another village's two names, and one that has no links.
    for other in ["Raampur", "Deogarh", "Devgarh", "Deogadh"] {
      expect run_command("rename r Rampur {other.upper_ascii()}\u{200d}")
        == refusal(2, "{other} is already on file as another name")

      expect run_command("rename r {other} Rampur")
        == refusal(2, "Rampur is already on file as another name")
    }

    expect run_command("rename r \u{200d} Agra") == refusal(2, "the old name is blank")
    expect run_command("rename r Agra ''") == refusal(2, "the new name is blank")
    expect run_command("rename r Rampur {"a".repeat(101)}")
      == refusal(2, "the new name has more than 100 letters")

    expect run_command("rename typo Rampur Agra") == refusal(2, "that folder has no register")
    for given in ["", "Rampur", "Rampur Agra Puri", "Rampur Agra --from villages"] {
      outcome = run_command("rename r {given}")
      expect outcome.exit_code == 2 and outcome.stdout == ""
    }

    expect read_pages() == before
  })
}
