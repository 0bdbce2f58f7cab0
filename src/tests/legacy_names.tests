// Names that an earlier build filed with invisible letters or too many, and which name is meant.
import unicode
import server/scenarios { CommandResult, run_command }
import ./helpers { as_saved, legacy_pages, listing, printing, read_pages, refusal, with_pages }

const legacy_listing: List<Text> = [
  "a".repeat(101),
  "Deo\u{ad}garh",
  "Kotla",
  "Kot\u{200c}la",
  "Puri",
  "Rampur",
  "Rampur\u{200b}",
  "लक्ष्\u{200d}मीपुर",
  "\u{200b}",
  "\u{feff}",
  "\u{feff}Puri",
]

fn with_legacy_register(scene: fn()) { with_pages(legacy_pages, scene) }

fn legacy_refusal(spelling: Str) -> CommandResult {
  refusal(2, "{spelling} is a legacy name, so remove it and add the new one")
}

test "legacy names keep their spellings and their letters" with scenarios {
  with_legacy_register(() => {
    expect run_command("check r").stdout.starts_with("sound: 11 names")
    expect listing() == legacy_listing
    expect run_command("find r Rampur").stdout.starts_with("0\tRampur\n1\tRampur\u{200b}\n")
  })
}

test "a legacy spelling isn't put on file a second time" with scenarios {
  with_legacy_register(() => {
    expect run_command("add r लक्ष्\u{200d}मीपुर Agra Kot\u{200c}la") == printing([
      "already on file: लक्ष्\u{200d}मीपुर",
      "added: Agra",
      "already on file: Kot\u{200c}la",
    ])
  })
}

test "a legacy name is never linked, but its look-alike can be" with scenarios {
  with_legacy_register(() => {
    expect run_command("villages r") == CommandResult {}
    for given in ["Kot\u{200c}la Puri", "Puri Agra Kot\u{200c}la\u{200b}"] {
      expect run_command("link r {given}")
        == refusal(2, "Kot\u{200c}la is a legacy name, which can't be linked")
    }

    expect run_command("link r Rampur\u{200b} KOT\u{200c}LA")
      == printing(["linked: Kotla -> Rampur"])

    expect run_command("villages r Kot\u{200c}la") == printing(["Kot\u{200c}la"])
    expect run_command("unlink r Kot\u{200c}la")
      == printing(["not a variant: Kot\u{200c}la"], exit_code: 1)

    expect run_command("remove r Rampur\u{200b} Kot\u{200c}la").exit_code == 0
    expect run_command("villages r") == printing(["Rampur\tKotla"])
  })
}

test "removing a name as it's listed takes off that one, and no look-alike" with scenarios {
  spelling = legacy_listing[each(0..legacy_listing.size)]
  with_legacy_register(() => {
    expect run_command("remove r '{spelling}'") == printing(["removed: {spelling}"])
    expect listing() == legacy_listing.filter(other => other != spelling)
    expect run_command("check r").stdout.starts_with("sound: 10 names")
  })
}

test "a legacy name that's in a batch twice doesn't take its look-alike with it" with scenarios {
  with_legacy_register(() => {
    expect run_command("remove r Kot\u{200c}la Kot\u{200c}la")
      == printing(["removed: Kot\u{200c}la", "not on file: Kot\u{200c}la"], exit_code: 1)
  })
}

test "a blank name that isn't on file is skipped in a list, and remove doesn't refuse it"
    with scenarios {
  with_legacy_register(() => {
    expect run_command("remove r --from -", input: "\u{2060}\n\u{200b}\n \n")
      == printing(["removed: \u{200b}"])

    expect run_command("remove r \u{200b} Puri")
      == printing(["not on file: ", "removed: Puri"], exit_code: 1)

    expect run_command("remove r Rampur ' '") == refusal(2, "name 2 is blank")
  })
}

test "any spelling but a legacy name's own is read by its visible letters" with scenarios {
  with_legacy_register(() => {
    expect run_command("remove r Ram\u{200b}pur KOT\u{200c}LA Deogarh")
      == printing(["removed: Rampur", "removed: Kotla", "not on file: Deogarh"], exit_code: 1)

    // The first would be kept with a legacy name's spelling, and the second wouldn't.
    expect run_command("add r Kot\u{200c}la\u{200b} Deo\u{ad}garh")
      == printing(["already on file: Kot\u{200c}la", "added: Deogarh"])
  })
}

test "a listed name's own byte-order mark doesn't get its look-alike removed" with scenarios {
  with_legacy_register(() => {
    expect run_command("remove r --from -", input: "\u{feff}Puri\n\u{feff}\n")
      == printing(["removed: \u{feff}Puri", "removed: \u{feff}"])
  })
}

test "any line of a listing removes just its own name, however the list was saved" with scenarios {
  spelling = legacy_listing[each(0..legacy_listing.size)]
  saved = as_saved([spelling])
  input = each("", "\n") + saved

  // With a file's mark in front, Puri is exactly another line of the listing.
  meant = if saved.trim() == "\u{feff}Puri" { "\u{feff}Puri" } else { spelling }
  with_legacy_register(() => {
    expect run_command("remove r --from -", input: input) == printing(["removed: {meant}"])
    expect listing() == legacy_listing.filter(other => other != meant)
  })
}

test "a legacy name is never renamed or copied, but its look-alike can be renamed" with scenarios {
  legacy = "Kot\u{200c}la"
  with_legacy_register(() => {
    for corrected in ["Agra", "Kotla", "KOT\u{200c}LA"] {
      expect run_command("rename r {legacy} {corrected}") == legacy_refusal(legacy)
    }

    // `add` would report the legacy name for this, though `remove` would take the clean Kotla.
    expect run_command("rename r {legacy}\u{200b} Agra") == legacy_refusal(legacy)
    for typed in ["Puri", "Kotla"] {
      expect run_command("rename r {typed} {legacy}")
        == refusal(2, "{legacy} is already on file as another name")
    }

    expect run_command("rename r {"a".repeat(101)} Agra")
      == refusal(2, "the old name has more than 100 letters")

    expect read_pages() == legacy_pages
    expect run_command("rename r {legacy} {legacy}") == printing(["unchanged: {legacy}"])
    expect run_command("rename r De\u{ad}ogarh Agra")
      == printing(["not on file: Deogarh"], exit_code: 1)

    expect run_command("rename r Ram\u{200b}pur RAMPUR") == printing(["renamed: Rampur -> RAMPUR"])
    expect listing()
      == legacy_listing.map(name => if name == "Rampur" { "RAMPUR" } else { copy name })
    expect run_command("check r").stdout.starts_with("sound: 11 names")
  })
}

test "a legacy name that's pasted as the old name is refused" with scenarios {
  with_legacy_register(() => {
    expect run_command("link r Rampur Rampore").exit_code == 0
    expect run_command("rename r Rampur\u{200b} 'Rampur Kalan'") == legacy_refusal("Rampur\u{200b}")
    expect run_command("rename r Deo\u{ad}garh Deogarh") == legacy_refusal("Deo\u{ad}garh")
    expect run_command("rename r \u{feff}Puri Puri") == legacy_refusal("\u{feff}Puri")
    expect run_command("villages r") == printing(["Rampur\tRampore"])
  })
}

test "rename refuses whatever remove takes for a legacy name, and otherwise means the same name"
    with scenarios {
  listed = legacy_listing[each(0..legacy_listing.size)]
  typed = each(copy listed, " {listed}\t\r", listed.upper_ascii())
  with_legacy_register(() => {
    scenarios.write_file("twin/pages", legacy_pages)
    removal = run_command("remove twin '{typed}'")
    meant = removal.stdout.trim_end().strip_prefix("removed: ") else {
      expect run_command("rename r '{typed}' Agra") == removal
      return
    }

    if meant is "Kotla" | "Puri" | "Rampur" {
      expect run_command("rename r '{typed}' Agra") == printing(["renamed: {meant} -> Agra"])
      return
    }

    refused = if meant.chars.all(unicode.is_default_ignorable) {
      refusal(2, "the old name is blank")
    } else if meant.char_count() > 100 {
      refusal(2, "the old name has more than 100 letters")
    } else {
      legacy_refusal(meant)
    }

    for corrected in ["Agra", "Deogarh", "Kotla", "Puri", "Rampur", "RAMPUR"] {
      expect run_command("rename r '{typed}' {corrected}") == refused
    }

    expect read_pages() == legacy_pages
  })
}

test "legacy names are cleaned out by removing them and adding them again" with scenarios {
  suspects = legacy_listing.filter(name => name.chars.any(unicode.is_default_ignorable)).join("\n")
  with_legacy_register(() => {
    expect run_command("remove r {"a".repeat(101)} --from -", input: suspects).exit_code == 0
    expect run_command("add r --from -", input: suspects).exit_code == 0
    expect listing() == ["Deogarh", "Kotla", "Puri", "Rampur", "लक्ष्\u{200d}मीपुर"]
    expect run_command("find r लक्ष्मीपुर").stdout.starts_with("0\t")
  })
}

test "cleaning out keeps the links of good names that have a joiner" with scenarios {
  sheet: List<Text> = ["Ag\u{200d}ra\tKotla", "Rampur\tPuri\tRam\u{200c}poor"]
  with_legacy_register(() => {
    expect run_command("add r Ag\u{200d}ra").exit_code == 0
    expect run_command("link r --from -", input: sheet.join("\n")).exit_code == 0
    linked = run_command("villages r").stdout.replace("\t", "\n")
    suspects = listing()
      .filter(name => name.chars.any(unicode.is_default_ignorable) and not linked.lines().has(name))
      .join("\n")

    expect run_command("remove r --from -", input: suspects).exit_code == 0
    expect run_command("add r --from -", input: suspects).exit_code == 0
    expect run_command("villages r") == printing(sheet)
  })
}
