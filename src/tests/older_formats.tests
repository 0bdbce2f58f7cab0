// Registers and journals that earlier builds wrote.
import server/scenarios { run_command }
import ./changes { link_reads }
import ./helpers {
  has_journal, is_damage, legacy_pages, printing, read_pages, refusal, with_pages, write_pages,
}

// The build before ledgers made these, from `with_register`'s six names and then Rampoor.
const before_ledgers: [u8] = embed "../golden/before-ledgers.pages"
const before_ledgers_with_rampoor: [u8] = embed "../golden/before-ledgers-with-rampoor.pages"

// A build whose journals had no headers left this beside before_ledgers, as it added Agra.
const agra_journal: [u8] = embed "../golden/agra.journal"

// The last build before links made this, with just Agra.
const before_links: [u8] = embed "../golden/before-links.pages"

test "a register with no ledger is read, and gets one at its next change" with scenarios {
  with_pages(before_ledgers, () => {
    listed: List<Text> = ["Deogadh", "Deogarh", "Devgarh", "Raampur", "Rampur", "Rampura"]
    expect run_command("list r") == printing(listed)
    expect run_command("add r Sitapur") == printing(["added: Sitapur"])
    expect run_command("list r") == printing(listed + ["Sitapur"])

    // Its old header can't turn the ledger off.
    write_pages(before_ledgers[..1024] + read_pages()[1024..])
    expect run_command("list r")
      == refusal(3, "the register is damaged: the header doesn't match the ledger")
  })
}

test "a register with no ledger is audited before it's used" with scenarios {
  // This has the new count of names, over the old pages.
  mixed = before_ledgers_with_rampoor[..3072] + before_ledgers[3072..]
  with_pages(mixed, () => {
    for arguments in ["find r x", "list r", "tree r", "check r", "add r x", "remove r x"] {
      expect is_damage(run_command(arguments))
    }

    expect read_pages() == mixed
  })
}

test "an earlier build's journal is finished, but not over later pages" with scenarios {
  with_pages(before_ledgers, () => {
    scenarios.write_file("r/journal", agra_journal)
    expect run_command("add r Puri") == printing(["added: Puri"])
    expect run_command("check r").stdout.starts_with("sound: 8 names")

    scenarios.write_file("r/journal", agra_journal)
    expect run_command("list r")
      == refusal(3, "the register is damaged: the journal belongs to another copy of the pages")
  })
}

test "an earlier build's journal is finished even by a command that changes nothing"
    with scenarios {
  with_pages(before_ledgers, () => {
    scenarios.write_file("r/journal", agra_journal)
    expect run_command("add r Agra") == printing(["already on file: Agra"])
    expect not has_journal()
    expect run_command("check r").stdout.starts_with("sound: 7 names")
  })
}

test "a register from before links isn't upgraded by changing nothing" with scenarios {
  with_pages(before_links, () => {
    expect run_command("remove r Nowhere") == printing(["not on file: Nowhere"], exit_code: 1)
    expect run_command("add r Agra") == printing(["already on file: Agra"])
    expect run_command("rename r Agra Agra") == printing(["unchanged: Agra"])
    expect read_pages() == before_links
  })
}

test "an older register is upgraded if a name or a link changes, and otherwise isn't touched"
    with scenarios {
  older = each(before_ledgers, legacy_pages, before_links)
  (first, second) = (each("Agra", "Rampur", "Nowhere"), each("Agra", "AGRA", "Rampur", "RAMPUR"))
  command = each("add", "remove", "rename", "link", "unlink")
  with_pages(older, () => {
    before = link_reads.map(question => run_command(question))
    _ = run_command("{command} r {first} {second}")
    expect not has_journal()
    if link_reads.map(question => run_command(question)) == before {
      expect read_pages() == older
    } else {
      // This is the summary, whose layout changes even if a rename leaves its values alone.
      expect read_pages()[2048..3072] != older[2048..3072]
      expect run_command("check r").exit_code == 0
    }
  })
}
