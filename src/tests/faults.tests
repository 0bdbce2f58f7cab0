// Kills, power cuts and disks that fail while a change is being saved.
import server/scenarios { CommandResult, check_all_or_nothing, run_command }
import ./changes { Change, tree_reads, with_full_register, with_register_for }
import ./helpers { has_journal, printing, with_machine }

test "a kill, a power cut or a failing disk leaves all of a change or none" with scenarios {
  change = each(Change.all)
  with_register_for(change, () => check_all_or_nothing(change.arguments, reads: change.reads()))
}

test "an interrupted init leaves an empty register or none" with scenarios {
  with_machine(() => check_all_or_nothing("init r", reads: tree_reads))
}

test "a change that only fits in the journal is reported as made, and is kept" with scenarios {
  with_full_register(() => {
    // This is room for the journal, but not for the three new pages as well.
    scenarios.main_host().edit_disk(disk => disk.free_bytes = 9 * 1024)
    stderr = "spellings: the change is saved in the journal, but not yet in the pages: "
      + "\"r/pages\": the disk is full\n"

    expect run_command("add r Rampoor") == CommandResult { ..printing(["added: Rampoor"]), stderr }
    expect run_command("find r Rampoor -n 1").stdout.starts_with("0\tRampoor\n")

    scenarios.main_host().edit_disk(disk => disk.free_bytes = 1 << 30)
    expect run_command("add r Rampoor") == printing(["already on file: Rampoor"])
    expect not has_journal()
    expect run_command("check r") == printing(["sound: 8 names in 7 pages, 3 levels"])
  })
}
