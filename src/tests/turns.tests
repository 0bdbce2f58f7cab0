// Several typists at one register.
import server/scenarios { check_concurrent, start_command }
import ./changes { Change, link_reads, tree_reads, with_full_register, with_full_villages }
import ./helpers { with_machine, with_register }

table Typist | arguments: Str {
  splitting  | "add r Rampoor"
  adding     | "add r Kotlaa Rampoor"
  removing   | "remove r Rampur Kotla Kotli"
  finding    | "find r Rampoor"
}

test "two typists at once act as if one went after the other" with scenarios {
  (first, second) = (each(Typist.all), each(Typist.all))
  with_full_register(() => check_concurrent(first.arguments, second.arguments, reads: tree_reads))
}

test "of two inits at once, only one starts the register" with scenarios {
  other = each("init r --page-entries 4", "add r Rampur", "find r Rampur")
  with_machine(() => check_concurrent("init r", other, reads: tree_reads))
}

test "a typist who links takes turns with one who changes the same village" with scenarios {
  other = each(Change.link_splitting, :link_merging, :unlink, :remove_village)
  with_full_villages(() => {
    check_concurrent(Change.link_splitting.arguments, other.arguments, reads: link_reads)
  })
}

test "a typist who renames takes turns with one who uses either spelling" with scenarios {
  other = each(
    "rename r Kotla Rampoor",
    "rename r Devgarh Agra",
    "link r Kotla Rampoor",
    "find r Deogarh",
  )
  with_full_villages(
    () => check_concurrent(Change.rename_splitting.arguments, other, reads: link_reads)
  )
}

const waiting_notice = "spellings: waiting for another command to finish\n"

// Starts a change, and suspends it while it has its turn.
fn suspended(arguments: Str) -> scenarios.HostProcess {
  scenarios.set_disk_fault(:slow(200ms))
  process = start_command(arguments)
  scenarios.wait(100ms)
  process.signal(:stop)
  scenarios.set_disk_fault(:ok)
  process
}

test "a find that waits for a long add only says so, and then answers" with scenarios {
  with_register(() => {
    adding = suspended("add r Agra")
    finding = start_command("find r Agra -n 1")
    expect finding.wait_for_exit(15s) is none
    expect finding.stderr() == waiting_notice
    adding.signal(:cont)
    expect finding.wait_for_exit(1s) == 0 and finding.stdout().starts_with("0\tAgra\n")
    expect finding.stderr() == waiting_notice and adding.stderr() == ""
  })
}
