// A typist's daily work, on a simulated machine. Each other subject has a file in tests/.
import server/scenarios { CommandResult, run_command, start_command }
import ./tests/helpers { printing, read_pages, refusal, with_machine, with_register }

test "a typist adds, finds and removes names" with scenarios {
  with_register(() => {
    expect run_command("find r RAMPOOR -n 2")
      == printing(["2\tRampur", "3\tRaampur", "4 comparisons, 2 pages read, 6 names on file"])

    expect run_command("add r rampur 'Rampur  Kalan' --from -", input: "रामपुर\n")
      == printing(["already on file: Rampur", "added: Rampur Kalan", "added: रामपुर"])

    expect run_command("find r रामपूर -n 1").stdout.starts_with("1\tरामपुर\n")
    expect run_command("remove r rampur Agra")
      == printing(["removed: Rampur", "not on file: Agra"], exit_code: 1)

    expect run_command("find r Rampur -n 2").stdout.starts_with("1\tRaampur\n1\tRampura\n")
  })
}

test "a register is loaded from two lists, and a representative is removed by a third"
    with scenarios {
  with_machine(files: [("first.txt", "Kotli\nSeetapur\nKotla\n")], () => {
    expect run_command("init k --page-entries 5") == CommandResult {}
    second = "Sitapura\nKOTLI\nSitapur\nKotala\n"
    expect run_command("add k --from first.txt --from -", input: second) == printing([
      "added: Kotli",
      "added: Seetapur",
      "added: Kotla",
      "added: Sitapura",
      "already on file: Kotli",
      "added: Sitapur",
      "added: Kotala",
    ])

    expect run_command("init k") == refusal(2, "that folder already has a register")
    expect run_command("rename k Kotli KOTALA")
      == refusal(2, "Kotala is already on file as another name")

    expect run_command("remove k --from -", input: "kotla\r\n\r\nKotla\r\n")
      == printing(["removed: Kotla", "not on file: Kotla"], exit_code: 1)

    expect run_command("tree k") == printing([
      "[Kotla] radius 1",
      "  Kotala",
      "  Kotli",
      "[Sitapur] radius 2",
      "  Seetapur",
      "  Sitapur",
      "  Sitapura",
    ])

    expect run_command("villages k Kotla") == printing(["not on file: Kotla"], exit_code: 1)
    expect run_command("check k") == printing(["sound: 5 names in 3 pages, 2 levels"])
  })
}

test "a removed representative still heads its page, but isn't on file" with scenarios {
  with_register(() => {
    _ = run_command("remove r Rampur")
    expect run_command("list r")
      == printing(["Deogadh", "Deogarh", "Devgarh", "Raampur", "Rampura"])
    expect run_command("check r") == printing(["sound: 5 names in 3 pages, 2 levels"])
    expect run_command("tree r") == printing([
      "[Deogarh] radius 1",
      "  Deogadh",
      "  Deogarh",
      "  Devgarh",
      "[Rampur] radius 1",
      "  Raampur",
      "  Rampura",
    ])
  })
}

test "a bad request is refused, and changes nothing" with scenarios {
  with_register(() => {
    before = read_pages()
    expect run_command("init r") == refusal(2, "that folder already has a register")
    expect run_command("add typo Agra") == refusal(2, "that folder has no register")
    expect run_command("find r ' '") == refusal(2, "the name is blank")
    expect run_command("add r Agra ''") == refusal(2, "name 2 is blank")
    expect run_command("remove r --from -", input: concat(["Rampur\n\n", [u8(0xff)]]))
      == refusal(2, "line 3 isn't UTF-8")

    expect run_command("add r --from x") == refusal(2, "\"x\": no such file or folder")
    for arguments in ["add r", "find r Agra -n 0", "init s --page-entries 2"] {
      expect run_command(arguments).exit_code == 2
    }

    expect read_pages() == before
  })
}

test "a reader that goes away ends the tool with 141" with scenarios {
  with_register(() => {
    process = start_command("find r Rampur")
    process.close_output()
    expect process.wait_for_exit(1m) == 141
  })
}
