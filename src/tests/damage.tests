// Files that were changed, cut short or mixed with others.
import server/scenarios { run_command }
import ./changes { Change, with_register_for }
import ./helpers { is_damage, read_pages, refusal, with_register, write_pages }

test "damage to any block is reported by each command that needs it" with scenarios {
  block = each(0, 2, 3, 4, 5, 6)  // All but the list of free blocks, which a reader doesn't need.
  with_register(() => {
    var pages = read_pages()
    pages[block * 1024 + 20] ^= 1
    write_pages(pages)
    message = "the register is damaged: the checksum of block {block} is wrong"
    for arguments in ["find r x -n 9", "list r", "tree r", "check r", "add r Rampur Deogarh"] {
      expect run_command(arguments) == refusal(3, message)
    }

    expect read_pages() == pages
  })
}

test "of two damaged pages, a command reports the one that it reads first" with scenarios {
  with_register(() => {
    var pages = read_pages()
    for block in [3, 4] { pages[block * 1024 + 20] ^= 1 }
    write_pages(pages)

    // Only `add` starts by looking for a legacy name, which would be in Rampur's page.
    for (command, block) in [("add", 4), ("unlink", 3)] {
      expect run_command("{command} r Ram\u{200d}pur Deogarh")
        == refusal(3, "the register is damaged: the checksum of block {block} is wrong")
    }
  })
}

test "pages that are cut short, even to nothing, are reported and left alone" with scenarios {
  size = each(0, 1, 1023)
  with_register(() => {
    pages = read_pages()
    write_pages(pages[..size])
    for arguments in ["find r x", "list r", "tree r", "check r", "add r x", "remove r x"] {
      expect run_command(arguments)
        == refusal(3, "the register is damaged: the file ends before block 0")
    }

    expect run_command("init r") == refusal(2, "that folder already has a register")
    expect read_pages() == pages[..size]
  })
}

test "a journal isn't applied to pages that were put there from another register" with scenarios {
  with_register(() => {
    _ = run_command("init s")
    scenarios.main_host().edit_disk(disk => disk.syncs_before_failure = 2)
    expect run_command("add s Agra").stderr.contains("saved in the journal")
    scenarios.main_host().edit_disk(disk => disk.syncs_before_failure = none)

    scenarios.write_file("s/pages", read_pages())
    for arguments in ["find s x", "list s", "tree s", "check s", "add s x", "remove s x"] {
      expect run_command(arguments)
        == refusal(3, "the register is damaged: the journal belongs to another copy of the pages")
    }

    expect scenarios.read_file_bytes("s/pages") == read_pages()
  })
}

// The pages with a run of blocks as they were in `other`, for each run that makes a third version.
fn mixtures(pages: [u8], other: [u8]) -> Set<List<u8>> {
  var found = Set<List<u8>>()
  for end in 1024..=min(pages.size, other.size) by 1024 {
    for start in 0..end by 1024 {
      mixed = pages[..start] + other[start..end] + pages[end..]
      if mixed != pages and not mixed.starts_with(other) { found.add(mixed) }
    }
  }

  found
}

test "blocks from before a change never give a wrong answer, and check finds them" with scenarios {
  change = each(Change.all)
  questions = ["list r", "tree r", "find r Rampoor -n 1", "find r Kotla", "villages r"]
  with_register_for(change, () => {
    older = read_pages()
    expect run_command(change.arguments).exit_code == 0
    right = questions.map(question => run_command(question))
    for mixed in mixtures(read_pages(), older) {
      write_pages(mixed)
      expect is_damage(run_command("check r"))
      for at, question in questions {
        answer = run_command(question)
        expect answer == right[at] or is_damage(answer)
      }
    }
  })
}
