// The `spellings` command. Each run reads its names, takes its turn at the register, and prints
// only after that, so a slow typist or a slow reader of the output holds nobody else up.
import cli
import io
import ./answers
import ./blocks
import ./commands
import ./input { BadInput }
import ./linking
import ./options { Options }
import ./renaming
import ./search
import ./tree

// Whichever command does it, a name that goes on file has from 1 to 100 letters.
claim before tree.insert(_, name) { 1 <= name.letters.size <= 100 }

// The same goes for a name that's searched for.
claim before search.closest(_, query, _) { 1 <= query.size <= 100 }

// A lock that's asked for with no time limit prints the library's advice to end its holder.
claim before io.lock(_, wait, _) { wait < forever }
claim before io.File.lock(_, wait, _) { wait < forever }

pub fn main() -> u8 {
  // Only a commit writes to a register, so its claims cover every write.
  claim never uses files except [files.read, blocks.open, blocks.BlockFile.commit]

  given = cli.read<Options>("spellings") catch e { return cli.report(e) }
  outcome = commands.run(given.command) catch e {
    failure = match e {
      BadInput(bad) => answers.bad_request(bad.message)
      linking.Refusal(refusal) => answers.link_refused(refusal)
      renaming.Refusal(refusal) => answers.rename_refused(refusal)
      blocks.Error(error) => answers.register_unusable(error)
      io.Error(error) => answers.register_failed("{error}")
    }

    return io.report(failure.exit_code, failure.message)
  }

  for line in outcome.lines { Console.print(line) }
  outcome.exit_code
}
