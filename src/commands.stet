// Runs a command: it reads its names, takes its turn at the register, and saves any change.
import ./adding
import ./answers { Outcome }
import ./audit
import ./blocks
import ./input
import ./linking
import ./meaning
import ./names { ValidName }
import ./options { Command }
import ./outline
import ./pager { Pager }
import ./removal
import ./renaming
import ./search
import ./shortlist
import ./tree
import ./vetted
import ./villages

pub fn run(command: Command) -> Outcome {
  // A command's names and links can't be saved apart.
  claim blocks.BlockFile.commit.calls.size <= 1

  match command {
    :init(folder, given) => {
      commit(pager.create(folder.path(), given.page_entries))
      Outcome {}
    }
    :add(folder, batch) => add(folder.path(), input.read_batch(batch, names.parse, names.parse))
    :remove(folder, batch) =>
      remove(folder.path(), input.read_batch(batch, meaning.parse_argument, meaning.parse_line))
    :rename(folder, given) => rename(
      folder.path(),
      input.read_argument(given.name, "the old name", meaning.parse_valid_argument),
      input.read_argument(given.corrected, "the new name", names.parse),
    )
    :link(folder, rows) => link(folder.path(), input.read_rows(rows))
    :unlink(folder, batch) =>
      unlink(folder.path(), input.read_batch(batch, names.parse, names.parse))
    :find(folder, name, given) =>
      find(folder.path(), input.read_argument(name, "the name", names.parse), given.count)
    :list(folder) => list(folder.path())
    :villages(folder, none) => list_villages(folder.path())
    :villages(folder, some(name)) =>
      show_village(folder.path(), input.read_argument(name, "the name", names.parse))
    :tree(folder) => Outcome { lines: outline.lines(vetted.open_to_read(folder.path())) }
    :check(folder) => check(folder.path())
  }
}

fn add(folder: Path, batch: [ValidName]) -> Outcome {
  var register = vetted.open_to_change(folder)
  outcome = answers.for_add(batch, adding.add(edit register, batch))
  commit(register)
  outcome
}

fn remove(folder: Path, requests: [meaning.Request]) -> Outcome {
  var register = vetted.open_to_change(folder)
  batch = meaning.each_by_remove_rule(register, requests)
  outcome = answers.for_remove(batch, removal.remove(edit register, batch))
  commit(register)
  outcome
}

fn rename(folder: Path, request: meaning.Request, corrected: ValidName) -> Outcome {
  // A request for a legacy name that's on file never reaches its look-alike.
  claim before renaming.rename(opened, name, _) {
    if opened.is_sound() and pager.file_is_faithful() { request.may_mean(name, opened.on_file()) }
  }

  var register = vetted.open_to_change(folder)
  meant = meaning.by_remove_rule(register, request)
  fate = renaming.rename(edit register, meant, corrected)
  commit(register)
  answers.for_rename(meant, corrected, fate)
}

fn link(folder: Path, rows: [linking.Row]) -> Outcome {
  var register = vetted.open_to_change(folder)
  steps = linking.link(edit register, rows)
  commit(register)
  answers.for_link(steps)
}

fn unlink(folder: Path, batch: [ValidName]) -> Outcome {
  var register = vetted.open_to_change(folder)
  outcome = answers.for_unlink(batch, linking.unlink(edit register, batch))
  commit(register)
  outcome
}

fn find(folder: Path, name: ValidName, count: shortlist.Count) -> Outcome {
  register = vetted.open_to_read(folder)
  answer = search.closest(register, name.letters, count)
  officials = villages.officials_of(register, answer.matches.map(found => found.name))
  answers.for_find(answer, officials, register.summary.name_count)
}

fn list(folder: Path) -> Outcome {
  answers.for_list(tree.all_names(vetted.open_to_read(folder)))
}

fn list_villages(folder: Path) -> Outcome {
  answers.for_villages(villages.all(vetted.open_to_read(folder)))
}

fn show_village(folder: Path, typed: ValidName) -> Outcome {
  register = vetted.open_to_read(folder)
  match meaning.by_add_rule(register, [typed]).get(typed) {
    some(name) => answers.for_villages([villages.of(register, name)])
    none => answers.for_unknown_name(typed)
  }
}

fn check(folder: Path) -> Outcome { answers.for_check(audit.check(vetted.open_to_read(folder))) }

fn commit(take register: Pager) {
  if register.commit() is :only_in_journal(failure) { Log.line(answers.journal_warning(failure)) }
}
