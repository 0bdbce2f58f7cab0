// The `spellings` command. Each run reads its names, takes its turn at the register, and prints
// only after that, so a slow typist or a slow reader of the output holds nobody else up.
import cli
import io
import system
import ./adding
import ./audit
import ./blocks
import ./input { BadInput }
import ./linking
import ./meaning
import ./names { Name, ValidName }
import ./options { Command, Options }
import ./outline
import ./pager { Pager }
import ./removal
import ./renaming
import ./search
import ./shortlist
import ./tree
import ./vetted
import ./villages { Village }

const exit_name_skipped: u8 = 1
const exit_bad_request: u8 = 2
const exit_register_failed: u8 = 3

data Outcome { lines: List<Text>, exit_code: u8 = 0 }

// Whichever command does it, a name that goes on file has from 1 to 100 letters.
claim before tree.insert(_, name) { 1 <= name.letters.size <= 100 }

// The same goes for a name that's searched for.
claim before search.closest(_, query, _) { 1 <= query.size <= 100 }

// A lock that's asked for with no time limit prints the library's advice to end its holder.
claim before io.lock(_, wait, _) { wait < forever }
claim before io.File.lock(_, wait, _) { wait < forever }

pub fn main() -> u8 {
  // Only a commit writes to a register, so its claims cover every write.
  claim never uses files except [files.read, blocks.open, blocks.BlockFile.commit]

  options = cli.read<Options>("spellings") catch e { return cli.report(e) }
  outcome = run(options.command) catch e {
    return match e {
      BadInput(bad) => report(exit_bad_request, bad.message)
      blocks.Error(:no_register) => report(exit_bad_request, "that folder has no register")
      blocks.Error(:already_exists) =>
        report(exit_bad_request, "that folder already has a register")
      blocks.Error(:damaged(fault)) =>
        report(exit_register_failed, "the register is damaged: {fault}")
      io.Error(failure) => report(exit_register_failed, "{failure}")
    }
  }

  for line in outcome.lines { Console.print(line) }
  outcome.exit_code
}

fn report(exit_code: u8, message: Str) -> u8 {
  io.report(exit_code, "spellings: {system.unquoted_line(message)}")
}

fn run(command: Command) -> Outcome {
  // A command's names and links can't be saved apart.
  claim blocks.BlockFile.commit.calls.size <= 1

  match command {
    :init(folder, options) => {
      commit(pager.create(folder.path(), options.page_entries))
      Outcome { lines: [] }
    }
    :add(folder, batch) => add(folder.path(), input.read_batch(batch, names.parse, names.parse))
    :remove(folder, batch) =>
      remove(folder.path(), input.read_batch(batch, meaning.parse_argument, meaning.parse_line))
    :rename(folder, given) => rename(
      folder.path(),
      input.read_argument(given.name, "the old name", meaning.parse_valid_argument),
      input.read_argument(given.corrected, "the new name", names.parse),
    )
    :link(folder, rows) => link(folder.path(), input.read_rows(rows))
    :unlink(folder, batch) =>
      unlink(folder.path(), input.read_batch(batch, names.parse, names.parse))
    :find(folder, name, options) =>
      find(folder.path(), input.read_argument(name, "the name", names.parse), options.count)
    :list(folder) => list(folder.path())
    :villages(folder, none) => list_villages(folder.path())
    :villages(folder, some(name)) =>
      show_village(folder.path(), input.read_argument(name, "the name", names.parse))
    :tree(folder) => Outcome { lines: outline.lines(vetted.open_to_read(folder.path())) }
    :check(folder) => check(folder.path())
  }
}

fn add(folder: Path, batch: [ValidName]) -> Outcome {
  var register = vetted.open_to_change(folder), lines = List<Text>()
  for at, earlier in adding.add(edit register, batch) {
    lines.push(match earlier {
      some(spelling) => "already on file: {spelling}"
      none => "added: {batch[at].spelling}"
    })
  }

  commit(register)
  Outcome { lines }
}

fn remove(folder: Path, requests: [meaning.Request]) -> Outcome {
  var register = vetted.open_to_change(folder), outcome = Outcome { lines: [] }
  batch = meaning.each_by_remove_rule(register, requests)
  for at, fate in removal.remove(edit register, batch) {
    if fate is not :removed(_) { outcome.exit_code = exit_name_skipped }
    outcome.lines.push(match fate {
      :removed(name) => "removed: {name.spelling}"
      :has_variants(name) => "has variants: {name.spelling}"
      :not_on_file => "not on file: {batch[at].spelling}"
    })
  }

  commit(register)
  outcome
}

fn rename(folder: Path, request: meaning.Request, corrected: ValidName) -> Outcome {
  // A request for a legacy name that's on file never reaches its look-alike.
  claim before renaming.rename(opened, name, _) {
    if opened.is_sound() and pager.file_is_faithful() { request.may_mean(name, opened.on_file()) }
  }

  var register = vetted.open_to_change(folder)
  meant = meaning.by_remove_rule(register, request)
  fate = renaming.rename(edit register, meant, corrected) catch renaming.Refusal(refusal) {
    message = match refusal {
      :legacy(name) => "{name.spelling} is a legacy name, so remove it and add the new one"
      :taken_by(name) => "{name.spelling} is already on file as another name"
    }

    fail BadInput { message }
  }

  commit(register)
  match fate {
    :renamed(former) => Outcome { lines: ["renamed: {former.spelling} -> {corrected.spelling}"] }
    :unchanged => Outcome { lines: ["unchanged: {corrected.spelling}"] }
    :not_on_file => not_on_file(meant)
  }
}

fn not_on_file(typed: Name) -> Outcome {
  Outcome { lines: ["not on file: {typed.spelling}"], exit_code: exit_name_skipped }
}

fn link(folder: Path, rows: [linking.Row]) -> Outcome {
  var register = vetted.open_to_change(folder)
  steps = linking.link(edit register, rows) catch linking.Refusal(refusal) {
    start = if refusal.place is some(place) { "{place}: " } else { "" }
    fail BadInput { message: start + explain(refusal.reason) }
  }

  commit(register)
  Outcome { lines: steps.map(describe) }
}

fn describe(step: linking.Step) -> Text {
  match step {
    :added(name) => "added: {name.spelling}"
    :linked(made) => "linked: {made.variant.spelling} -> {made.official.spelling}"
    :unchanged(name) => "unchanged: {name.spelling}"
  }
}

fn explain(reason: linking.Reason) -> Text {
  match reason {
    :not_on_file(name) => "{name.spelling} isn't on file"
    :legacy(name) => "{name.spelling} is a legacy name, which can't be linked"
    :in_another_village(own) => "{own.variant.spelling} is a variant of {own.official.spelling}"
  }
}

fn unlink(folder: Path, batch: [ValidName]) -> Outcome {
  var register = vetted.open_to_change(folder), outcome = Outcome { lines: [] }
  for at, fate in linking.unlink(edit register, batch) {
    if fate is not :unlinked(_) { outcome.exit_code = exit_name_skipped }
    outcome.lines.push(match fate {
      :unlinked(name) => "unlinked: {name.spelling}"
      :not_a_variant(name) => "not a variant: {name.spelling}"
      :not_on_file => "not on file: {batch[at].spelling}"
    })
  }

  commit(register)
  outcome
}

fn find(folder: Path, name: ValidName, count: shortlist.Count) -> Outcome {
  register = vetted.open_to_read(folder)
  answer = search.closest(register, name.letters, count)
  officials = villages.officials_of(register, answer.matches.map(found => found.name))
  var lines = answer.matches.map(found => match officials.get(found.name) {
    some(official) => "{found.edits}\t{found.name.spelling}\t{official.spelling}"
    none => "{found.edits}\t{found.name.spelling}"
  })

  comparisons = counted(answer.comparisons, "comparison")
  pages = counted(answer.pages_read, "page")
  lines.push("{comparisons}, {pages} read, {counted(register.summary.name_count, "name")} on file")
  Outcome { lines }
}

fn list(folder: Path) -> Outcome {
  Outcome { lines: tree.all_names(vetted.open_to_read(folder)).map(name => name.spelling) }
}

fn list_villages(folder: Path) -> Outcome {
  Outcome { lines: villages.all(vetted.open_to_read(folder)).map(village_line) }
}

fn show_village(folder: Path, typed: ValidName) -> Outcome {
  register = vetted.open_to_read(folder)
  match meaning.by_add_rule(register, [typed]).get(typed) {
    some(name) => Outcome { lines: [village_line(villages.of(register, name))] }
    none => not_on_file(typed)
  }
}

fn village_line(village: Village) -> Text { village.map(name => name.spelling).join("\t") }

fn check(folder: Path) -> Outcome {
  census = audit.check(vetted.open_to_read(folder))
  size = "{counted(census.names, "name")} in {counted(census.pages, "page")}"
  Outcome { lines: ["sound: {size}, {counted(census.levels, "level")}"] }
}

fn counted(count: Int, noun: Str) -> Text { count.with_noun(noun, "{noun}s") }

fn commit(take register: Pager) {
  if register.commit() is :only_in_journal(failure) {
    _ = report(0, "the change is saved in the journal, but not yet in the pages: {failure}")
  }
}
