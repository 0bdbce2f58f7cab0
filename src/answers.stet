// Words what a command has found, done or refused, and chooses its exit code.
import io
import system
import ./audit { Census }
import ./blocks
import ./linking
import ./names { Name }
import ./removal
import ./renaming
import ./search
import ./villages { Village }

const exit_name_skipped: u8 = 1
const exit_bad_request: u8 = 2
const exit_register_failed: u8 = 3

// An outcome is for standard output, and a failure is for standard error.
pub data Outcome { lines: List<Text> = [], exit_code: u8 = 0 }
pub data Failure { message: LogLine, exit_code: u8 }

pub fn for_add(batch: [Name], earlier: [Text?]) -> Outcome {
  var outcome = Outcome {}
  for at, name in batch {
    outcome.lines.push(match earlier[at] {
      some(spelling) => "already on file: {spelling}"
      none => "added: {name.spelling}"
    })
  }

  outcome
}

pub fn for_remove(batch: [Name], fates: [removal.Fate]) -> Outcome {
  var outcome = Outcome {}
  for at, fate in fates {
    if fate is not :removed(_) { outcome.exit_code = exit_name_skipped }
    outcome.lines.push(match fate {
      :removed(name) => "removed: {name.spelling}"
      :has_variants(name) => "has variants: {name.spelling}"
      :not_on_file => not_on_file(batch[at])
    })
  }

  outcome
}

pub fn for_rename(typed: Name, corrected: Name, fate: renaming.Fate) -> Outcome {
  match fate {
    :renamed(former) => Outcome { lines: ["renamed: {former.spelling} -> {corrected.spelling}"] }
    :unchanged => Outcome { lines: ["unchanged: {corrected.spelling}"] }
    :not_on_file => for_unknown_name(typed)
  }
}

pub fn for_link(steps: [linking.Step]) -> Outcome { Outcome { lines: steps.map(describe) } }

fn describe(step: linking.Step) -> Text {
  match step {
    :added(name) => "added: {name.spelling}"
    :linked(made) => "linked: {made.variant.spelling} -> {made.official.spelling}"
    :unchanged(name) => "unchanged: {name.spelling}"
  }
}

pub fn for_unlink(batch: [Name], fates: [linking.Fate]) -> Outcome {
  var outcome = Outcome {}
  for at, fate in fates {
    if fate is not :unlinked(_) { outcome.exit_code = exit_name_skipped }
    outcome.lines.push(match fate {
      :unlinked(name) => "unlinked: {name.spelling}"
      :not_a_variant(name) => "not a variant: {name.spelling}"
      :not_on_file => not_on_file(batch[at])
    })
  }

  outcome
}

pub fn for_find(answer: search.Answer, officials: Map<Name, Name>, name_count: Size) -> Outcome {
  var lines = answer.matches.map(found => match officials.get(found.name) {
    some(official) => "{found.edits}\t{found.name.spelling}\t{official.spelling}"
    none => "{found.edits}\t{found.name.spelling}"
  })

  comparisons = counted(answer.comparisons, "comparison")
  pages = counted(answer.pages_read, "page")
  lines.push("{comparisons}, {pages} read, {counted(name_count, "name")} on file")
  Outcome { lines }
}

pub fn for_list(found: [Name]) -> Outcome { Outcome { lines: found.map(name => name.spelling) } }

pub fn for_villages(found: [Village]) -> Outcome {
  Outcome { lines: found.map(village => village.map(name => name.spelling).join("\t")) }
}

pub fn for_check(census: Census) -> Outcome {
  size = "{counted(census.names, "name")} in {counted(census.pages, "page")}"
  Outcome { lines: ["sound: {size}, {counted(census.levels, "level")}"] }
}

pub fn for_unknown_name(typed: Name) -> Outcome {
  Outcome { lines: [not_on_file(typed)], exit_code: exit_name_skipped }
}

fn not_on_file(typed: Name) -> Text { "not on file: {typed.spelling}" }

fn counted(count: Int, noun: Str) -> Text { count.with_noun(noun, "{noun}s") }

pub fn rename_refused(refusal: renaming.Refusal) -> Failure {
  bad_request(match refusal {
    :legacy(name) => "{name.spelling} is a legacy name, so remove it and add the new one"
    :taken_by(name) => "{name.spelling} is already on file as another name"
  })
}

pub fn link_refused(refusal: linking.Refusal) -> Failure {
  reason = match refusal.reason {
    :not_on_file(name) => "{name.spelling} isn't on file"
    :legacy(name) => "{name.spelling} is a legacy name, which can't be linked"
    :in_another_village(own) => "{own.variant.spelling} is a variant of {own.official.spelling}"
  }

  bad_request(if refusal.place is some(place) { "{place}: {reason}" } else { reason })
}

pub fn register_unusable(error: blocks.Error) -> Failure {
  match error {
    :no_register => bad_request("that folder has no register")
    :already_exists => bad_request("that folder already has a register")
    :damaged(fault) => register_failed("the register is damaged: {fault}")
  }
}

pub fn bad_request(reason: Str) -> Failure {
  Failure { message: error_line(reason), exit_code: exit_bad_request }
}

pub fn register_failed(reason: Str) -> Failure {
  Failure { message: error_line(reason), exit_code: exit_register_failed }
}

pub fn journal_warning(failure: io.Error) -> LogLine {
  error_line("the change is saved in the journal, but not yet in the pages: {failure}")
}

fn error_line(message: Str) -> LogLine { "spellings: {system.unquoted_line(message)}" }
