// A slow, plain register that's written from the rules alone, for the tests of the commands. Its
// names have no capitals or invisible characters, so each is its own letters.
import server/scenarios { CommandResult }

// Each name on file has its official name, if it's a variant.
pub type PlainRegister { officials: Map<Text, Text?> = Map() }

pub fn PlainRegister.new() -> PlainRegister { PlainRegister {} }

pub fn PlainRegister.names(self) -> List<Text> { @officials.keys().sorted() }

pub fn PlainRegister.official_of(self, name: Str) -> Text? { copy try @officials.get(name) }

fn PlainRegister.variants_of(self, official: Str) -> List<Text> {
  @names().filter(name => @official_of(name) == official)
}

pub fn PlainRegister.village(self, name: Str) -> Text {
  if not @officials.has(name) { return "not on file: {name}" }
  official = @official_of(name) else name
  ([official] + @variants_of(official)).join("\t")
}

pub fn PlainRegister.villages(self) -> List<Text> {
  @names().filter(name => @variants_of(name).size > 0).map(name => @village(name))
}

pub fn PlainRegister.add(edit self, batch: [Text]) {
  for name in batch { _ = @officials.get_or_insert(name, none) }
}

data Refused { why: Text }

pub fn PlainRegister.link(edit self, rows: [List<Text>]) -> CommandResult {
  var stdout = ""
  before = copy @officials
  for at, row in rows {
    @link_row(row, edit stdout) catch refused {
      @officials = before
      return CommandResult { exit_code: 2, stderr: "spellings: line {at + 1}: {refused.why}\n" }
    }
  }

  CommandResult { stdout }
}

fn PlainRegister.link_row(edit self, row: [Text], edit out: Text) {
  if not @officials.has(row[0]) { fail Refused { why: "{row[0]} isn't on file" } }
  official = @official_of(row[0]) else row[0]
  for name in row[1..] {
    if not @officials.has(name) { out.add("added: {name}\n") }
    if name == official or @official_of(name) == official {
      out.add("unchanged: {name}\n")
    } else if @official_of(name) is some(other) {
      fail Refused { why: "{name} is a variant of {other}" }
    } else {
      for moving in [name] + @variants_of(name) {
        @officials[moving] = official
        out.add("linked: {moving} -> {official}\n")
      }
    }
  }
}

pub fn PlainRegister.unlink(edit self, batch: [Text]) -> CommandResult {
  answer_each(batch, "unlinked", name => {
    if not @officials.has(name) { return "not on file" }
    if @official_of(name) is none { return "not a variant" }
    @officials[name] = none
    "unlinked"
  })
}

pub fn PlainRegister.remove(edit self, batch: [Text]) -> CommandResult {
  answer_each(batch, "removed", name => {
    if not @officials.has(name) { return "not on file" }
    if @variants_of(name).any(variant => not batch.has(variant)) { return "has variants" }
    _ = @officials.swap_remove(name)
    "removed"
  })
}

pub fn PlainRegister.rename(edit self, name: Str, corrected: Str) -> CommandResult {
  if not @officials.has(name) {
    return CommandResult { exit_code: 1, stdout: "not on file: {name}\n" }
  }

  if name == corrected { return CommandResult { stdout: "unchanged: {corrected}\n" } }
  if @officials.has(corrected) {
    stderr = "spellings: {corrected} is already on file as another name\n"
    return CommandResult { exit_code: 2, stderr }
  }

  @officials[corrected] = @official_of(name)
  for variant in @variants_of(name) { @officials[variant] = corrected }
  _ = @officials.swap_remove(name)
  CommandResult { stdout: "renamed: {name} -> {corrected}\n" }
}

fn answer_each(batch: [Text], success: Str, answer: fn(Str) -> Text) -> CommandResult {
  var outcome = CommandResult {}
  for name in batch {
    verdict = answer(name)
    outcome.stdout.add("{verdict}: {name}\n")
    if verdict != success { outcome.exit_code = 1 }
  }

  outcome
}
