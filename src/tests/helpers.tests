// The tests in this folder run the real main on a simulated machine, with a file for each subject.
// These are the registers that they start from, and their ways to look at a result.
import server/scenarios { CommandResult, run_command }
import ../main

pub fn with_machine(files: [(Str, [u8])] = [], scene: fn()) {
  scenarios.run(main.main, autostart: false, files: files, scene)
}

pub fn with_pages(pages: [u8], scene: fn()) { with_machine(files: [("r/pages", pages)], scene) }

const name_list = "Raampur\nDevgarh\r\n\n Rampura\nDeogarh\nRampur\nDeogadh"

// Starts with a register in r, whose pages are represented by Rampur and Deogarh.
pub fn with_register(scene: fn()) {
  with_machine(files: [("villages", name_list)], () => {
    expect run_command("init r --page-entries 5") == CommandResult {}
    expect run_command("add r --from villages").exit_code == 0
    scene()
  })
}

// Starts with two villages, whose official names are the representatives.
pub fn with_villages(scene: fn()) {
  with_register(() => {
    expect run_command("link r rampur RAMPURA Raampur")
      == printing(["linked: Rampura -> Rampur", "linked: Raampur -> Rampur"])

    expect run_command("link r Deogarh Devgarh") == printing(["linked: Devgarh -> Deogarh"])
    scene()
  })
}

// A build that took invisible characters for letters, and names of any length, made this.
pub const legacy_pages: [u8] = embed "../golden/legacy-names.pages"

pub fn read_pages() -> List<u8> {
  scenarios.read_file_bytes("r/pages") else panic("the register was just made")
}

pub fn write_pages(pages: [u8]) { scenarios.write_file("r/pages", pages) }

pub fn has_journal() -> Bool { scenarios.read_file_bytes("r/journal") is not none }

pub fn listing() -> List<Text> { run_command("list r").stdout.lines().map(line => "{line}") }

pub fn printing(lines: [Text], exit_code: u8 = 0) -> CommandResult {
  CommandResult { exit_code, stdout: lines.map(line => "{line}\n").join("") }
}

pub fn refusal(exit_code: u8, message: Str) -> CommandResult {
  CommandResult { exit_code, stderr: "spellings: {message}\n" }
}

pub fn is_damage(outcome: CommandResult) -> Bool {
  outcome.exit_code == 3
    and outcome.stdout == ""
    and outcome.stderr.starts_with("spellings: the register is damaged: ")
}

// A list with each kind of line ending, with a byte-order mark and without.
pub fn as_saved(names: [Text]) -> Text {
  ending = each("\n", "\r\n")
  each("", "\u{feff}") + names.map(name => name + ending).join("")
}
