// The changes that are tried under faults, damage and races, and what each is meant to do.
import server/scenarios { run_command }
import ./helpers { printing, with_machine }

// Starts with a full root over full pages, so that one more name splits at both levels.
pub fn with_full_register(scene: fn()) {
  with_machine(() => {
    _ = run_command("init r --page-entries 3")
    _ = run_command("add r Rampur Raampur Deogarh Devgarh Kotla Kotli Rampura")
    expect run_command("check r") == printing(["sound: 7 names in 4 pages, 2 levels"])
    scene()
  })
}

// The links take two pages under a root, and Rampur is a representative.
pub fn with_full_villages(scene: fn()) {
  with_full_register(() => {
    sheet = "Rampur\tRaampur\tRampura\nDevgarh\tDeogarh"
    expect run_command("link r --from -", input: sheet).exit_code == 0
    scene()
  })
}

pub table Change        | arguments: Text                        | verb: Str  | has_links: Bool {
  add_splitting         | "add r Rampoor"                        | "added"    | false
  add_long              | "add r {long_name}"                    | "added"    | false
  remove_representative | "remove r Rampur"                      | "removed"  | false
  remove_lowering       | "remove r Deogarh Devgarh Kotla Kotli" | "removed"  | false
  remove_village        | "remove r Raampur Rampur Rampura"      | "removed"  | true
  link_splitting        | "link r Rampur Rampoor"                | "added"    | true
  link_merging          | "link r Devgarh Rampur"                | "linked"   | true
  unlink                | "unlink r Deogarh Rampura"             | "unlinked" | true
  rename_official       | "rename r Rampur RAMPUR"               | "renamed"  | true
  rename_splitting      | "rename r Deogarh Rampoor"             | "renamed"  | true
}

// Its joiners make its page take a second block.
const long_name: Text = "Kotl" + "a\u{200d}\u{200d}\u{200d}\u{200d}".repeat(96)

pub fn with_register_for(change: Change, scene: fn()) {
  if change.has_links { with_full_villages(scene) } else { with_full_register(scene) }
}

// The commands that show a register's state.
pub const tree_reads: List<Text> = ["tree r", "check r", "find r Rampoor"]
pub const link_reads: List<Text> = ["list r", "villages r", "check r"]

pub fn Change.reads(self) -> [Text] {
  if @has_links { link_reads } else { tree_reads }
}

table census_after(change: Change) -> Str {
  :add_splitting or :link_splitting            => "8 names in 7 pages, 3 levels"
  :add_long                                    => "8 names in 4 pages, 2 levels"
  :remove_representative                       => "6 names in 4 pages, 2 levels"
  :remove_lowering                             => "3 names in 1 page, 1 level"
  :remove_village                              => "4 names in 3 pages, 2 levels"
  :link_merging or :unlink or :rename_official => "7 names in 4 pages, 2 levels"
  :rename_splitting                            => "7 names in 7 pages, 3 levels"
}

table villages_after(change: Change) -> List<Text> {
  :remove_village   => ["Devgarh\tDeogarh"]
  :link_splitting   => ["Devgarh\tDeogarh", "Rampur\tRaampur\tRampoor\tRampura"]
  :link_merging     => ["Devgarh\tDeogarh\tRaampur\tRampur\tRampura"]
  :unlink           => ["Rampur\tRaampur"]
  :rename_official  => ["Devgarh\tDeogarh", "RAMPUR\tRaampur\tRampura"]
  :rename_splitting => ["Devgarh\tRampoor", "Rampur\tRaampur\tRampura"]
  else              => []
}

test "each change leaves the tree and the villages as it's meant to" with scenarios {
  change = each(Change.all)
  with_register_for(change, () => {
    outcome = run_command(change.arguments)
    expect outcome.exit_code == 0 and outcome.stdout.starts_with("{change.verb}: ")
    expect run_command("check r") == printing(["sound: {census_after(change)}"])
    expect run_command("villages r") == printing(villages_after(change))
  })
}
