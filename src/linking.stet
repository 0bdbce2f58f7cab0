// Links names to official ones. A whole command is planned in memory before anything is changed.
part proofs/linking

import ./draft_links { DraftLinks }
import ./links { Link }
import ./meaning { Filed }
import ./model { AllLinks }
import ./names { Name, Problem, ValidName }
import ./pager { Pager, file_is_faithful, index_is_faithful }
import ./tree { has_letters }

// A row from a list has its place there for a message, such as "line 3".
pub data Row { official: ValidName, names: List<ValidName>, place: Text? = none }

pub type Step = added(Name) | linked(Link) | unchanged(Name)

pub type Reason = not_on_file(Name) | legacy(Name) | in_another_village(Link)
pub data Refusal { place: Text?, reason: Reason }

// Reads a spreadsheet's row, which has tabs between its names.
pub fn parse_line(typed: [u8], place: Str) -> Row {
  // The whole line is read first, as if it were one name. A line break beside a tab would be
  // trimmed from its name, and two rows would become one village.
  line = names.decode(typed)
  if names.of_any_length(line.replace("\t", " ")).is_blank() { fail Problem.blank }
  fields = line.split('\t').map(field => some(names.parse(field)) catch :blank { none })
  official = fields[0] else fail Problem.blank_official
  Row { official, names: fields[1..].filter_map(field => field), place }
}

pub fn link(edit register: Pager, rows: [Row]) -> List<Step> {
  spec was = old register
  claim if succeeds and was.is_soundly_linked() and file_is_faithful() and index_is_faithful() {
    register.is_soundly_linked() and every name in was.on_file() { register.on_file().has(name) }
  }

  // Two names that were one village still are.
  claim if succeeds and was.is_soundly_linked() and file_is_faithful() and index_is_faithful() {
    was.links.stay_together_in(register.links)
  }

  joining: List<Name> = rows.flat_map(row => row.names)
  typed: List<Name> = rows.map(row => row.official) + joining

  // A village's variants are only read if they may have to move.
  known = register.links_at(:variant, typed) + register.links_at(:official, joining)
  before = Map.of(known, each => (each.variant, each.official))
  var plan = Plan {
    filed: meaning.by_add_rule(register, typed),
    draft: DraftLinks.of(before),
    start: proof_only(
      Start { on_file: was.on_file(), links: was.links, typed, joining, known: before }
    ),
  }

  spec start = plan.start
  spec is_trusted = was.is_soundly_linked() and file_is_faithful() and index_is_faithful()
  prove if is_trusted { start.is_sound() }
  proof if is_trusted { starting(plan) }
  prove every row in rows { start.covers(row) }
  plan.follow_all(rows)

  tree.add_new(edit register, plan.added)
  after = plan.draft.officials
  register.change_links(only_in(before, after), only_in(after, before))
  proof if is_trusted and file_is_faithful() {
    carrying_out(plan, register.links, register.on_file())
  }

  plan.steps
}

// The links that the first has and the second doesn't.
fn only_in(first: Map<Name, Name>, second: Map<Name, Name>) -> List<Link> {
  claim every each: Link {
    result.has(each) == (has_link(first, each) and not has_link(second, each))
  }

  first
    .map((variant, official) => Link { variant, official })
    .filter(each => second.get(each.variant) != each.official)
}

type Plan {
  filed: Filed,
  draft: DraftLinks,
  added: List<ValidName> = [],
  steps: List<Step> = [],
  start: ProofOnly<Start>,
}

fn Plan.follow_all(edit self, rows: [Row]) {
  claim identical(@start, old @start)
  claim if succeeds and (old self).is_sound() and (every row in rows { @start.covers(row) }) {
    @is_sound()
  }

  for row in rows {
    @follow(row) catch reason { fail Refusal { place: row.place, reason } }
  }
}

fn Plan.follow(edit self, row: Row) {
  claim identical(@start, old @start)
  claim if succeeds and (old self).is_sound() and @start.covers(row) { @is_sound() }

  given = @on_file(row.official) else fail Reason.not_on_file(row.official)
  official = copy @draft.officials.get(given) else given
  for typed in row.names {
    invariant if (old self).is_sound() and @start.covers(row) {
      @is_sound() and @can_lead(official)
    }

    name = @on_file(typed) else @add(typed)
    @join(name, official)
  }
}

fn Plan.on_file(self, typed: Name) -> Name? {
  name = try @filed.get(typed)
  if name.is_legacy() { fail Reason.legacy(name) }
  name
}

fn Plan.add(edit self, name: ValidName) -> Name {
  claim result == name and @added == old @added + [name]
  claim if (old self).has_sound_names()
      and has_letters(@start.typed, name.letters)
      and (old @filed).get(name) is none {
    @has_sound_names()
  }

  @filed.add(name)
  @added.push(name)
  @steps.push(:added(name))
  name
}

fn Plan.join(edit self, name: Name, official: Name) {
  claim if succeeds
      and (old self).has_sound_links()
      and (old self).can_move(name)
      and (old self).can_lead(official) {
    @has_sound_links() and @can_lead(official)
  }

  current = copy @draft.officials.get(name) else name
  if current == official {
    @steps.push(:unchanged(name))
  } else if current == name {
    for variant in @draft.merge(name, official) { @steps.push(:linked(Link { variant, official })) }
  } else {
    fail Reason.in_another_village(Link { variant: name, official: current })
  }
}

pub type Fate = unlinked(Name) | not_a_variant(Name) | not_on_file

// Returns what became of each name in turn.
pub fn unlink(edit register: Pager, batch: [Name]) -> List<Fate> {
  claim if (old register).is_soundly_linked() { register.is_soundly_linked() }
  claim register.on_file() == (old register).on_file()

  on_file = meaning.by_add_rule(register, batch)
  dropped = register.links_at(:variant, batch.filter_map(typed => on_file.get(typed)))
  register.change_links(dropped, [])
  var unreported = Set.of(dropped.map(each => each.variant))
  batch.map(typed => {
    name = on_file.get(typed) else return Fate.not_on_file
    if unreported.swap_remove(name) { Fate.unlinked(name) } else { Fate.not_a_variant(name) }
  })
}
