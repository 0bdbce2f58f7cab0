// Links names to official ones. A whole command is planned in memory before anything is changed.
import ./filed { Filed }
import ./links { Link, Links }
import ./names { Name, Problem, ValidName }
import ./pager { Pager, file_is_faithful, index_is_faithful }
import ./tree

pub data Row { official: ValidName, names: List<ValidName> }
pub type Step = added(Name) | linked(Link) | unchanged(Name)

pub type Reason = not_on_file(Name) | legacy(Name) | in_another_village(Link)
pub data Refusal { row: Size, reason: Reason }

// Reads a spreadsheet's row, which has tabs between its names.
pub fn parse_line(typed: [u8]) -> Row {
  // The whole line is read first. A line break beside a tab would be trimmed from its name, and two
  // rows would become one village.
  line = names.decode(typed)
  if names.of_any_length(line).is_blank() { fail Problem.blank }
  fields = line.split('\t').map(field => some(names.parse(field)) catch :blank { none })
  official = fields[0] else fail Problem.blank_official
  Row { official, names: fields[1..].filter_map(field => field) }
}

pub fn link(edit register: Pager, rows: [Row]) -> List<Step> {
  joining: List<Name> = rows.flat_map(row => row.names)
  typed: List<Name> = rows.map(row => row.official) + joining

  // A village's variants are only read if they may have to move.
  known = Set.of(register.links_at(:variant, typed) + register.links_at(:official, joining))
  var plan = Plan { filed: filed.look_up(register, typed), links: Links.of(known) }
  for at, row in rows {
    plan.follow(row) catch reason { fail Refusal { row: at, reason } }
  }

  _ = tree.add(edit register, plan.added)
  planned = plan.links.all()
  register.change_links(known.difference(planned).keys(), planned.difference(known).keys())
  plan.steps
}

type Plan { filed: Filed, links: Links, added: List<ValidName> = [], steps: List<Step> = [] }

fn Plan.follow(edit self, row: Row) {
  given = @on_file(row.official) else fail Reason.not_on_file(row.official)
  official = @links.official_of(given) else given
  for typed in row.names { @join(@on_file(typed) else @add(typed), official) }
}

fn Plan.on_file(self, typed: Name) -> Name? {
  name = try @filed.get(typed)
  if name.is_legacy() { fail Reason.legacy(name) }
  name
}

fn Plan.add(edit self, name: ValidName) -> Name {
  @filed.add(name)
  @added.push(name)
  @steps.push(:added(name))
  name
}

fn Plan.join(edit self, name: Name, official: Name) {
  current = @links.official_of(name) else name
  if current == official {
    @steps.push(:unchanged(name))
  } else if current == name {
    for variant in @links.merge(name, official) { @steps.push(:linked(Link { variant, official })) }
  } else {
    fail Reason.in_another_village(Link { variant: name, official: current })
  }
}

pub type Fate = unlinked(Name) | not_a_variant(Name) | not_on_file

// Returns what became of each name in turn.
pub fn unlink(edit register: Pager, batch: [Name]) -> List<Fate> {
  claim if (old register).is_soundly_linked() { register.is_soundly_linked() }
  claim register.on_file() == (old register).on_file()

  on_file = filed.look_up(register, batch)
  dropped = register.links_at(:variant, batch.filter_map(typed => on_file.get(typed)))
  register.change_links(dropped, [])
  var unreported = Set.of(dropped.map(each => each.variant))
  batch.map(typed => {
    name = on_file.get(typed) else return Fate.not_on_file
    if unreported.swap_remove(name) { Fate.unlinked(name) } else { Fate.not_a_variant(name) }
  })
}
