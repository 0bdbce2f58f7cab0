// Why a plan that only read some of the links leaves all of them sound.
part of linking

// The register as it was, the names that were looked up in it, and the links that were found.
spec data Start {
  on_file: List<Name>,
  links: AllLinks,
  typed: List<Name>,
  joining: List<Name>,
  known: Map<Name, Name>,
}

spec fn has_link(officials: Map<Name, Name>, each: Link) -> Bool {
  officials.get(each.variant) == each.official
}

spec fn Start.is_sound(self) -> Bool {
  @links.are_flat()
    and @links.are_among(@on_file)
    and (every variant, official in @known { @links.has(Link { variant, official }) })
    and every each: Link {
      if @is_unread(each) {
        not has_letters(@typed, each.variant.letters)
          and not has_letters(@joining, each.official.letters)
      }
    }
}

spec fn Start.is_unread(self, each: Link) -> Bool {
  @links.has(each) and not has_link(@known, each)
}

spec fn Start.covers(self, row: Row) -> Bool {
  has_letters(@typed, row.official.letters) and every name in row.names {
    has_letters(@typed, name.letters) and has_letters(@joining, name.letters)
  }
}

spec fn Plan.is_sound(self) -> Bool {
  @start.is_sound() and @has_sound_names() and @has_sound_links()
}

spec fn Plan.names(self) -> [Name] { @start.on_file + @added }

spec fn Plan.has_sound_names(self) -> Bool {
  @filed.agrees_with(@names(), @start.typed) and @names().all_distinct(name => name.letters)
}

spec fn Plan.has_sound_links(self) -> Bool {
  (every variant, official in @draft.officials { @can_move(variant) and @can_lead(official) })
    and every variant, official in @start.known {
      @draft.officials.get(variant) == (@draft.officials.get(official) else official)
    }
}

// The name is on file, and all of its links were read.
spec fn Plan.can_move(self, name: Name) -> Bool {
  @names().has(name) and every each: Link {
    if @start.is_unread(each) { each.variant != name and each.official != name }
  }
}

// The name is on file, and isn't a variant.
spec fn Plan.can_lead(self, name: Name) -> Bool {
  @names().has(name) and not @draft.officials.has(name) and every each: Link {
    if @start.is_unread(each) { each.variant != name }
  }
}

proof fn starting(plan: Plan) {
  require plan.start.is_sound()
  require every name: Name { plan.draft.officials.get(name) == plan.start.known.get(name) }
  claim plan.has_sound_links()
}

proof fn carrying_out(plan: Plan, later: AllLinks, on_file: [Name]) {
  require plan.is_sound(), is_permutation(on_file, plan.names())
  require every each: Link {
    later.has(each) == (plan.start.is_unread(each) or has_link(plan.draft.officials, each))
  }

  claim later.are_flat() and later.are_among(on_file)
  claim plan.start.links.stay_together_in(later)
}
