// Says which name on file a typed name means, just as `add` would report it.
import ./names { Name }
import ./pager { Pager }
import ./tree { Spellings }

// This only knows about the names that were looked up.
pub type Filed { spellings: Spellings, legacy: Set<Name> }

pub fn look_up(register: Pager, typed: [Name]) -> Filed {
  Filed {
    spellings: tree.spellings_among(register, typed),
    legacy: tree.on_file_among(
      register,
      typed.filter_map(name => names.legacy_form(name.spelling)),
    ),
  }
}

pub fn Filed.get(self, typed: Name) -> Name? {
  if names.legacy_form(typed.spelling) is some(form) and @legacy.has(form) { return form }
  Name { spelling: try @spellings.get(typed.letters), letters: typed.letters }
}

// Counts a name as on file from now on.
pub fn Filed.add(edit self, name: Name) { @spellings[name.letters] = name.spelling }
