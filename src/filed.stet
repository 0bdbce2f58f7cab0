// Says which name on file a typed name means, just as `add` would report it.
import ./names { Name }
import ./pager { Pager, file_is_faithful }
import ./tree { Spellings }

// This only knows about the names that were looked up.
pub type Filed { spellings: Spellings, legacy: Set<Name> }

pub spec fn Filed.agrees_with(self, on_file: [Name], typed: [Name]) -> Bool {
  tree.are_spellings_among(@spellings, on_file, typed)
    and every form in @legacy { on_file.has(form) }
}

// The order of a look-up's two searches. It only decides which of two damaged blocks is reported.
pub type Order = letters_first | legacy_first

pub fn look_up(register: Pager, typed: [Name], order: Order = :letters_first) -> Filed {
  claim if succeeds and register.is_sound() and file_is_faithful() {
    result.agrees_with(register.on_file(), typed)
  }

  // A legacy name comes before its look-alike.
  claim if succeeds and register.is_sound() and file_is_faithful() {
    every name in typed {
      if names.legacy_form(name.spelling) is some(form) and register.on_file().has(form) {
        result.get(name) == form
      }
    }
  }

  forms = typed.filter_map(name => names.legacy_form(name.spelling))
  match order {
    :letters_first => {
      spellings = tree.spellings_among(register, typed)
      Filed { spellings, legacy: tree.on_file_among(register, forms) }
    }
    :legacy_first => {
      legacy = tree.on_file_among(register, forms)
      Filed { spellings: tree.spellings_among(register, typed), legacy }
    }
  }
}

pub fn Filed.get(self, typed: Name) -> Name? {
  if names.legacy_form(typed.spelling) is some(form) and @legacy.has(form) { return form }
  Name { spelling: try @spellings.get(typed.letters), letters: typed.letters }
}

// Counts a name as on file from now on.
pub fn Filed.add(edit self, name: Name) { @spellings[name.letters] = name.spelling }
