// Decides which name a typist means. That's the one with the same visible letters, unless one of
// two rules finds a legacy name on file, which then comes before its look-alike.
//
// `add`'s rule goes by the spelling that would be filed, where only the joiners are left of the
// invisible characters. So no spelling is filed twice. It's used by `add`, `link`, `unlink` and
// `villages`, and for the new name of a `rename`.
//
// `remove`'s rule goes by the text as it was typed, with all of its invisible characters. So every
// name can be reached as it's listed. It's used by `remove`.
//
// The old name of a `rename` is a legacy one if either rule says so, and `remove`'s is asked first.
import ./names { Name, Problem }
import ./pager { Pager, file_is_faithful }
import ./tree { Spellings }

// What `add`'s rule needs of the register. It only knows about the names that were looked up.
pub type Filed { spellings: Spellings, legacy: Set<Name> }

pub spec fn Filed.agrees_with(self, on_file: [Name], typed: [Name]) -> Bool {
  tree.are_spellings_among(@spellings, on_file, typed)
    and every form in @legacy { on_file.has(form) }
}

// The order of a look-up's two searches. It only decides which of two damaged blocks is reported.
pub type Order = letters_first | legacy_first

pub fn by_add_rule(register: Pager, typed: [Name], order: Order = :letters_first) -> Filed {
  claim if succeeds and register.is_sound() and file_is_faithful() {
    result.agrees_with(register.on_file(), typed)
  }

  // A legacy name comes before its look-alike.
  claim if succeeds and register.is_sound() and file_is_faithful() {
    every name in typed {
      if names.legacy_form(name.spelling) is some(form) and register.on_file().has(form) {
        result.get(name) == form
      }
    }
  }

  forms = typed.filter_map(name => names.legacy_form(name.spelling))
  match order {
    :letters_first => {
      spellings = tree.spellings_among(register, typed)
      Filed { spellings, legacy: tree.on_file_among(register, forms) }
    }
    :legacy_first => {
      legacy = tree.on_file_among(register, forms)
      Filed { spellings: tree.spellings_among(register, typed), legacy }
    }
  }
}

// This is `add`'s rule. It returns none for a name that isn't on file.
pub fn Filed.get(self, typed: Name) -> Name? {
  if not @legacy.is_empty()
      and names.legacy_form(typed.spelling) is some(form)
      and @legacy.has(form) {
    return form
  }

  Name { spelling: try @spellings.get(typed.letters), letters: typed.letters }
}

// Counts a name as on file from now on.
pub fn Filed.add(edit self, name: Name) { @spellings[name.letters] = name.spelling }

// A typed name, as `remove`'s rule needs it.
pub type Request { legacy_forms: List<Name>, usual: Name, is_from_list: Bool = false }

pub spec fn Request.may_mean(self, name: Name, on_file: [Name]) -> Bool {
  if any form in @legacy_forms { on_file.has(form) } {
    @legacy_forms.has(name) and on_file.has(name)
  } else {
    @usual == name
  }
}

pub fn by_remove_rule(register: Pager, request: Request) -> Name {
  request.name_meant(tree.on_file_among(register, request.legacy_forms))
}

// They're all settled before any is removed, so a repeated request can't reach a look-alike.
pub fn each_by_remove_rule(register: Pager, requests: [Request]) -> List<Name> {
  // A request for a legacy name that's on file never reaches its look-alike.
  claim if succeeds and register.is_sound() and file_is_faithful() {
    every name in result {
      any request in requests {
        request.may_mean(name, register.on_file())
          and not (request.is_from_list and name.is_blank())
      }
    }
  }

  legacy = tree.on_file_among(register, requests.flat_map(request => request.legacy_forms))
  requests.filter_map(request => {
    name = request.name_meant(legacy)

    // A list's blank line is skipped, unless it was found on file as a legacy name.
    if request.is_from_list and name.is_blank() { none } else { some(name) }
  })
}

// This is `remove`'s rule. The usual name may not be on file.
fn Request.name_meant(self, legacy: Set<Name>) -> Name {
  if @legacy_forms.find_where(form => legacy.has(form)) is some(at) {
    @legacy_forms[at]
  } else {
    @usual
  }
}

// An argument of `remove` may have any length, or nothing but invisible characters.
pub fn parse_argument(typed: [u8]) -> Request {
  text = names.decode(typed)
  (usual, legacy_forms) = (names.of_any_length(text), legacy_forms_of([text]))
  if usual.is_blank() and legacy_forms.is_empty() { fail Problem.blank }
  Request { legacy_forms, usual }
}

// The old name of a `rename` can't be blank or overlong.
pub fn parse_valid_argument(typed: [u8]) -> Request {
  request = parse_argument(typed)
  names.check_length(request.usual)
  request
}

const byte_order_mark = "\u{feff}"

pub fn parse_line(typed: [u8]) -> Request {
  line = names.decode(typed)
  usual = names.of_any_length(line)

  // Marks at the start may be the name's own, the file's, or those of several lists that were
  // joined.
  var readings: List<Str> = [line, line.trim_prefix(byte_order_mark), without_marks(line)]
  readings.dedup()
  Request { legacy_forms: legacy_forms_of(readings), usual, is_from_list: true }
}

fn legacy_forms_of(readings: [Str]) -> List<Name> {
  readings.filter_map(text => names.legacy_form(names.tidy(text)))
}

fn without_marks(line: Str) -> Str {
  var rest = line
  while rest.strip_prefix(byte_order_mark) is some(after) { rest = after }
  rest
}
