// Works out which names a typist means to remove, and which of those may go. A legacy name that's
// given just as it's listed comes before the look-alike that has its visible letters.
import ./links { Link }
import ./model { AllLinks }
import ./names { Name, Problem }
import ./pager { Pager, file_is_faithful, index_is_faithful }
import ./tree { Spellings, has_letters }

// It means the first legacy form that's on file, or else the usual name.
pub data Request { legacy_forms: List<Name>, usual: Name? }

const byte_order_mark = "\u{feff}"

pub fn parse_argument(typed: [u8]) -> Request {
  text = names.decode(typed)
  (usual, legacy_forms) = (names.of_any_length(text), legacy_forms_of([text]))
  if usual.is_blank() and legacy_forms.is_empty() { fail Problem.blank }
  Request { legacy_forms, usual }
}

// A blank line means nothing, unless it's on file.
pub fn parse_line(typed: [u8]) -> Request {
  line = names.decode(typed)
  name = names.of_any_length(line)

  // Marks at the start may be the name's own, the file's, or those of several lists that were
  // joined.
  var readings: List<Str> = [line, line.trim_prefix(byte_order_mark), without_marks(line)]
  readings.dedup()
  Request {
    legacy_forms: legacy_forms_of(readings),
    usual: if name.is_blank() { none } else { name },
  }
}

fn legacy_forms_of(readings: [Str]) -> List<Name> {
  readings.filter_map(text => names.legacy_form(names.tidy(text)))
}

fn without_marks(line: Str) -> Str {
  var rest = line
  while rest.strip_prefix(byte_order_mark) is some(after) { rest = after }
  rest
}

// They're all settled before any is removed, so a repeated request can't reach a look-alike.
pub fn names_meant(register: Pager, requests: [Request]) -> List<Name> {
  // A request for a legacy name that's on file never reaches its look-alike.
  claim if succeeds and register.is_sound() and file_is_faithful() {
    every name in result {
      any request in requests { request.may_mean(name, register.on_file()) }
    }
  }

  legacy = tree.on_file_among(register, requests.flat_map(request => request.legacy_forms))
  requests.filter_map(request => request.name_meant(legacy))
}

fn Request.name_meant(self, legacy: Set<Name>) -> Name? {
  if @legacy_forms.find_where(form => legacy.has(form)) is some(at) {
    @legacy_forms[at]
  } else {
    @usual
  }
}

pub spec fn Request.may_mean(self, name: Name, on_file: [Name]) -> Bool {
  if any form in @legacy_forms { on_file.has(form) } {
    @legacy_forms.has(name) and on_file.has(name)
  } else {
    @usual == name
  }
}

pub type Fate = removed(Text) | has_variants(Text) | not_on_file

// Takes names off file with their links, and returns what became of each in turn.
pub fn remove(edit register: Pager, batch: [Name]) -> List<Fate> {
  spec was = old register
  claim if succeeds and was.is_soundly_linked() and file_is_faithful() and index_is_faithful() {
    register.is_soundly_linked() and every name: Name {
      register.on_file().has(name)
        == (was.on_file().has(name)
          and (not has_letters(batch, name.letters) or is_official(register.links, name.letters)))
    }
  }

  // Only the links of the batch's own variants go.
  claim if succeeds and index_is_faithful() {
    every link: Link {
      register.links.has(link)
        == (was.links.has(link) and not has_letters(batch, link.variant.letters))
    }
  }

  dropped = register.links_at(:variant, batch)
  staying = officials_left(register.links_at(:official, batch), Set.of(dropped))
  register.change_links(dropped, [])
  removed = tree.remove(edit register, batch.filter(name => not staying.has(name.letters)))
  fates(batch, staying, removed)
}

spec fn is_official(all: AllLinks, letters: [Char]) -> Bool {
  any link: Link { all.has(link) and link.official.letters == letters }
}

// The official names of those links that aren't dropped.
fn officials_left(found: [Link], dropped: Set<Link>) -> Spellings {
  claim every letters: List<Char> {
    result.has(letters)
      == any link in found { not dropped.has(link) and link.official.letters == letters }
  }

  left = found.filter(link => not dropped.has(link))
  Map.of(left, link => (link.official.letters, link.official.spelling))
}

// `removed` has the tree's answer for each name that isn't staying.
fn fates(batch: [Name], staying: Spellings, removed: [Text?]) -> List<Fate> {
  var answered = 0
  batch.map(name => {
    if staying.get(name.letters) is some(spelling) { return Fate.has_variants(spelling) }
    answered += 1
    if removed[answered - 1] is some(spelling) { Fate.removed(spelling) } else { Fate.not_on_file }
  })
}
