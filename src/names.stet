// What counts as a name, and which letters it's compared by.
import unicode

// Two names with the same letters are the same name. The letters are saved beside the spelling, so
// that a later version of Unicode can't change a distance that a page has recorded.
pub data Name { spelling: Text, letters: List<Char> }

const max_letters = 100

// Earlier builds had no limit, so a name that's on file may not be one of these.
pub type ValidName = Name where 1 <= it.letters.size <= max_letters

pub table Problem   | message: Str {
  not_utf8          | "isn't UTF-8"
  blank             | "is blank"
  too_long          | "has more than 100 letters"
  tab               | "has a tab in it"
  line_break        | "has a line break in it"
  control_character | "has a control character"
  blank_official    | "has names, but its official name is blank"
}

pub fn Name.is_blank(self) -> Bool { @letters.is_empty() }

pub fn Name.is_legacy(self) -> Bool {
  @letters.size > max_letters or @letters.any(unicode.is_default_ignorable)
}

// Reads a name to add or to find.
pub fn parse(typed: [u8]) -> ValidName {
  name = of_any_length(decode(typed))
  check_length(name)
  name
}

pub fn check_length(name: Name) {
  claim succeeds == (1 <= name.letters.size <= max_letters)

  if name.is_blank() { fail Problem.blank }
  if name.letters.size > max_letters { fail Problem.too_long }
}

pub fn decode(typed: [u8]) -> Str { typed.utf8() else fail Problem.not_utf8 }

// Only the visible characters decide the letters, and whether the name is refused.
pub fn of_any_length(text: Str) -> Name {
  letters = parse_letters(without(text, unicode.is_default_ignorable))
  Name { spelling: tidy(without(text, is_dropped_from_spelling)), letters }
}

// If two texts differ only in invisible characters, both are refused or both have the same letters.
pub proof fn invisible_characters_are_ignored(a: Str, b: Str) {
  require a.char_list().filter(c => not unicode.is_default_ignorable(c))
    == b.char_list().filter(c => not unicode.is_default_ignorable(c))

  claim (some(parse(a).letters) catch _ { none }) == (some(parse(b).letters) catch _ { none })
}

// Earlier builds took invisible characters for letters. If the spelling has any, this is the name
// that they would have put on file.
pub fn legacy_form(spelling: Str) -> Name? {
  claim if result is some(form) { form.is_legacy() }

  // Most spellings have none, so their letters needn't be worked out.
  if not spelling.chars.any(unicode.is_default_ignorable) { return none }
  name = Name { spelling, letters: unicode.name_key(spelling).char_list() }
  if name.is_legacy() { name } else { none }
}

fn parse_letters(visible: Str) -> List<Char> {
  trimmed = unicode.trim(visible)
  if trimmed.has('\t') { fail Problem.tab }
  if trimmed.chars.any(is_line_break) { fail Problem.line_break }
  tidied = tidy(visible)
  if tidied.chars.any(is_control) { fail Problem.control_character }
  unicode.name_key(tidied).char_list()
}

// Composes the text, with one space between its words.
pub fn tidy(text: Str) -> Text { unicode.nfc(unicode.words(text).join(" ")) }

fn without(text: Str, is_dropped: fn(Char) -> Bool) -> Text {
  Text.from_chars(text.char_list().filter(c => not is_dropped(c)))
}

// The two joiners stay, since they can change how a word is drawn.
fn is_dropped_from_spelling(c: Char) -> Bool {
  unicode.is_default_ignorable(c) and c is not '\u{200c}' | '\u{200d}'
}

fn is_line_break(c: Char) -> Bool { c is '\n'..='\r' | '\u{85}' | '\u{2028}' | '\u{2029}' }
fn is_control(c: Char) -> Bool { c is '\u{0}'..='\u{1f}' | '\u{7f}'..='\u{9f}' }
