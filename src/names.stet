// What counts as a name, and which letters it's compared by.
import unicode

// Two names with the same letters are the same name. The letters are saved beside the spelling, so
// that a later version of Unicode can't change a distance that a page has recorded.
pub data Name { spelling: Text, letters: List<Char> }

pub table Problem   | message: Str {
  not_utf8          | "isn't UTF-8"
  blank             | "is blank"
  line_break        | "has a line break in it"
  control_character | "has a control character"
}

// Reads a name as it was typed, with one space between its words.
pub fn parse(typed: [u8]) -> Name {
  text = typed.utf8() else fail Problem.not_utf8
  if unicode.trim(text).chars.any(is_line_break) { fail Problem.line_break }
  spelling = unicode.nfc(unicode.words(text).join(" "))
  if spelling.is_empty() { fail Problem.blank }
  if spelling.chars.any(is_control) { fail Problem.control_character }
  Name { spelling, letters: unicode.name_key(spelling).char_list() }
}

fn is_line_break(c: Char) -> Bool { c is '\n'..='\r' | '\u{85}' | '\u{2028}' | '\u{2029}' }
fn is_control(c: Char) -> Bool { c is '\u{0}'..='\u{1f}' | '\u{7f}'..='\u{9f}' }
