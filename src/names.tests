import random

test "capitals, spacing and the way that a mark was typed don't make a new name" {
  expect parse(" \tSawai   MADHOPUR\u{a0}")
    == Name { spelling: "Sawai MADHOPUR", letters: "sawai madhopur".char_list() }

  expect parse("Ra\u{304}mpur") == parse("Rāmpur")
  expect parse("\u{95e}तेहपुर") == parse("फ\u{93c}तेहपुर")
}

test "a vowel sign is a letter, and a joiner isn't" {
  expect parse("रामपुर").letters.size == 6 and parse("Ra\u{304}mpur").letters.size == 6
  expect parse("कर्\u{200d}हाड").letters == parse("कर्हाड").letters
}

test "what can't be printed as a name is refused" {
  expect parse(" \t") fails :blank
  expect parse("Ram\u{1b}[2Jpur") fails :control_character
  expect parse([0xff]) fails :not_utf8
}

test "a name that's printed can be typed back in" (typed: Text) {
  name = parse(typed) catch _ { return }
  expect parse(name.spelling) == name
}

test "inside a name, any space is a plain one, and every control or line break is refused" {
  for code in 0..0x3100 {
    c = Char.of(u32(code)) else panic("these are all below the surrogates")
    kind = unicode.category(c)
    if kind is :space_separator {
      expect parse("a{c}b").spelling == "a b"
    } else if kind is :control | :line_separator | :paragraph_separator {
      expect parse("a{c}b") fails Problem(_)
    } else if unicode.is_default_ignorable(c) and code is not 0x200c | 0x200d {
      expect parse("a{c}b").spelling == "ab"
    } else {
      expect parse("a{c}b").spelling == unicode.nfc("a{c}b")
    }
  }
}

// All that decides which name was typed, or why it's refused.
type Reading = letters(List<Char>) | refused(Problem)

fn reading(typed: Str) -> Reading {
  name = parse(typed) catch problem { return :refused(problem) }
  :letters(name.letters)
}

test "no invisible character is a letter, and only the joiners stay in a spelling" {
  for code in 0..=0x10ffff {
    c = Char.of(u32(code)) else continue
    if not unicode.is_default_ignorable(c) { continue }
    typed = "{c} Ra{c}\u{304}m {c} pur{c}"
    spelling = if code is 0x200c | 0x200d { typed } else { "Rām pur" }
    expect parse(typed) == Name { spelling, letters: "rām pur".char_list() }
    expect parse("{c} {c}") fails :blank
  }
}

// These are tidied, composed, reordered, folded or refused, depending on their neighbours.
const touchy = "aAßΣन\u{93c}\u{94d}\u{304}\u{323}\u{345}\u{9c7}\u{9be}\u{1100}\u{1161}  \t\r\u{1b}"
const unseen = "\u{ad}\u{34f}\u{1160}\u{200b}\u{200c}\u{200d}\u{200e}\u{fe0f}\u{feff}\u{e0041}"

test "invisible characters, wherever they're put, don't change how a name is read" (seed: u32) {
  var rng = random.new(seed)
  (visible, invisible) = (touchy.char_list(), unseen.char_list())
  for _ in 0..50 {
    var typed = List.filled_by(rng.below(7), _ => visible[rng.below(visible.size)])
    plain = reading(Text.from_chars(typed))
    for _ in 0..4 {
      typed.insert(rng.below(typed.size + 1), invisible[rng.below(invisible.size)])
      expect reading(Text.from_chars(typed)) == plain
    }

    name = parse(Text.from_chars(typed)) catch _ { continue }
    expect parse(name.spelling) == name
  }
}

test "no name is read as a legacy one, but any invisible character gives it a legacy form" {
  for code in 0..=0x10ffff {
    c = Char.of(u32(code)) else continue
    name = parse("a{c}") catch _ { continue }
    expect not name.is_legacy()
    expect (legacy_form("a{c}") is not none) == unicode.is_default_ignorable(c)
  }
}

test "the limit counts letters as edits do, however they were typed" {
  letter = each("a", "र", "𑀓", "a\u{304}", "a\u{200d}\u{304}", "\u{200b}a\u{200c}")
  pair = each("bb", " \u{a0} b", " \u{200d} b", "ß", "\u{95e}")
  longest = " {letter.repeat(98)}{pair}"
  expect parse("{longest} ").letters.size == 100
  expect reading("{longest}c") is :refused(_)
}

test "a row is read as its only cell that isn't blank, and is refused if it has two" (seed: u32) {
  var rng = random.new(seed)
  alphabet = "aर\u{304}\" \u{a0}\t\t\t\u{200b}\u{200d}\u{feff}".char_list()
  for _ in 0..50 {
    row = Text.from_chars(List.filled_by(rng.below(8), _ => alphabet[rng.below(alphabet.size)]))
    match row.split('\t').map(cell => reading(cell)).filter(cell => cell is not :refused(:blank)) {
      [] => expect reading(row) == :refused(:blank)
      [cell] => expect reading(row) == cell
      else => expect reading(row) == :refused(:tab)
    }
  }
}
