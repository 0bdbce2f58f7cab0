test "capitals, spacing and the way that a mark was typed don't make a new name" {
  expect parse("  Sawai \t MADHOPUR\u{a0}")
    == Name { spelling: "Sawai MADHOPUR", letters: "sawai madhopur".char_list() }

  expect parse("Ra\u{304}mpur") == parse("Rāmpur")
  expect parse("\u{95e}तेहपुर") == parse("फ\u{93c}तेहपुर")
}

test "a vowel sign is a letter, and a joiner is kept" {
  expect parse("रामपुर").letters.size == 6 and parse("Ra\u{304}mpur").letters.size == 6
  expect parse("कर्\u{200d}हाड").letters != parse("कर्हाड").letters
}

test "what can't be printed as a name is refused" {
  expect parse(" \t") fails :blank
  expect parse("Ram\u{1b}[2Jpur") fails :control_character
  expect parse([0xff]) fails :not_utf8
}

test "a name that's printed can be typed back in" (typed: Text) {
  name = parse(typed) catch _ { return }
  expect parse(name.spelling) == name
}

test "inside a name, a tab is a space, and every other control or line break is refused" {
  for code in 0..0x3100 {
    c = Char.of(u32(code)) else panic("these are all below the surrogates")
    kind = unicode.category(c)
    if c == '\t' or kind is :space_separator {
      expect parse("a{c}b").spelling == "a b"
    } else if kind is :control | :line_separator | :paragraph_separator {
      expect parse("a{c}b") fails Problem(_)
    } else {
      expect parse("a{c}b").spelling == unicode.nfc("a{c}b")
    }
  }
}
