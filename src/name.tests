import ./gym { named }

test "a name is 1 to 10 letters or digits, in any script" {
  text = each("A", "7", "Ben2", "Alexandria", "José", "Александра", "李娜", "प्रिया", "Ọ̀ṣun")
  expect named(text).text == text
}

test "anything else is refused" {
  text = each("", "?", "Maximiliano", "Ana Maria", " Ana", "Jo-Ann", "Ana:140", "A\x1b", "💪")
  expect parse(text) is none
}

test "so is a lone accent, or a character that can't be seen" {
  expect parse(each("\u{301}", "\u{3164}", "Ana\u{200b}", "Ana\u{fe0f}")) is none
}

test "capitals don't matter, and nor does how an accent is encoded" {
  expect named("José").is_same(named(each("josé", "JOSÉ", "Jose\u{301}")))
  expect not named("José").is_same(named("Jose"))
  expect parse("e\u{301}".repeat(10)) is not none and parse("e\u{301}".repeat(11)) is none
}

test "no name is wider than 20 columns" (first: Char, other: Char, count: u8) {
  name = parse("{first}" + "{other}".repeat(Int(count) % 24)) else return
  expect unicode.display_width(name.text) <= 20
}
