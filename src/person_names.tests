import ./helpers/imitations { imitations }

test "no imitation is both plain and told apart from the name" {
  for name in imitations { expect not is_plain(name) or look(name) == look("Yoel") }
}

test "ordinary names are plain, and are told apart" {
  names = [
    "Yoel",
    "Joel",
    "Yoel 2",
    "Yoel P.",
    "Yoel (Cerro)",
    "Ñico Argüelles-Peña",
    "Ramo\u{301}n",
    "O\u{2019}Farrill",
    "Raúl \u{201c}el Chino\u{201d}, hijo",
    "Søren Nguyễn",
  ]

  for name in names { expect is_plain(name) }
  expect Set.of(names.map(name => look(name))).size == names.size
}

test "a name needs a letter" {
  expect not is_plain(each("", " ", "\u{a0}", "\u{200b}", "\u{301}", "...", "57"))
}

test "no character that's invisible, or is a control, can be in a name" {
  for code in 0..0xe1000 {
    character = Char.of(code) else continue
    if unicode.is_default_ignorable(character)
        or unicode.category(character) is :control | :format {
      expect not is_plain("Yo{character}el")
    }
  }
}

// This goes by Unicode's own tables, and not by what a search would take the character for.
test "a name has only Latin letters, the digits 0 to 9, punctuation and the ordinary space" {
  var others = List<Text>()
  for code in 0..0xe1000 {
    character = Char.of(code) else continue
    is_expected = character is ' ' | '0'..='9'
      or unicode.script(character) is :latin
      or unicode.is_punctuation_or_symbol(character)
      or character is '\u{2bb}' | '\u{2bc}'  // Unicode counts these apostrophes as letters.
    if not is_expected and is_plain("Yoel {character} Pérez") { others.push(code.hex(4)) }
  }

  expect others == []
}
