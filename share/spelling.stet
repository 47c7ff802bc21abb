// Which spellings of a car, a kind or a part count as one name, in the lists and in a search.
import text_search
import unicode

// Two names with the same key would be taken for the same thing. A dash counts as a space, and a
// space between a letter and a digit is left out. One between digits stays, as 1 1/16 isn't 11/16.
pub fn name_key(name: Str) -> Text {
  var key = "", last: Char? = none, has_gap = false
  for character in text_search.fold(unicode.trim(name)).chars {
    if character.is_space() or is_dash(character) {
      has_gap = true
      continue
    }

    if has_gap and last is some(before) and not are_letter_and_digit(before, character) {
      key.add(" ")
    }

    key.push_char(character)
    (last, has_gap) = (character, false)
  }

  key
}

// Unicode puts the hyphen bullet, the swung dash and the minus signs in other categories.
fn is_dash(character: Char) -> Bool {
  unicode.category(character) is :dash_punctuation
    or character is '\u{2043}' | '\u{2053}' | '\u{207b}' | '\u{208b}' | '\u{2212}'
}

fn are_letter_and_digit(a: Char, b: Char) -> Bool {
  (unicode.is_letter(a) and unicode.is_digit(b)) or (unicode.is_digit(a) and unicode.is_letter(b))
}

expect name_key("  Bomba  de AGUA ") == name_key("bomba de água")
expect name_key("Lada 2107") != name_key("Lada 2106")

// What someone typed, cut at its spaces and dashes. Each piece is looked for by itself.
pub type SearchTerm { pieces: Set<Text> }

pub fn SearchTerm.new(typed: Str) -> SearchTerm {
  var spaced = ""
  for character in text_search.fold(typed).chars {
    spaced.push_char(if character.is_space() or is_dash(character) { ' ' } else { character })
  }

  SearchTerm { pieces: Set.of(spaced.words().list().map(piece => Text(piece))) }
}

// `key` is a `name_key`, which has lost the gaps that don't matter.
pub fn SearchTerm.is_in(self, key: Str) -> Bool { @pieces.all(piece => key.contains(piece)) }

// A data table only finds a word as it's written. So a row also gives it this to search, which has
// those of the search's words that are in its name under any spelling.
pub fn words_found(words: [Text], name: Str) -> Text {
  key = name_key(name)
  words.filter(word => SearchTerm(word).is_in(key)).join(" ")
}
