// Which spellings of a car, a kind or a part count as one name, in the lists and in a search.
import text_search
import unicode

// Two names with the same key would be taken for the same thing. A dash counts as a space, and a
// space between a letter and a digit is left out. One between digits stays, as 1 1/16 isn't 11/16.
pub fn name_key(name: Str) -> Text {
  var key = "", last: Char? = none, has_gap = false
  for character in text_search.fold(unicode.trim(name)).chars {
    if character.is_space() or is_dash(character) {
      has_gap = true
      continue
    }

    if has_gap and last is some(before) and not are_letter_and_digit(before, character) {
      key.add(" ")
    }

    key.push_char(character)
    (last, has_gap) = (character, false)
  }

  key
}

// Unicode puts the hyphen bullet, the swung dash and the minus signs in other categories.
fn is_dash(character: Char) -> Bool {
  unicode.category(character) is :dash_punctuation
    or character is '\u{2043}' | '\u{2053}' | '\u{207b}' | '\u{208b}' | '\u{2212}'
}

fn are_letter_and_digit(a: Char, b: Char) -> Bool {
  (unicode.is_letter(a) and unicode.is_digit(b)) or (unicode.is_digit(a) and unicode.is_letter(b))
}

expect name_key("  Bomba  de AGUA ") == name_key("bomba de água")
expect name_key("Lada 2107") != name_key("Lada 2106")

// ## Searching

// What a search looks through. Its fields are private, so a name can't get in without its key.
pub type Searchable { name_keys: Text, folded_text: Text }

// `names` can be found under any spelling, and `text` only as it's written.
pub fn Searchable.new(names: [Str], text: Str = "") -> Searchable {
  Searchable {
    name_keys: names.map(name => name_key(name)).join(" "),
    folded_text: text_search.fold(text),
  }
}

// A key has lost the gaps that don't matter. So a word is cut into `pieces` at its spaces and
// dashes, and each is looked for by itself.
type Word { written: Text, pieces: Set<Text> }

fn Word.new(typed: Str) -> Word {
  written = text_search.fold(typed)
  var spaced = ""
  for character in written.chars {
    spaced.push_char(if character.is_space() or is_dash(character) { ' ' } else { character })
  }

  Word { written, pieces: Set.of(spaced.words().list().map(piece => Text(piece))) }
}

fn Word.is_in(self, searched: Searchable) -> Bool {
  searched.folded_text.contains(@written)
    or @pieces.all(piece => searched.name_keys.contains(piece))
}

// The words that someone typed.
pub type Search { words: List<Word> }

pub fn Search.new(words: [Text]) -> Search { Search { words: words.map(word => Word(word)) } }

// Whether every word is there.
pub fn Search.finds(self, searched: Searchable) -> Bool { @words.all(word => word.is_in(searched)) }

// A data table does its own searching, and only finds a word as it's written. So each row is given
// this text in a field that the table also searches: the typed words that are in the row's name.
pub fn Search.words_in(self, name: Str) -> Text {
  if @words.is_empty() { return "" }
  searched = Searchable([name])
  @words.filter(word => word.is_in(searched)).map(word => word.written).join(" ")
}
