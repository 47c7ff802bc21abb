// Readers go by the name beside a result, so two people's names must never look alike.
import text_search
import unicode

const punctuation = ".,-'\"()"

// Whether a name has a letter, and nothing but Latin letters, digits and simple punctuation.
// Unicode has too many characters that hide, reorder or imitate others to list them, so this lists
// the rest.
pub fn is_plain(name: Str) -> Bool {
  var has_letter = false
  for character in unicode.nfc(name).chars {
    bare = text_search.fold("{character}")
    is_letter = not bare.is_empty() and bare.bytes.all(byte => byte is 'a'..='z')
    is_punctuation = bare.size == 1 and punctuation.has(bare[0])

    // A space or a digit has to be the ordinary one, since those that fold to it can look very
    // different.
    if not (is_letter or is_punctuation or character is ' ' | '0'..='9') { return false }
    if is_letter { has_letter = true }
  }

  has_letter
}

// What a name looks like at a glance. It leaves out case, accents, spaces and punctuation, and
// doesn't tell I from l or 1, or O from 0, since many typefaces don't.
pub fn look(name: Str) -> Text {
  var shapes = ""
  for character in text_search.fold(name).chars {
    match character {
      'i' | '1' => shapes.add("l")
      '0' => shapes.add("o")
      'a'..='z' | '2'..='9' => shapes.push_char(character)
      else => {}
    }
  }

  shapes
}
