// A character that can't be seen, as pasted text often has, would let a car or a part be listed
// twice. Its results would then be split, and a part that didn't fit could still be suggested.
import calls
import unicode

const no_break_space = '\u{a0}'
const blank_in_braille = '\u{2800}'
const picture_placeholder = '\u{fffc}'

fn is_hidden(character: Char) -> Bool {
  unicode.is_default_ignorable(character)
    or character == blank_in_braille
    or character == picture_placeholder
    or not (unicode.is_printable(character) or character == no_break_space)
}

// A name that's already `saved` may stay as it is, since results may have locked it.
pub fn check_name(name: Str, saved: Text?) {
  if saved != name and name.chars.any(character => is_hidden(character)) {
    fail calls.invalid("That name has a hidden character. Type it again, without pasting.")
  }
}
