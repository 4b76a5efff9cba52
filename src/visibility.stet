// Tells whether a text is empty to a reader, and whether a name hides a character. Editors and
// input methods add invisible ones unasked.
import unicode

// A control character, a direction mark, a zero-width space or the like.
fn is_invisible(c: Char) -> Bool { c.is_unsafe_to_print() or unicode.is_default_ignorable(c) }

// The text shows a reader something more than a gap.
pub fn is_legible(text: Str) -> Bool {
  text.chars.any(c => not c.is_space() and not is_invisible(c))
}

// A name with an invisible character would look the same as one without it.
pub spec fn hides_nothing(name: Str) -> Bool {
  every c in name.char_list() { not is_invisible(c) }
}

// Returns the code of the first invisible character, such as U+200B, for a person to search for.
pub fn hidden_in(name: Str) -> Text? {
  claim (result is none) == hides_nothing(name)

  hidden = try name.chars.first_where(c => is_invisible(c))
  "U+{Int(hidden).hex(4).upper_ascii()}"
}
