// Which characters a person can see. Editors and input methods add the others unasked.
import unicode

// A control character, a direction mark, a zero-width space or the like.
fn is_invisible(c: Char) -> Bool { c.is_unsafe_to_print() or unicode.is_default_ignorable(c) }

// The text shows a reader something more than a gap.
pub fn is_legible(text: Str) -> Bool {
  text.chars.any(c => not c.is_space() and not is_invisible(c))
}

// A name with an invisible character would look the same as one without it.
pub spec fn hides_nothing(name: Str) -> Bool {
  every c in name.chars { not is_invisible(c) }
}
