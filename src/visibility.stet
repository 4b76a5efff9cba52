// Which characters a person can see. Editors and input methods add the others unasked.
import unicode

// A control character, a direction mark, a zero-width space or the like.
fn is_invisible(c: Char) -> Bool { c.is_unsafe_to_print() or unicode.is_default_ignorable(c) }

// The text shows a reader something more than a gap.
pub fn is_legible(text: Str) -> Bool {
  text.chars.any(c => not c.is_space() and not is_invisible(c))
}

// A name with an invisible character would look the same as one without it.
pub spec fn hides_nothing(name: Str) -> Bool {
  every c in name.char_list() { not is_invisible(c) }
}

// Returns the code of the first invisible character, such as U+200B, for a person to search for.
pub fn hidden_in(name: Str) -> Text? {
  claim (result is none) == hides_nothing(name)

  hidden = try name.char_list().first_where(c => is_invisible(c))
  "U+{Int(hidden).hex(4).upper_ascii()}"
}

// Translators put these around a placeholder on purpose.
pub fn is_embedding_or_isolate(c: Char) -> Bool {
  c is '\u{202a}'..='\u{202c}' | '\u{2066}'..='\u{2069}'
}

fn is_direction_mark(c: Char) -> Bool { c is '\u{61c}' | '\u{200e}' | '\u{200f}' }

// The text has a control character or a direction override. The other direction controls only
// order their own line, and correct Arabic and Hebrew need them.
pub fn acts_on_terminal(text: Str) -> Bool {
  text.chars.any(
    c => c.is_unsafe_to_print() and not is_direction_mark(c) and not is_embedding_or_isolate(c)
  )
}
