// Makes text safe to print. Catalogs, sheets and file names come from other people, so nothing in
// them may act on the terminal. The ways differ in what becomes of a direction control:
//
//                                     marks      embeddings, isolates   overrides, other controls
//     marked    a problem or a name   U+FFFD     U+FFFD                 U+FFFD
//     readable  a message's text      left out   left out               U+FFFD
//     aligned   any cell              left out   U+FFFD                 U+FFFD
//
// A line to fill goes back into its file, so it's never cleaned. It's left empty instead, if its
// text `acts_on_terminal`.
import printf
import unicode

// Hides nothing, since in a problem's line a direction control may be the very mistake.
pub fn marked(text: Str) -> Text { printf.replace_control_chars(text) }

pub fn line(text: Str) -> Text { marked(text) + "\n" }

// Correct Arabic and Hebrew need direction controls, which `marked` would show as damage.
pub fn readable(text: Str) -> Text {
  if not text.chars.any(c => c.is_unsafe_to_print()) { return text }

  marked(Text.from_chars(text.char_list().filter(c => not only_orders_its_line(c))))
}

// Lines the cells up in indented rows. Make a message's text `readable` first.
pub fn aligned(rows: [List<Text>]) -> Text {
  claim result.is_empty() or result.ends_with("\n")

  unicode.format_table(rows, []).lines().map(row => "  {row}\n").join("")
}

// The text has a character that even `readable` shows as U+FFFD.
pub fn acts_on_terminal(text: Str) -> Bool {
  text.chars.any(c => c.is_unsafe_to_print() and not only_orders_its_line(c))
}

fn only_orders_its_line(c: Char) -> Bool { is_direction_mark(c) or is_embedding_or_isolate(c) }

fn is_direction_mark(c: Char) -> Bool { c is '\u{61c}' | '\u{200e}' | '\u{200f}' }

// Translators put these around a placeholder on purpose.
fn is_embedding_or_isolate(c: Char) -> Bool {
  c is '\u{202a}'..='\u{202c}' | '\u{2066}'..='\u{2069}'
}
