// Each of these is a kind of space, or is drawn as nothing.
const unseen = " \t\u{0}\u{7f}\u{a0}\u{ad}\u{61c}\u{2003}\u{200b}\u{200c}\u{200d}\u{200e}\u{200f}"
  + "\u{2028}\u{202b}\u{202f}\u{2060}\u{2068}\u{3000}\u{3164}\u{fe0f}\u{feff}"

table Mark | text: Str {
  latin    | "a"
  digit    | "0"
  dash     | "-"
  hebrew   | "ש"
  japanese | "、"
  emoji    | "❤"
}

fn gap(picks: [u8]) -> Text {
  choices = unseen.char_list()
  picks.map(pick => "{choices[Int(pick) % choices.size]}").join("")
}

test "a text is legible only with a mark in it, wherever that is" (
  before: List<u8>,
  mark: Mark,
  after: List<u8>,
) {
  expect not is_legible(gap(before) + gap(after))
  expect is_legible(gap(before) + mark.text + gap(after))
}
