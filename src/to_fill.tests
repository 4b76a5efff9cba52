import ./samples { with_translation }

const english = "n[one] = N\nn[other] = Ns\na = A"

// Returns the texts for [one], [few] and [many], or for the one plain line.
fn texts_for(key: Str, translated: Str) -> List<Text> {
  with_translation(english, "pl", translated, polish => lines(polish, key)).map(line => line.text)
}

test "each text goes to its own form, even if it has a problem" {
  expect texts_for("n", "n[many] = \{x:int}\nn[one] = \{") == [`{`, "", `{x:int}`]
}

test "a text never moves to another form or key" {
  expect texts_for("n", "n[other] = x\nn = y\na[one] = z") == ["", "", ""]
  expect texts_for("a", "a[one] = x\nn = y") == [""]
}

test "a form that's repeated stays empty, even if one text is left to choose" {
  expect texts_for("n", "n[one] = x\nn[few] = y\nn[one] = {each("x", "z", "")}") == ["", "y", ""]
}

test "a text of only spaces and invisible characters is empty" {
  expect texts_for("a", "a = {each("", "\u{a0}", "\u{2067}\u{3000}\u{2069}")}") == [""]
}

test "a text keeps its wide spaces, joiners, direction marks, embeddings and isolates" {
  c = each(
    "\u{a0}\u{200d}\u{feff}\u{fffd}\u{61c}\u{200e}\u{200f}".char_list()
      + "\u{202a}\u{202b}\u{202c}\u{2066}\u{2067}\u{2068}\u{2069}".char_list()
  )
  expect texts_for("a", "a = {c}x{c}") == ["{c}x{c}"]
}

test "a text that could act on the terminal stays behind, but the message's others don't" {
  c = each("\u{0}\u{7}\t\u{1b}\u{7f}\u{85}\u{9b}\u{2028}\u{2029}\u{202d}\u{202e}".char_list())
  expect texts_for("n", "n[one] = x{c}y\nn[few] = z") == ["", "z", ""]
}
