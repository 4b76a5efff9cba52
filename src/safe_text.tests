// The library's table is the judge. It would mark embeddings and isolates, so it isn't given those.
test "a character acts on the terminal just if a table replaces it" {
  for code in 0..0x2100 {
    c = Char.of(u32(code)) else panic("the surrogates come later")
    text = "<{c}>"
    shown = aligned([[if is_embedding_or_isolate(c) { "<>" } else { text }]])
    expect acts_on_terminal(text) == shown.contains("\u{fffd}")
    expect "  {readable(text)}\n" == shown
  }
}
