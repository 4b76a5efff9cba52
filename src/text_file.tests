fn numbered(contents: Str) -> List<Text> {
  lines(contents).map(line => "{line.number}:{line.bytes.utf8_lossy()}")
}

expect numbered("") == ["1:"]
expect numbered("a\r\n\n b") == ["1:a\r", "2:", "3: b"]

test "only the byte-order mark that starts a file is no part of a line" {
  contents = "\u{feff}\u{feff}a\n\u{feff}b\n"
  expect mark(contents) == "\u{feff}".bytes and mark("a\u{feff}").is_empty()
  expect numbered(contents) == ["1:\u{feff}a", "2:\u{feff}b", "3:"]
}
