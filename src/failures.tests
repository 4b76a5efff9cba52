test "every mistake is listed, each on one line" {
  expect BadInput { mistakes: ["a\nb", "\u{1b}c"] }.lines() == "a\u{fffd}b\n\u{fffd}c\n"
}
