import ./samples { with_translation }

fn lines_for(name: Str, original: Str, translated: Str) -> List<Text> {
  with_translation(original, name, translated, write).split('\n').map(line => "{line}")
}

expect lines_for("ja", "a = A", "a = あ\nold = x")
  == ["@worksheet ja", "# 0 to do, 1 done, 0 waiting for the source", "# Forms: other (0)", ""]

test "the lines to fill follow the source and the rule, and not what the locale has" {
  original = "a[other] = As\nb = B\na[one] = A"
  lines = lines_for("tlh", original, "@plural many: n = 0; two: n = 5\nb[one] = x\na = x")
  expect lines.filter(line => line.ends_with("=")) == ["a[two] =", "a[many] =", "a[other] =", "b ="]
}

test "a line to fill has the file's own text, or none if that could act on the terminal" {
  kept = "\u{200f}\u{2068}x\u{2069}\u{a0}"
  lines = lines_for("pl", "a[one] = A\na[other] = As", "a[one] = {kept}\na[few] = x\u{1b}[2J")
  expect lines.last_items(4) == ["a[one] = {kept}", "a[few] =", "a[many] =", ""]
}

test "no line ends with a space, even one that a direction mark hid" {
  lines = lines_for("ja", "a[one] = A \u{200f}\na[other] = As \u{2069}", "a[other] = \u{200e}")
  expect lines[4..7] == ["# en [one] A", "# en [other] As", "# ja [other]"]
}

test "a text keeps its wide spaces, and nothing acts on the terminal" {
  expect lines_for("ja", "a = \u{3000}A\t\u{202e}\u{2028}:\u{a0}", "")[4]
    == "# en \u{3000}A\u{fffd}\u{fffd}\u{fffd}:\u{a0}"

  lines = lines_for("x\u{1b}\n", "a = A", "@plural other\na = \{\u{1b}}")
  expect lines[0] == "@worksheet x\u{fffd}\u{fffd}"
  expect lines[5..] == [
    "# x\u{fffd}\u{fffd} \{\u{fffd}}",
    "# x\u{fffd}\u{fffd}.messages:2: a: \{\u{fffd}} should be \{name:type}",
    "a =",
    "",
  ]
}

test "only lines that are all right and all carried over are printed as comments" {
  expect lines_for("ja", "a = A", "a = \u{200f}x\u{a0}\na[one] = y\na[one] = \{").last_items(3) == [
    "# These are right already. Remove each # to drop the extra forms.",
    "#a = \u{200f}x\u{a0}",
    "",
  ]

  lines = lines_for("ja", "a = A", each("a = x\ty", "a = x\na = x") + "\na[one] = y")
  expect lines.last_items(2) == ["a =", ""]
    and not lines.any(line => line.contains("right already"))
}
