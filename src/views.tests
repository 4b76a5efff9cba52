import ./samples { catalog_of }

fn sample() -> Catalog {
  catalog_of([
    ("en", "hi = Hi\nfiles[one] = A file\nfiles[other] = Files"),
    ("ja", "hi = やあ\nfiles[other] = 件"),
    ("pt-BR", "hi = Oi\u{1b}\nold = Velho"),
  ])
}

expect message(sample(), "hi")
  == "hi\n  en     Hi\n  ja     やあ\n  pt-BR  Oi\u{fffd}\nValid in every locale.\n"

expect message(sample(), "files").lines() == [
  "files",
  "  en     [one] A file",
  "  en     [other] Files",
  "  ja     [other] 件",
  "  pt-BR  (missing)",
  "pt-BR.messages: files: not translated",
]

expect matches(sample(), ["files", "old"])
  == "   1  files  Files\n   2  old    (not in the source)\n"

expect rules(sample()).lines() == [
  "  en     one (1), other (0)",
  "  ja     other (0)",
  "  pt-BR  one (0), many (1000000), other (2)",
]

// The claims stop at the rows, and say nothing of what the table does with them.
test "every form in every locale is shown whole, however many there are" {
  text = "word ".repeat(100) + "end"
  names = ["en"] + List.filled_by(30, n => "en-{n + 10}")
  file = Category.all.map(category => "a[{category.name}] = {text}").join("\n")
  rows = names.flat_map(name => {
    Category.all.map(category => "  {name.pad_end(5)}  [{category.name}] {text}\n")
  })

  catalog = catalog_of(names.map(name => (name[..], file[..])))
  expect message(catalog, "a").starts_with("a\n" + rows.join(""))
}

// Every direction control, and the characters on either side of their ranges.
table Piece       | written: Str | shown: Str {
  latin           | "a"          | "a"
  hebrew          | "ש"          | "ש"
  arabic          | "ح"          | "ح"
  left_mark       | "\u{200e}"   | ""
  right_mark      | "\u{200f}"   | ""
  arabic_mark     | "\u{61c}"    | ""
  left_embedding  | "\u{202a}"   | ""
  right_embedding | "\u{202b}"   | ""
  embedding_end   | "\u{202c}"   | ""
  left_isolate    | "\u{2066}"   | ""
  right_isolate   | "\u{2067}"   | ""
  first_isolate   | "\u{2068}"   | ""
  isolate_end     | "\u{2069}"   | ""
  left_override   | "\u{202d}"   | "\u{fffd}"
  right_override  | "\u{202e}"   | "\u{fffd}"
  paragraph_end   | "\u{2029}"   | "\u{fffd}"
  escape          | "\u{1b}"     | "\u{fffd}"
  wide_escape     | "\u{9b}"     | "\u{fffd}"
  joiner          | "\u{200d}"   | "\u{200d}"
  unassigned      | "\u{2065}"   | "\u{2065}"
  no_swapping     | "\u{206a}"   | "\u{206a}"
}

test "a text is shown as it reads, without anything that could act on the terminal" (
  pieces: List<Piece>,
) {
  written = "<" + pieces.map(piece => piece.written).join("") + ">"
  shown = "<" + pieces.map(piece => piece.shown).join("") + ">"
  catalog = catalog_of([("en", "a = {written}"), ("ja", "b[other] = {written}")])

  expect matches(catalog, ["a"]) == "   1  a  {shown}\n"
  expect message(catalog, "a").starts_with("a\n  en  {shown}\n")
  expect message(catalog, "b").starts_with("b\n  en  (missing)\n  ja  [other] {shown}\n")
}

// There the control is the mistake, so it mustn't be hidden.
test "a problem's line still marks an isolate" {
  catalog = catalog_of([("en", "a = \{\u{2068}n}")])
  expect message(catalog, "a")
    == "a\n  en  \{n}\nen.messages:1: a: \{\u{fffd}n} should be \{name:type}\n"
}
