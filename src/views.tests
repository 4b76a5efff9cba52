import ./samples { catalog_of }

fn sample() -> Catalog {
  catalog_of([
    ("en", "hi = Hi\nfiles[one] = A file\nfiles[other] = Files"),
    ("ja", "hi = やあ\nfiles[other] = 件"),
    ("pt-BR", "hi = Oi\u{1b}\nold = Velho"),
  ])
}

expect message(sample(), "hi")
  == "hi\n  en     Hi\n  ja     やあ\n  pt-BR  Oi\u{fffd}\nValid in every locale.\n"

expect message(sample(), "files").lines() == [
  "files",
  "  en     [one] A file",
  "  en     [other] Files",
  "  ja     [other] 件",
  "  pt-BR  (missing)",
  "pt-BR.messages: files: not translated",
]

expect matches(sample(), ["files", "old"])
  == "   1  files  Files\n   2  old    (not in the source)\n"

expect rules(sample()).lines() == [
  "  en     one (1), other (0)",
  "  ja     other (0)",
  "  pt-BR  one (0), many (1000000), other (2)",
]

// The claims stop at the rows, and say nothing of what the table does with them.
test "every form in every locale is shown whole, however many there are" {
  text = "word ".repeat(100) + "end"
  names = ["en"] + List.filled_by(30, n => "en-{n + 10}")
  file = Category.all.map(category => "a[{category.name}] = {text}").join("\n")
  rows = names.flat_map(name => {
    Category.all.map(category => "  {name.pad_end(5)}  [{category.name}] {text}\n")
  })

  catalog = catalog_of(names.map(name => (name[..], file[..])))
  expect message(catalog, "a").starts_with("a\n" + rows.join(""))
}
