import ./samples { catalog_of }

fn sample() -> Catalog {
  catalog_of([
    ("en", "hi = Hi\nfiles[one] = A file\nfiles[other] = Files"),
    ("ja", "hi = やあ\nfiles[other] = 件"),
    ("pt-BR", "hi = Oi\u{1b}\nold = Velho"),
  ])
}

expect message(sample(), "hi")
  == "hi\n  en     Hi\n  ja     やあ\n  pt-BR  Oi\u{fffd}\nValid in every locale.\n"

expect message(sample(), "files").lines() == [
  "files",
  "  en     [one] A file",
  "  en     [other] Files",
  "  ja     [other] 件",
  "  pt-BR  (missing)",
  "pt-BR.messages: files: not translated",
]

expect matches(sample(), ["files", "old"])
  == "   1  files  Files\n   2  old    (not in the source)\n"

expect rules(sample()).lines() == [
  "  en     one (1), other (0)",
  "  ja     other (0)",
  "  pt-BR  one (0), many (1000000), other (2)",
]
