import ./samples { catalog_of, files_of }

expect is_locale_file(each("pt-BR.messages", "pt_BR.messages", "EN.messages", "en.old.messages"))
expect not is_locale_file(each("messages", "old-messages", "en.messages.bak"))
expect not is_locale_file(each("README", "en.messages~", ".#en.messages", ".messages"))

test "the source and its keys come first" {
  catalog = catalog_of([("de", "c = x\na = x"), ("en", "b = x\na = x"), ("ja", "d = x\nc = x")])
  expect catalog.locales.map(locale => locale.name) == ["en", "de", "ja"]
  expect catalog.keys() == ["b", "a", "c", "d"]
}

test "any locale can be the source" {
  expect parse(files_of([("de", ""), ("en", "")]), "de").source().name == "de"
}

test "the mistakes in all of the files are reported together" {
  _ = catalog_of([("de", "a = x\nb"), ("ja", "c"), ("ru", "a = x")]) catch e {
    expect e.mistakes == [
      "en.messages: the source's file is missing; --source names another",
      "de.messages:2: expected KEY = TEXT",
      "ja.messages:1: expected KEY = TEXT",
    ]
    return
  }

  panic("the catalog was accepted")
}
