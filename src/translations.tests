import ./samples { Entry, catalog_of, english_of, polish_file, polish_of, source_file }

test "a message is waiting, to do or done, whatever the other locales have" {
  catalog = catalog_of([("en", source_file), ("de", ""), ("pl", polish_file)])
  polish = find(catalog, "pl")
  expect polish.status(each("save", "files", "close", "help")) == :to_do
  expect polish.status("open") == :done
  expect polish.status("days") == :waiting
  expect polish.status(each("old", "gone")) is none
}

test "the source, or a locale with no file, isn't a translation" {
  catalog = catalog_of([("en", "a = A"), ("pl", "")])
  name = each("en", "de", "PL", "pl.messages", "")
  _ = find(catalog, name) catch e {
    expect e.mistakes == ["{name}: not a translation in this catalog"]
    return
  }

  expect false
}

test "a status follows from the problems that check lists" (
  english: List<Entry>,
  polish: List<Entry>,
) {
  catalog = catalog_of([("en", english_of(english)), ("ja", ""), ("pl", polish_of(polish))])
  for key in catalog.source().messages.keys() {
    blamed = check.problems(catalog, key).map(problem => problem.locale)
    expected: Status = if blamed.has("en") {
      :waiting
    } else if blamed.has("pl") {
      :to_do
    } else {
      :done
    }

    expect find(catalog, "pl").status(key) == expected
  }
}

test "a locale may only change by getting correct forms for messages that are to do" {
  catalog = catalog_of([("en", source_file), ("pl", polish_file)])
  polish = find(catalog, "pl")
  fair = each(
    "# Top\n{polish_file}",
    "{polish_file}help = Pomoc",
    polish_file.replace("close =", "close = Zamknij"),
  )
  expect polish.allows(locales.parse("pl", fair))

  harmful = each(
    polish_file.replace("Otwórz", "Otwieraj"),
    polish_file.replace("old = Stare", ""),
    polish_file.replace("close =", ""),
    "{polish_file}save = Zapisz",
    "{polish_file}gone = Nic",
    "{polish_file}days[one] = \{n:int}\ndays[few] = \{n:int}\ndays[many] = \{n:int}",
    "{polish_file}@plural other",
  )
  expect not polish.allows(locales.parse("pl", harmful))
}
