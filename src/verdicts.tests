import ./report
import ./samples { Entry, catalog_of, english_of, polish_file, polish_of, source_file }
import ./worksheet

fn results(translated: Str, lines: Str) -> List<Text> {
  catalog = catalog_of([("en", source_file), ("pl", translated)])
  judged =
    judge_all(translations.find(catalog, "pl"), locales.parse_sheet("@worksheet pl\n{lines}"))
  report.merge_results("w.txt", "pl", judged).lines().map(line => "{line}")
}

const one_skipped = "pl: 0 taken, 0 refused, 1 skipped."
const one_refused = "pl: 0 taken, 1 refused, 0 skipped."

test "a message with only empty texts is skipped, whatever else is wrong with it" {
  key = each("help", "open", "days", "old", "gone")
  text = each("", "\u{3000}\u{200f}")
  expect results(polish_file, "{key} = {text}\n{key}[two] =") == [one_skipped]
}

test "a message that's done is skipped only if it has the file's forms and texts" {
  (one, few, many) = (`files[one] = {n:int} a`, `files[few] = {n:int} b`, `files[many] = {n:int} c`)
  file = "{one}\n{few}\n{many}"
  expect results(file, "{many}\n{one}\n{few}") == [one_skipped]

  lines = each(
    "{one}\n{few}",
    "{one}\n{few}\n{few}",
    "{file}\n{few}",
    "{file}\nfiles[other] =",
    "{file}\u{200e}",
    "{one}\nfiles[few] = \{n:int} c\nfiles[many] = \{n:int} b",
  )
  expect results(file, lines) == ["w.txt:2: files: already done, with other texts", one_refused]
}

test "a message that isn't to do is refused at its first line, and isn't looked into" {
  expect results(polish_file, "days[one] =\nold = Stare\ndays[two] = \{") == [
    "w.txt:2: days: waiting for the source",
    "w.txt:3: old: the source has no such message",
    "pl: 0 taken, 2 refused, 0 skipped.",
  ]
}

test "the file's lines don't make up for what the sheet lacks" {
  expect results(polish_file, "files[few] = \{n:int} a\n# Later\nfiles[many] =") == [
    "w.txt:2: files: missing form [one], needed for a count of 1",
    "w.txt:4: files: the text is empty",
    "w.txt:4: files: missing placeholder \{n:int}",
    one_refused,
  ]
}

expect results(polish_file, "help = \{\u{1b}}")
  == ["w.txt:2: help: \{\u{fffd}} should be \{name:type}", one_refused]

expect results(polish_file, "") == ["pl: 0 taken, 0 refused, 0 skipped."]

test "a worksheet is all skipped as it's printed, and all taken once it's filled in" (
  english: List<Entry>,
  polish: List<Entry>,
) {
  catalog = catalog_of([("en", english_of(english)), ("pl", polish_of(polish))])
  translation = translations.find(catalog, "pl")
  to_do = catalog.keys().filter(key => translation.status(key) == :to_do)
  printed = worksheet.write(translation)

  unfilled = judge_all(translation, locales.parse_sheet(printed))
  expect unfilled.map(message => message.key) == to_do
  expect unfilled.all(message => message.verdict is :skipped)

  // Any of the source's texts has the right placeholders.
  filled = printed.lines().map(line => {
    if line.starts_with("#") or not line.ends_with("=") { return "{line}" }
    "{line} {catalog.source().forms(line[..1])[0].text}"
  })

  judged = judge_all(translation, locales.parse_sheet(filled.join("\n")))
  expect judged.size == to_do.size and judged.all(message => message.verdict is :taken)
}
