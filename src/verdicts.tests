import ./locales
import ./report
import ./samples {
  Entry, catalog_of, english_of, polish_file, polish_of, source_file, with_translation,
}
import ./worksheet

fn results(translated: Str, lines: Str) -> List<Text> {
  sheet = sheets.parse("@worksheet pl\n{lines}")
  judged = with_translation(source_file, "pl", translated, polish => judge_all(polish, sheet))
  report.merge_results("w.txt", "pl", judged).lines().map(line => "{line}")
}

const one_taken = "pl: 1 taken, 0 refused, 0 skipped."
const one_skipped = "pl: 0 taken, 0 refused, 1 skipped."
const one_refused = "pl: 0 taken, 1 refused, 0 skipped."

test "a message with only empty texts is skipped, whatever else is wrong with it" {
  key = each("help", "open", "days", "old", "gone")
  text = each("", "\u{3000}\u{200f}")
  expect results(polish_file, "{key} = {text}\n{key}[two] =") == [one_skipped]
}

test "a message that's done is skipped only if it has the file's forms and texts" {
  (one, few, many) = (`files[one] = {n:int} a`, `files[few] = {n:int} b`, `files[many] = {n:int} c`)
  file = "{one}\n{few}\n{many}"
  expect results(file, "{many}\n{one}\n{few}") == [one_skipped]

  lines = each(
    "{one}\n{few}",
    "{one}\n{few}\n{few}",
    "{file}\n{few}",
    "{file}\nfiles[other] =",
    "{file}\u{200e}",
    "{one}\nfiles[few] = \{n:int} c\nfiles[many] = \{n:int} b",
  )
  expect results(file, lines) == ["w.txt:2: files: already done, with other texts", one_refused]
}

test "a message that's to do is skipped only if it has what todo would print" {
  (one, few, many) = (`files[one] = {n:int} plik`, "files[few] =", "files[many] =")
  expect results(polish_file, "{many}\n{one}\n{few}") == [one_skipped]

  lines = each(
    "{one}\n{few}",
    "{one}\n{few}\n{few}",
    "{one}\n{few}\n{many}\n{one}",
    "{one}\n{few}\n{many}\nfiles[other] =",
    "{one}\u{200e}\n{few}\n{many}",
    "{one}\n{few}\n{many} \u{200e}",
    "files[one] =\nfiles[few] = \{n:int} plik\n{many}",
    "{one}\nfiles[other] = \{n:int} pliki",
  )
  expect results(polish_file, lines).last() == one_refused
}

test "an untouched message is refused once the file has another text for it" {
  expect results("save = Zapisz", "save = Zapisz") == [one_skipped]
  expect results("save = Zachowaj", "save = Zapisz")
    == ["w.txt:2: save: missing placeholder \{name:text}", one_refused]
}

test "a message whose only problem is an extra form is taken, changed or not" {
  file = "close = Zamknij\nclose[one] = Zamknij"
  expect results(file, each("close = Zamknij", "close = Zamknij!")) == [one_taken]
}

test "right texts are refused like any others once they're out of date" {
  expect results(
    "close = Zamknij\nclose[one] = Zamknij",
    "# en Shut\n{close_problem}\nclose = Zamknij",
  ) == ["w.txt:4: close: changed since this sheet was printed", one_refused]
}

test "a text that wasn't carried over is untouched while its line is empty" {
  file = "files[one] = \{n:int}\tplik\nfiles[few] = \{n:int} pliki"
  expect results(file, "files[one] =\nfiles[few] = \{n:int} pliki\nfiles[many] =") == [one_skipped]
  expect results(file, "{file}\nfiles[many] =").last() == one_refused
}

const close_problem = "# pl.messages:5: close: the text is empty"

// The file has `close =`, and the source `close = Close`.
fn close_under(comments: Str) -> List<Text> { results(polish_file, "{comments}\nclose = Zamknij") }

test "a message is out of date if its comments lack even one of the present texts" {
  comments = each(
    "# en Shut\n# pl\n{close_problem}",
    "# en Close\n# pl Zamknij\n{close_problem}",
    "# en Close\n# pl.messages: close: not translated",
    "# en Close\u{a0}\n# pl\n{close_problem}",
    "# en Close\n\n# pl\n{close_problem}",
    "# en Close\n# pl\n \t\n# pl.messages:",
  )
  line = comments.lines().size + 2
  expect close_under(comments)
    == ["w.txt:{line}: close: changed since this sheet was printed", one_refused]
}

test "other comments, their order, line endings and the spaces around them don't matter" {
  comments = each(
    "# pl.messages:99: moved\n# pl\n# Mine\n# en Close\n# en Shut",
    " \t# en Close \r\n# pl \t\r\n  {close_problem}\r",
  )
  expect close_under(comments) == [one_taken]
}

test "a message is only out of date under a problem of the sheet's locale" {
  comments = each(
    "# en Shut\n# pl",
    "# en Shut\n# de.messages: close: not translated",
    "# en Shut\n# pl.messages is mine\n# see pl.messages:5",
    "# en Shut\n{close_problem}\n",
  )
  expect close_under(comments) == [one_taken]
}

test "only the comments above a message's first line count" {
  (one, rest) = ("files[one] = \{n:int} a", "files[few] = \{n:int} b\nfiles[many] = \{n:int} c")
  expect results(polish_file, "{one}\n# pl.messages:\n{rest}") == [one_taken]
  expect results(polish_file, "# pl.messages:\n{one}\nhelp = Pomoc\n{rest}") == [
    "w.txt:3: files: changed since this sheet was printed",
    "pl: 1 taken, 1 refused, 0 skipped.",
  ]
}

test "old comments don't matter to a message that's skipped or isn't to do" {
  lines = each("help =", "open = Otwórz", "files[one] = \{n:int} plik\nfiles[few] =\nfiles[many] =")
  expect results(polish_file, "# pl.messages:\n{lines}") == [one_skipped]
  expect results(polish_file, "# pl.messages:\nopen = Otwieraj")
    == ["w.txt:3: open: already done, with other texts", one_refused]
}

test "a message that isn't to do is refused at its first line, and isn't looked into" {
  expect results(polish_file, "days[one] =\nold = Stare\ndays[two] = \{") == [
    "w.txt:2: days: waiting for the source",
    "w.txt:3: old: the source has no such message",
    "pl: 0 taken, 2 refused, 0 skipped.",
  ]
}

test "the file's lines don't make up for what the sheet lacks" {
  expect results(polish_file, "files[few] = \{n:int} a\n# Later\nfiles[many] =") == [
    "w.txt:2: files: missing form [one], needed for a count of 1",
    "w.txt:4: files: the text is empty",
    "w.txt:4: files: missing placeholder \{n:int}",
    one_refused,
  ]
}

expect results(polish_file, "help = \{\u{1b}}")
  == ["w.txt:2: help: \{\u{fffd}} should be \{name:type}", one_refused]

expect results(polish_file, "") == ["pl: 0 taken, 0 refused, 0 skipped."]

// Without its extra forms the message would be done, and each of its texts can be carried over.
fn has_only_extra_forms(translation: Translation, key: Str) -> Bool {
  is_plural = translation.source.forms(key)[0].category is not none
  needed = translation.locale.forms(key).filter(form => {
    if is_plural { form.category is some(:one | :few | :many) } else { form.category is none }
  })

  translation.faults(key, needed).is_empty() and not needed.any(form => form.text.has('\u{1b}'))
}

test "a worksheet is all skipped as it's printed, and all taken once it's filled in" (
  english: List<Entry>,
  polish: List<Entry>,
) {
  // Half of the time, every message has a form that Polish doesn't use.
  extras = each("", "a[two] = x\nb[two] = x\nc[two] = x\n")
  catalog = catalog_of([("en", english_of(english)), ("pl", extras + polish_of(polish))])
  translation = translations.find(catalog, "pl")
  to_do = catalog.keys().filter(key => translation.status(key) == :to_do)
  printed = worksheet.write(translation)

  unfilled = judge_all(translation, sheets.parse(printed))
  expect unfilled.map(message => message.key)
    == to_do.filter(key => not has_only_extra_forms(translation, key))
  expect unfilled.all(message => message.verdict is :skipped)

  // Any of the source's texts has the right placeholders. The file may have that very text.
  addition = each("", " new")
  filled = printed.lines().map(line => {
    if line.starts_with("# ") or not line.contains("=") { return "{line}" }
    label = line.trim_prefix("#").cut('=').0
    "{label}= {catalog.source().forms(label[..1])[0].text}{addition}"
  })

  judged = judge_all(translation, sheets.parse(filled.join("\n")))
  expect judged.map(message => message.key) == to_do
  expect judged.all(message => message.verdict is :taken)
}

// What may happen to a file while its sheet is out with the translator.
type Edit = reword(line: u8) | add(Entry)

fn edited(file: Str, edits: [Edit]) -> Text {
  var lines = file.split('\n').map(line => "{line}")
  for change in edits.first_items(3) {
    match change {
      :reword(line) => {
        edit chosen = lines[Int(line) % lines.size]
        if chosen.contains("=") { chosen.add(" mended") }
      }
      :add(entry) => lines.push(polish_of([entry]))
    }
  }

  lines.join("\n")
}

fn texts_in(locale: locales.Locale, key: Str) -> List<Text> {
  locale.forms(key)
    .filter(form => is_legible(form.text))
    .map(form => "{forms.label_of(key, form.category)} = {form.text}")
}

test "an edit after printing is never merged over, and holds up no other message" (
  english: List<Entry>,
  polish: List<Entry>,
  english_edits: List<Edit>,
  polish_edits: List<Edit>,
) {
  original = "d[one] = \{n:int}\nd[other] = \{n:int}\n" + english_of(english)
  translated = "d[one] = \{n:int}\n" + polish_of(polish)
  printed_from = catalog_of([("en", original), ("pl", translated)])
  merged_into =
    catalog_of([("en", edited(original, english_edits)), ("pl", edited(translated, polish_edits))])
  (then, now) = (translations.find(printed_from, "pl"), translations.find(merged_into, "pl"))

  filling = each("", ` {n:int} new`)
  sheet = sheets.parse(worksheet.write(then).replace(" =\n", " ={filling}\n"))
  at_once = judge_all(then, sheet)
  for at, message in judge_all(now, sheet) {
    key = message.key
    if message.verdict is :taken {
      expect texts_in(now.source, key).all(text => texts_in(then.source, key).has(text))
      expect texts_in(now.locale, key).all(text => texts_in(then.locale, key).has(text))
    }

    is_unedited = now.source.forms(key).map(form => form.text)
        == then.source.forms(key).map(form => form.text)
      and now.locale.forms(key).map(form => form.text)
        == then.locale.forms(key).map(form => form.text)
    if is_unedited { expect message.verdict == at_once[at].verdict }
  }
}
