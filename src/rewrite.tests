import ./plural { Category }
import ./samples { Entry, Wording, catalog_of, lines_of, polish_of, with_translation }
import ./sheets
import ./translations
import ./worksheet

const english = "a = A\nb = B\nn[one] = N\nn[other] = Ns"

fn merged(file: Str, lines: Str) -> Text {
  sheet = sheets.parse("@worksheet de\n{lines}")
  with_translation(english, "de", file, german => {
    with_taken(file, german.locale, verdicts.judge_all(german, sheet)).utf8_lossy()
  })
}

test "a message replaces all of its old lines, where the first was" {
  file = "# Top\nn[few] = 1\n  a=Alt \n# Why\nn[one] = 2\n\n@plural one: n = 1\nn = 3"
  expect merged(file, "n[other]=Viele\na = Neu\nn[one]   =   Eins ")
    == "# Top\nn[other] = Viele\nn[one] = Eins\n  a=Alt \n# Why\n\n@plural one: n = 1\n"
}

test "new messages go at the end, in the sheet's order, each with its lines together" {
  expect merged("# Top", "n[one] = 1\nb = B\nn[other] = 2\na = A")
    == "# Top\nn[one] = 1\nn[other] = 2\nb = B\na = A\n"
}

test "an empty file gets no blank line, and a byte order mark stays first" {
  mark = each("", "\u{feff}")
  expect merged(mark + each("", "a =", "a =\n"), "a = A") == "{mark}a = A\n"
}

test "lines end as the file's first one does, and not as the sheet's do" {
  expect merged("a =\r\n# x\n# y", "a = A\nb = B") == "a = A\r\n# x\n# y\r\nb = B\r\n"
  expect merged("# x\na =\r\n# y\r\n", "a = A\r\nb = B\r\n") == "# x\na = A\n# y\r\nb = B\n"
  expect merged("a =\r", "a = A") == "a = A\n"
}

test "a text is written exactly" {
  text = "\u{200f}\u{2067}# = \{\{\\n\t\u{1b}\u{2069}\u{a0}"
  expect merged("", "a = {text}") == "a = {text}\n"
}

// The model. It goes by how a line is spelled, and every generated key is one letter.
fn model(file: [Text], sheet: [Text], ending: Str) -> List<Text> {
  var lines = file.map(line => line + ending)
  for key in Set.of(sheet.filter_map(line => key_in(line))) {
    own = sheet.filter(line => key_in(line) == key).map(line => {
      (label, text) = line.cut('=')
      "{label.trim()} = {(text else "").trim()}{ending}"
    })

    at = lines.find_where(line => key_in(line) == key) else lines.size
    lines = lines[..at] + own + lines[at..].filter(line => key_in(line) != key)
  }

  lines
}

fn key_in(line: Str) -> u8? {
  first = try line.trim().bytes.first()
  if first == '#' { none } else { first }
}

test "a file is rewritten as the model does it" (file: List<Entry>, sheet: List<Entry>) {
  (mark, ending) = (each("", "\u{feff}"), each("\n", "\r\n"))
  old_lines = ["a[two] = x"] + lines_of(file, [:one, :few])
  new_lines = lines_of(sheet, [:other, :one])
  contents = mark + old_lines.map(line => line + ending).join("")
  judged = sheets.parse("@worksheet de\n" + new_lines.join("\n")).messages
    .map((key, forms) => Judged { key, forms, verdict: :taken })

  expect with_taken(contents, locales.parse("de", contents), judged).utf8_lossy()
    == mark + model(old_lines, new_lines, ending).join("")
}

test "a carried-over text that's left alone is in the merged file exactly as it was" (
  wording: Wording,
  others: List<Entry>,
) {
  file = "d[few] =  {wording.text} \r\n" + polish_of(others)
  original = ["a", "b", "d"].map(key => "{key}[one] = \{n:int}\n{key}[other] = \{n:int}\n")
  catalog = catalog_of([("en", original.join("")), ("pl", file)])
  polish = translations.find(catalog, "pl")
  printed = worksheet.write(polish)
  expect not printed.contains("\u{1b}")

  filled = printed.replace("] =\n", "] = \{n:int} new\n")
  judged = verdicts.judge_all(polish, sheets.parse(filled))
  after = locales.parse("pl", with_taken(file, polish.locale, judged))
  for key, forms in sheets.parse(printed).messages {
    for form in forms.filter(form => form.text != "") {
      expect texts_of(polish.locale, key, form.category) == [form.text]
      expect texts_of(after, key, form.category) == [form.text]
    }
  }

  if wording is :counted | :reworded {
    expect texts_of(after, "d", :few) == [wording.text]
    expect texts_of(after, "d", :many) == [`{n:int} new`]
  }
}

fn texts_of(locale: Locale, key: Str, category: Category?) -> List<Text> {
  locale.forms(key).filter(form => form.category == category).map(form => form.text)
}
