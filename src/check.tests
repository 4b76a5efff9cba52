import ./samples { Label, catalog_of }

const count = Placeholder { name: "n", type_name: "int" }

fn problems_of(texts: [(Str, Str)]) -> List<Problem> { problems(catalog_of(texts), "a") }

fn problem(locale: Str, fault: Fault) -> Problem { Problem { locale, fault } }

const english = "a[one] = \{n:int} file\na[other] = \{n:int} files"

expect problems_of([("en", english), ("ja", `a[other] = {n:int}`)]) == []

test "every locale has to have the message" {
  expect problems_of([("en", "a = x"), ("de", "a = x"), ("ja", "")])
    == [problem("ja", :untranslated)]
}

test "each locale that lacks a message, or leaves it empty, is told so" {
  expect problems_of([("en", "a = x"), ("de", ""), ("ja", "a ="), ("pl", ""), ("ru", "a =")]) == [
    problem("de", :untranslated),
    problem("ja", :form(:blank(1))),
    problem("pl", :untranslated),
    problem("ru", :form(:blank(1))),
  ]
}

test "a key that the source lacks is reported where it's written" {
  expect problems_of([("en", ""), ("de", "b = x\na = x"), ("ja", "")])
    == [problem("de", :not_in_source(2))]
  expect problems_of([("en", ""), ("de", "b = x\na = x"), ("ja", "a = x")])
    == [problem("de", :not_in_source(2)), problem("ja", :not_in_source(1))]
}

test "both checks are made, even when the first fails" {
  expect problems_of([("en", english), ("de", "a[one] = x")]) == [
    problem("de", :form(:missing(:other, 0, 1))),
    problem("de", :placeholder(:missing(count), 1)),
  ]
}

test "a source form that leaves a placeholder out is blamed, and not the translation" {
  expect problems_of([("en", "a[one] = One\na[other] = \{n:int}"), ("ja", `a[other] = {n:int}`)])
    == [problem("en", :placeholder(:missing(count), 1))]
}

test "nothing is compared with a malformed source" {
  expect problems_of([("en", `a = {n}`), ("de", `a = {n:int}`)])
    == [problem("en", :malformed(`{n} should be {name:type}`, 1))]
}

test "a source that gives one name two types isn't valid, even if it's copied exactly" {
  expect not problems_of([("en", `a = {n:int} {n:text}`), ("de", `a = {n:int} {n:text}`)])
    .is_empty()
}

// The model. It knows each language's forms from a grammar, and each text's placeholders by hand.
table Language | forms: Str {
  en           | "[one] [other]"
  ja           | "[other]"
  ru           | "[one] [few] [many]"
}

table Wording | text: Str          | signature: Str? {
  bare        | `x {{n:int}}`      | ""
  counted     | `{n:int} x`        | "n:int"
  twice       | `{n:int} {n:int}`  | "n:int"
  retyped     | `{n:text}`         | "n:text"
  both        | `{n:int} {m:int}`  | "m:int n:int"
  swapped     | `{m:int} {n:int}`  | "m:int n:int"
  two_types   | `{n:int} {n:text}` | none
  untyped     | `{n}`              | none
  empty       | ""                 | none
}

data Line { language: Language, label: Label, wording: Wording }
type Slip = add(Line) | remove(u8) | reword(u8, Wording)

fn model_is_valid(lines: [Line]) -> Bool {
  first = lines.first_where(line => line.language == :en) else return false
  is_plural = first.label != :plain
  lines.all(
    line => line.wording.signature is not none and line.wording.signature == first.wording.signature
  )
    and Language.all.all(language => {
      labels = lines.filter(line => line.language == language).map(line => line.label)
      if not is_plural { return labels == [:plain] }
      labels.sorted_by(label => Int(label)).map(label => label.text).join(" ") == language.forms
    })
}

// Random lines would hardly ever be valid, so this starts from a complete message.
test "validity agrees with a model after each slip" (
  is_plural: Bool,
  wording: Wording,
  slips: List<Slip>,
) {
  var lines = List<Line>()
  for language in Language.all {
    for label in Label.all {
      is_needed = if is_plural { language.forms.words().has(label.text) } else { label == :plain }
      if is_needed { lines.push(Line { language, label, wording }) }
    }
  }

  expect_agreement(lines)
  for slip in slips.first_items(4) {
    match slip {
      :add(line) => lines.push(line)
      :remove(at) => _ = lines.remove(Int(at) % lines.size)
      :reword(at, other) => lines[Int(at) % lines.size].wording = other
    }

    if lines.is_empty() { return }
    expect_agreement(lines)
  }
}

fn expect_agreement(lines: [Line]) {
  texts = Language.all.map(language => {
    own = lines.filter(line => line.language == language)
    own.map(line => "a{line.label.text} = {line.wording.text}").join("\n")
  })

  found = problems_of([("en", texts[0]), ("ja", texts[1]), ("ru", texts[2])])
  expect found.is_empty() == model_is_valid(lines)
}
