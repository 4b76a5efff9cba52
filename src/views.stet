// What the prompt shows: a message, a list of matches, and the locales' rules.
import unicode
import ./catalogs { Catalog }
import ./check
import ./plural { Category }
import ./report

// Shows a message in every locale, and then its problems.
pub fn message(catalog: Catalog, key: Str) -> Text {
  var rows = List<List<Text>>()
  for locale in catalog.locales {
    forms = locale.forms(key)
    if forms.is_empty() { rows.push([locale.name, "(missing)"]) }
    for form in forms {
      label = if form.category is some(category) { "[{category.name}] " } else { "" }
      rows.push([locale.name, label + form.text])
    }
  }

  problems = check.problems(catalog, key)
  verdict = if problems.is_empty() {
    report.line("Valid in every locale.")
  } else {
    problems.map(problem => report.problem_line(key, problem)).join("")
  }

  report.line(key) + indented(rows) + verdict
}

// Numbers the keys from 1, each beside its last source form, which is usually the general one.
pub fn matches(catalog: Catalog, keys: [Text]) -> Text {
  var rows = List<List<Text>>()
  for at, key in keys {
    preview = catalog.source().forms(key).last()?.text else "(not in the source)"
    rows.push(["{at + 1}".pad_start(2), key, preview])
  }

  indented(rows)
}

// Shows the forms that each locale needs, each with a count that uses it.
pub fn rules(catalog: Catalog) -> Text {
  indented(catalog.locales.map(locale => {
    needed = Category.all.filter_map(category => {
      "{category.name} ({try locale.rule.example(category)})"
    })

    [locale.name, needed.join(", ")]
  }))
}

// The table replaces control characters, as `report.line` does.
fn indented(rows: [List<Text>]) -> Text {
  unicode.format_table(rows, []).lines().map(row => "  {row}\n").join("")
}
