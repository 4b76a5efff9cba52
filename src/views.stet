// Lays out what the prompt shows: a message, a list of matches, and the locales' rules. A
// worksheet's comments show a form and a rule in the same way.
import ./catalogs { Catalog }
import ./check
import ./forms { Form }
import ./plural { Category, Rule }
import ./report
import ./safe_text { aligned, readable }
import ./validity { is_valid }

// The last line tells the translator that the message is valid.
pub spec fn calls_valid(shown: [u8]) -> Bool { shown.ends_with("\nValid in every locale.\n") }

// Shows a message in every locale, and then its problems.
pub fn message(catalog: Catalog, key: Str) -> Text {
  claim result.starts_with(safe_text.line(key) + aligned(form_rows(catalog, key)))
  claim calls_valid(result.bytes) == is_valid(catalog, key)
  claim result.ends_with(report.problem_lines(key, check.problems(catalog, key)))

  shown = safe_text.line(key) + aligned(form_rows(catalog, key))
  problems = check.problems(catalog, key)
  if problems.is_empty() { return shown + "Valid in every locale.\n" }

  lines = report.problem_lines(key, problems)
  proof problem_is_no_verdict(shown.bytes + lines.bytes)
  shown + lines
}

fn form_rows(catalog: Catalog, key: Str) -> List<List<Text>> {
  claim every locale in catalog.locales {
    every form in locale.forms(key) {
      any row in result {
        row is [name, text] and name == locale.name and text.ends_with(readable(form.text))
      }
    }
  }

  var rows = List<List<Text>>()
  for locale in catalog.locales {
    forms = locale.forms(key)
    if forms.is_empty() { rows.push([locale.name, "(missing)"]) }
    for form in forms { rows.push([locale.name, labeled(form)]) }
  }

  rows
}

// Shows a form's text after its category, if it has one.
pub fn labeled(form: Form) -> Text {
  label = if form.category is some(category) { "[{category.name}] " } else { "" }
  label + readable(form.text)
}

proof fn problem_is_no_verdict(text: [u8]) {
  require report.ends_in_problem(text)
  claim not calls_valid(text)

  // The verdict begins with a line break, and has no colon after that.
  spec start = text.size - "\nValid in every locale.\n".size
  if calls_valid(text) { prove text[start] == '\n' }
}

// Numbers the keys from 1, each beside its last source form, which is usually the general one.
pub fn matches(catalog: Catalog, keys: [Text]) -> Text {
  var rows = List<List<Text>>()
  for at, key in keys {
    preview = catalog.source().forms(key).last()?.text else "(not in the source)"
    rows.push(["{at + 1}".pad_start(2), key, readable(preview)])
  }

  aligned(rows)
}

// Shows the forms that each locale needs, each with a count that uses it.
pub fn rules(catalog: Catalog) -> Text {
  aligned(catalog.locales.map(locale => [locale.name, needed_forms(locale.rule)]))
}

pub fn needed_forms(rule: Rule) -> Text {
  Category.all.filter_map(category => "{category.name} ({try rule.example(category)})").join(", ")
}
