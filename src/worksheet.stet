// Writes the sheet that a translator fills in.
import ./check { Problem }
import ./form_check { can_produce }
import ./locales
import ./plural { Category }
import ./report
import ./translations { Translation }
import ./views

pub fn write(translation: Translation) -> Text {
  var blocks = "", to_do = 0, done = 0, waiting = 0
  for key, _ in translation.source.messages {
    match translation.status(key) else panic("the source has its own keys") {
      :to_do => {
        to_do += 1
        blocks.add("\n" + block(translation, key))
      }
      :done => done += 1
      :waiting => waiting += 1
    }
  }

  report.line("@worksheet {translation.locale.name}")
    + "# {to_do.with_commas()} to do, {done.with_commas()} done, "
    + "{waiting.with_commas()} waiting for the source\n"
    + "# Forms: {views.needed_forms(translation.locale.rule)}\n"
    + blocks
}

fn block(translation: Translation, key: Str) -> Text {
  locale = translation.locale
  var lines = texts(translation.source, key) + texts(locale, key)
  for fault in translation.faults(key, locale.forms(key)) {
    lines.add("# " + report.problem_lines(key, [Problem { locale: locale.name, fault }]))
  }

  for category in forms_to_fill(translation, key) {
    lines.add("{locales.label_of(key, category)} =\n")
  }

  lines
}

fn texts(locale: locales.Locale, key: Str) -> Text {
  locale.forms(key)
    .map(form => report.line("# {locale.name} {views.form_cell(form)}".trim_end()))
    .join("")
}

// A plain text has no category.
fn forms_to_fill(translation: Translation, key: Str) -> List<Category?> {
  claim result.all_distinct(category => category)
  claim if form_check.is_plural(translation.source.forms(key)) {
    not result.has(none) and every category: Category {
      result.has(category) == can_produce(translation.locale.rule, category)
    }
  } else {
    result == [none]
  }

  if not form_check.is_plural(translation.source.forms(key)) { return [none] }

  needed = Category.all.filter(category => translation.locale.rule.example(category) is not none)
  needed.map(category => some(category))
}
