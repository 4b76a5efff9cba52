// The lines that a worksheet gives a translator to fill, and the texts that they start with.
import ./form_check { can_produce }
import ./locales { Form }
import ./plural { Category }
import ./translations { Translation }
import ./visibility { acts_on_terminal, is_legible }

// A plain text has no category.
pub data Line { category: Category?, text: Text }

pub fn lines(translation: Translation, key: Str) -> List<Line> {
  present = translation.locale.forms(key)
  forms_to_fill(translation, key)
    .map(category => Line { category, text: carried_over(present, category) })
}

fn forms_to_fill(translation: Translation, key: Str) -> List<Category?> {
  claim result.all_distinct(category => category)
  claim if form_check.is_plural(translation.source.forms(key)) {
    not result.has(none) and every category: Category {
      result.has(category) == can_produce(translation.locale.rule, category)
    }
  } else {
    result == [none]
  }

  if not form_check.is_plural(translation.source.forms(key)) { return [none] }

  needed = Category.all.filter(category => translation.locale.rule.example(category) is not none)
  needed.map(category => some(category))
}

// A text that can't be printed as it is stays behind, since an altered one could be merged back.
fn carried_over(present: [Form], category: Category?) -> Text {
  [only] = present.filter(form => form.category == category) else return ""
  if is_legible(only.text) and not acts_on_terminal(only.text) { only.text } else { "" }
}
