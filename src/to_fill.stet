// The lines that a worksheet gives a translator to fill, and the texts that they start with.
import ./form_check { can_produce }
import ./forms { Form }
import ./placeholders
import ./plural { Category }
import ./safe_text { acts_on_terminal }
import ./translations { Translation }
import ./validity
import ./visibility { is_legible }

// The form is the only one of its kind, and its text isn't empty and is safe to print.
spec fn can_carry(form: Form, present: [Form]) -> Bool {
  present.count(other => other.category == form.category) == 1
    and is_legible(form.text)
    and not acts_on_terminal(form.text)
}

spec fn starts_right(category: Category?, text: Str, present: [Form]) -> Bool {
  if text.is_empty() {
    every form in present { form.category != category or not can_carry(form, present) }
  } else {
    any form in present {
      form.category == category and form.text == text and can_carry(form, present)
    }
  }
}

pub fn lines(translation: Translation, key: Str) -> List<Form> {
  claim result.map(line => line.category) == categories_to_fill(translation, key)
  claim every line in result {
    starts_right(line.category, line.text, translation.locale.forms(key))
  }

  // Whatever is carried over, it's never a choice between texts, or harmful to print.
  claim every line in result {
    line.text.is_empty() or every form in translation.locale.forms(key) {
      if form.category == line.category { form.text == line.text }
    }
  }

  claim every line in result { not acts_on_terminal(line.text) }
  claim every line in result { line.placeholders == placeholders.find(line.text) }

  present = translation.locale.forms(key)
  categories_to_fill(translation, key)
    .map(category => Form(category, carried_over(present, category), line: none))
}

// The lines would be taken just as they start, since the message's only problems are extra forms.
pub fn are_right(translation: Translation, key: Str) -> Bool {
  claim if translation.is_ready(key) { result == translation.accepts(key, lines(translation, key)) }

  // Otherwise no sheet passes with their texts, however it orders them.
  claim result or not translation.is_ready(key) or every forms: List<Form> {
    if has_texts_of(forms, lines(translation, key)) { not translation.accepts(key, forms) }
  }

  printed = lines(translation, key)
  proof same_texts_pass(translation, key, printed)
  translation.faults(key, printed).is_empty()
}

// The lines to fill always have the right forms, so only their texts can make them fail.
proof fn same_texts_pass(translation: Translation, key: Str, printed: [Form]) {
  require printed == lines(translation, key)
  claim every forms: List<Form> {
    if has_texts_of(forms, lines(translation, key)) and translation.accepts(key, forms) {
      translation.accepts(key, printed)
    }
  } by {
    prove every form in printed {
      any own in forms {
        own.text == form.text and own.placeholders == form.placeholders
      }
    }

    prove validity.has_right_placeholders(printed, translation.source.forms(key))
    prove every form in printed { is_legible(form.text) }
  }

  spec wanted = categories_to_fill(translation, key)
  prove printed.size == wanted.size
    and every at in 0..printed.size { printed[at].category == wanted[at] }
  prove every category: Category {
    (any form in printed { form.category == category }) == wanted.has(category)
  }
}

spec fn has_texts_of(forms: [Form], printed: [Form]) -> Bool {
  every line in printed {
    any form in forms {
      form.text == line.text and form.placeholders == placeholders.find(form.text)
    }
  }
}

fn categories_to_fill(translation: Translation, key: Str) -> List<Category?> {
  claim result.all_distinct(category => category)
  claim if form_check.is_plural(translation.source.forms(key)) {
    not result.has(none) and every category: Category {
      result.has(category) == can_produce(translation.locale.rule, category)
    }
  } else {
    result == [none]
  }

  if not form_check.is_plural(translation.source.forms(key)) { return [none] }

  needed = Category.all.filter(category => translation.locale.rule.example(category) is not none)
  needed.map(category => some(category))
}

// A text that can't be printed as it is stays behind, since an altered one could be merged back.
fn carried_over(present: [Form], category: Category?) -> Text {
  claim starts_right(category, result, present)

  only = present.first_where(form => form.category == category) else return ""
  if present.count(form => form.category == category) > 1 { return "" }
  if is_legible(only.text) and not acts_on_terminal(only.text) { only.text } else { "" }
}
