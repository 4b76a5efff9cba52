// Decides what becomes of each message in a sheet.
import ./check { Fault }
import ./forms { Form }
import ./placeholders
import ./sheets { Sheet }
import ./to_fill
import ./translations { Translation }
import ./visibility { is_legible }
import ./worksheet

pub type Verdict = skipped | refused(Refusal) | taken
pub type Refusal = already_done | waiting | not_in_source | out_of_date | faulty(List<Fault>)

// A message as the sheet has it.
pub data Judged { key: Text, forms: List<Form>, verdict: Verdict }

// The sheet has each line that `todo` would print, in any order, and no more lines than that.
spec fn is_as_printed(translation: Translation, key: Str, forms: [Form]) -> Bool {
  printed = to_fill.lines(translation, key)
  forms.size == printed.size and every line in printed {
    any form in forms { form.category == line.category and form.text == line.text }
  }
}

// Lines that are right already are printed as comments, so only a translator puts them in a sheet.
spec fn is_left_alone(translation: Translation, key: Str, forms: [Form]) -> Bool {
  is_as_printed(translation, key, forms) and not translation.accepts(key, forms)
}

// The comments above the message came from `todo`, but don't show every text that it has now.
spec fn is_out_of_date(translation: Translation, sheet: Sheet, key: Str, forms: [Form]) -> Bool {
  forms.first() is some(first)
    and (any _, comment in sheet.comments {
      sheet.has_above(first, comment) and comment.starts_with(worksheet.problem_start(translation))
    })
    and any comment in worksheet.text_comments(translation, key) {
      not sheet.has_above(first, comment)
    }
}

spec fn deserves(translation: Translation, sheet: Sheet, key: Str, forms: [Form]) -> Bool {
  translation.needs(key)
    and translation.accepts(key, forms)
    and not is_out_of_date(translation, sheet, key, forms)
}

spec fn is_unfilled(forms: [Form]) -> Bool {
  every form in forms { not is_legible(form.text) }
}

pub fn judge_all(translation: Translation, sheet: Sheet) -> List<Judged> {
  claim result.map(message => message.key) == sheet.messages.keys()
  claim every message in result {
    sheet.messages.get(message.key) == message.forms
      and (message.verdict is :taken) == deserves(translation, sheet, message.key, message.forms)
      and if is_unfilled(message.forms) { message.verdict is :skipped }
  }

  claim every message in result {
    if translation.needs(message.key) {
      (message.verdict is :skipped)
        == (is_unfilled(message.forms) or is_left_alone(translation, message.key, message.forms))
    }
  }

  claim every message in result {
    (message.verdict is :refused(:out_of_date))
      == (translation.needs(message.key)
        and message.verdict is not :skipped
        and is_out_of_date(translation, sheet, message.key, message.forms))
  }

  sheet.messages.map((key, forms) => Judged {
    key,
    forms,
    verdict: judge(translation, sheet, key, forms),
  })
}

// Whatever `todo` prints without a # is skipped if it comes back as it was.
pub proof fn as_printed_is_skipped(
  translation: Translation,
  sheet: Sheet,
  key: Str,
  forms: [Form],
) {
  require translation.needs(key), not to_fill.are_right(translation, key)
  require is_as_printed(translation, key, forms)
  require every form in forms { form.placeholders == placeholders.find(form.text) }
  claim judge(translation, sheet, key, forms) is :skipped
}

fn judge(translation: Translation, sheet: Sheet, key: Str, forms: [Form]) -> Verdict {
  claim (result is :taken) == deserves(translation, sheet, key, forms)
  claim if is_unfilled(forms) { result is :skipped }
  claim if translation.needs(key) {
    (result is :skipped) == (is_unfilled(forms) or is_left_alone(translation, key, forms))
  }

  claim (result is :refused(:out_of_date))
    == (translation.needs(key)
      and result is not :skipped
      and is_out_of_date(translation, sheet, key, forms))

  if not forms.any(form => is_legible(form.text)) { return :skipped }

  match translation.status(key) else return :refused(:not_in_source) {
    :waiting => :refused(:waiting)
    :done if has_same_texts(translation.locale.forms(key), forms) => :skipped
    :done => :refused(:already_done)
    :to_do => {
      faults = translation.faults(key, forms)
      if not faults.is_empty() and has_same_texts(to_fill.lines(translation, key), forms) {
        return :skipped
      }

      if has_changed(translation, key, sheet.comments_above(forms[0])) {
        return :refused(:out_of_date)
      }

      if faults.is_empty() { :taken } else { :refused(:faulty(faults)) }
    }
  }
}

// Without a problem among the comments, the message was typed by hand and there's no telling.
fn has_changed(translation: Translation, key: Str, comments: Set<Text>) -> Bool {
  start = worksheet.problem_start(translation)
  comments.any(comment => comment.starts_with(start))
    and not worksheet.text_comments(translation, key).all(comment => comments.has(comment))
}

// The order doesn't matter. `expected` is a message that's done or its lines to fill, and neither
// repeats a form, so the sizes settle the rest.
fn has_same_texts(expected: [Form], forms: [Form]) -> Bool {
  expected.size == forms.size
    and expected.all(
      wanted => forms.any(form => form.category == wanted.category and form.text == wanted.text)
    )
}
