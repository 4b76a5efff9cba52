// The first check: a message has exactly the forms that its language needs.
import ./forms { Form }
import ./plural { Category, Count, Rule, assigns }
import ./visibility { is_legible }

pub type Fault =
  | missing(Category, example: Count, line: Int?)  // The rule gives `example` this category.
  | never_used(Category, line: Int?)  // The rule gives no count this category.
  | not_plural(Category, line: Int?)  // A plural form, where the source has a plain text
  | not_plain(line: Int?)  // A plain text, where the source has plural forms
  | repeated(line: Int?)
  | blank(line: Int?)

pub fn is_plural(source: [Form]) -> Bool {
  claim result == any form in source { form.category is not none }

  source.any(form => form.category is not none)
}

pub spec fn can_produce(rule: Rule, category: Category) -> Bool {
  any count: Count { assigns(rule.clauses, count, category) }
}

// A plural message has one form for each category that its rule can produce, and any other message
// has one plain text. Each gives a reader something to see.
pub spec fn has_right_forms(forms: [Form], rule: Rule, is_plural_message: Bool) -> Bool {
  (every form in forms { is_legible(form.text) })
    and (every i in 0..forms.size {
      every j in 0..i { forms[i].category != forms[j].category }
    })
    and (every form in forms { (form.category is not none) == is_plural_message })
    and if is_plural_message {
      every category: Category {
        (any form in forms { form.category == category }) == can_produce(rule, category)
      }
    } else {
      forms.size > 0
    }
}

// A change to a message's plural forms.
pub spec type Change = add(Category) | remove(Category)

pub spec fn asks_for(fault: Fault, change: Change) -> Bool {
  match change {
    :add(category) => fault is :missing(named, _, _) and named == category
    :remove(category) => fault is :never_used(named, _) and named == category
  }
}

pub spec fn is_needed(change: Change, forms: [Form], rule: Rule) -> Bool {
  match change {
    :add(category) => can_produce(rule, category)
      and every form in forms { form.category != category }
    :remove(category) => not can_produce(rule, category)
      and any form in forms { form.category == category }
  }
}

pub fn faults(forms: [Form], rule: Rule, is_plural_message: Bool) -> List<Fault> {
  proved require forms.size > 0
  claim result.is_empty() == has_right_forms(forms, rule, is_plural_message)
  claim every change: Change {
    (any fault in result { asks_for(fault, change) })
      == (is_plural_message and is_needed(change, forms, rule))
  }

  claim every fault in result {
    if fault is :missing(category, example, _) { assigns(rule.clauses, example, category) }
  }

  var found = if is_plural_message {
    missing_forms(forms, rule, forms[0].line)
  } else {
    List<Fault>()
  }

  spec is_complete = found.is_empty()
  for at, form in forms {
    invariant found.is_empty()
      == (is_complete and every i in 0..at {
        is_wanted(forms[i], rule, is_plural_message)
          and every j in 0..i { forms[i].category != forms[j].category }
      })

    invariant every change: Change {
      (any fault in found { asks_for(fault, change) })
        == (is_plural_message
          and is_needed(change, if change is :add(_) { forms } else { forms[..at] }, rule))
    }

    if form_fault(form, forms[..at], rule, is_plural_message) is some(fault) { found.push(fault) }
  }

  found
}

fn missing_forms(forms: [Form], rule: Rule, line: Int?) -> List<Fault> {
  claim result.is_empty() == every category: Category {
    if can_produce(rule, category) {
      any form in forms { form.category == category }
    }
  }

  claim every change: Change {
    (any fault in result { asks_for(fault, change) })
      == (change is :add(_) and is_needed(change, forms, rule))
  }

  Category.all.filter_map(category => {
    if forms.any(form => form.category == category) { return none }
    Fault.missing(category, try rule.example(category), line)
  })
}

spec fn is_wanted(form: Form, rule: Rule, is_plural_message: Bool) -> Bool {
  is_legible(form.text)
    and if form.category is some(category) {
      is_plural_message and can_produce(rule, category)
    } else {
      not is_plural_message
    }
}

fn form_fault(form: Form, earlier: [Form], rule: Rule, is_plural_message: Bool) -> Fault? {
  claim (result is none)
    == (is_wanted(form, rule, is_plural_message)
      and every other in earlier { other.category != form.category })

  if form.category is some(category) {
    if not is_plural_message { return :not_plural(category, form.line) }
    if rule.example(category) is none { return :never_used(category, form.line) }
  } else if is_plural_message {
    return :not_plain(form.line)
  }

  if earlier.any(other => other.category == form.category) { return :repeated(form.line) }
  if not is_legible(form.text) { return :blank(form.line) }
  none
}
