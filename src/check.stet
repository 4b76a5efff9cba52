// Finds what's wrong with each message, by putting it through both checks in every locale. The code
// comes first, then the terms that its claims use, and last the lemmas.
import ./catalogs { Catalog }
import ./form_check { Change, asks_for, has_right_forms, is_needed }
import ./forms { Form }
import ./locales { Locale }
import ./placeholder_check { agree }
import ./placeholders { Placeholder }
import ./plural { Rule }
import ./validity { has_right_placeholders, is_valid, mentions, passes_both, same_placeholders }

pub data Problem { locale: Text, fault: Fault }

pub type Fault =
  | untranslated
  | not_in_source(line: Int?)
  | form(form_check.Fault)
  | malformed(reason: Text, line: Int?)
  | placeholder(placeholder_check.Fault, line: Int?)

pub data Finding { key: Text, problems: List<Problem> }

// Lists every message that isn't valid, and no other.
pub fn findings(catalog: Catalog) -> List<Finding> {
  claim are_findings(result, catalog)
  claim every finding in result { finding.problems == problems(catalog, finding.key) }

  var found = List<Finding>()
  for key in catalog.keys() {
    own = problems(catalog, key)
    if not own.is_empty() { found.push(Finding { key, problems: own }) }
  }

  found
}

// Returns what's wrong with one of the catalog's messages, a locale at a time.
pub fn problems(catalog: Catalog, key: Str) -> List<Problem> {
  require catalog.locales.any(locale => not locale.forms(key).is_empty())
  claim result.is_empty() == is_valid(catalog, key)

  // Each locale is told of exactly the plural forms that it should add or remove.
  claim every name: Text, change: Change {
    tells(result, name, change) == any locale in catalog.locales {
      locale.name == name and should_make(change, locale, key, catalog.locales[0].forms(key))
    }
  }

  // One problem is enough to make a message invalid, but every text that needs mending is named.
  claim catalog.locales[0].forms(key).is_empty() or every locale in catalog.locales {
    has_blamed_texts(result, locale, key, declared_in(catalog.locales[0].forms(key)))
  }

  source = catalog.source().forms(key)
  if source.is_empty() { return strays(catalog, key) }

  is_plural = form_check.is_plural(source)
  declared = declared_in(source)
  var found = List<Problem>()
  for at, locale in catalog.locales {
    invariant found.is_empty() == every done in catalog.locales[..at] {
      is_faultless(done.forms(key), done.rule, is_plural, declared)
    }

    invariant every name: Text, change: Change {
      tells(found, name, change) == any done in catalog.locales[..at] {
        done.name == name and should_make(change, done, key, source)
      }
    }

    invariant every done in catalog.locales[..at] { has_blamed_texts(found, done, key, declared) }

    own = faults(locale.forms(key), locale.rule, is_plural, declared)
    found.append(own.map(fault => Problem { locale: locale.name, fault }))
  }

  proof faultless_is_valid(catalog, key, is_plural, declared)
  found
}

// Returns what would be wrong with these forms, in a locale that has this rule.
pub fn faults_against(source: [Form], forms: [Form], rule: Rule) -> List<Fault> {
  claim if source.size > 0 and (forms == source or has_right_placeholders(source, source)) {
    result.is_empty() == passes_both(source, forms, rule)
  }

  declared = declared_in(source)
  prove every form in source {
    if has_right_placeholders(source, source) { uses_declared(form, declared) }
  } by {
    same_uses_declared(form, source, declared)
  }

  faults(forms, rule, form_check.is_plural(source), declared)
}

// Points to each translation of a key that the source doesn't have.
fn strays(catalog: Catalog, key: Str) -> List<Problem> {
  claim result.is_empty() == every locale in catalog.locales { locale.forms(key).is_empty() }

  catalog.locales.filter_map(locale => {
    first = try locale.forms(key).first()
    Problem { locale: locale.name, fault: :not_in_source(first.line) }
  })
}

// Returns the placeholders of all of the source's forms, so that one form that has left a
// placeholder out is blamed for it, and not the translations. It's none if a form is malformed.
fn declared_in(source: [Form]) -> List<Placeholder>? {
  claim is_union(result, source)

  var all = Set<Placeholder>()
  for at, form in source {
    invariant every done in source[..at] { done.placeholders is :found(_) }
    invariant every placeholder: Placeholder {
      all.has(placeholder) == any done in source[..at] { mentions(done, placeholder) }
    }

    :found(used) = form.placeholders else return none
    all.extend(used)
  }

  all.keys()
}

fn faults(forms: [Form], rule: Rule, is_plural: Bool, declared: List<Placeholder>?) -> List<Fault> {
  claim result.is_empty() == is_faultless(forms, rule, is_plural, declared)
  claim every change: Change {
    (any fault in result { fault is :form(inner) and asks_for(inner, change) })
      == (is_plural and forms.size > 0 and is_needed(change, forms, rule))
  }

  claim every form in forms {
    uses_declared(form, declared) or any fault in result { blames_text(fault, form) }
  }

  if forms.is_empty() { return [:untranslated] }

  form_check.faults(forms, rule, is_plural).map(fault => Fault.form(fault))
    + forms.flat_map(form => text_faults(form, declared))
}

fn text_faults(form: Form, declared: List<Placeholder>?) -> List<Fault> {
  claim result.is_empty() == uses_declared(form, declared)
  claim every fault in result { blames_text(fault, form) }

  match form.placeholders {
    :malformed(reason) => [:malformed(reason, form.line)]
    :found(used) => {
      wanted = declared else return []
      placeholder_check.faults(used, wanted).map(fault => Fault.placeholder(fault, form.line))
    }
  }
}

// Terms for the claims above

// There's one finding for each message that isn't valid, in order, and it gives a reason.
pub spec fn are_findings(found: [Finding], catalog: Catalog) -> Bool {
  found.map(finding => finding.key) == catalog.keys().filter(key => not is_valid(catalog, key))
    and every finding in found { not finding.problems.is_empty() }
}

spec fn tells(found: [Problem], name: Str, change: Change) -> Bool {
  any problem in found {
    problem.locale == name and problem.fault is :form(fault) and asks_for(fault, change)
  }
}

// A locale that lacks the whole message is only told that.
spec fn should_make(change: Change, locale: Locale, key: Str, source: [Form]) -> Bool {
  (any form in source { form.category is not none })
    and locale.forms(key).size > 0
    and is_needed(change, locale.forms(key), locale.rule)
}

spec fn blames_text(fault: Fault, form: Form) -> Bool {
  fault is :malformed(_, line) | :placeholder(_, line) and line == form.line
}

// Each of the locale's texts has the declared placeholders, or else a problem names its line.
spec fn has_blamed_texts(
  found: [Problem],
  locale: Locale,
  key: Str,
  declared: List<Placeholder>?,
) -> Bool {
  every form in locale.forms(key) {
    uses_declared(form, declared) or any problem in found {
      problem.locale == locale.name and blames_text(problem.fault, form)
    }
  }
}

spec fn is_union(declared: List<Placeholder>?, source: [Form]) -> Bool {
  if declared is some(all) {
    (every form in source { form.placeholders is :found(_) }) and every placeholder: Placeholder {
      all.has(placeholder) == any form in source { mentions(form, placeholder) }
    }
  } else {
    any form in source { form.placeholders is :malformed(_) }
  }
}

// The code's way to `passes_both`, which compares each form with just one list of placeholders.
spec fn is_faultless(
  forms: [Form],
  rule: Rule,
  is_plural: Bool,
  declared: List<Placeholder>?,
) -> Bool {
  has_right_forms(forms, rule, is_plural) and every form in forms { uses_declared(form, declared) }
}

// If the source is malformed, nothing is declared, and the form only has to be well formed.
spec fn uses_declared(form: Form, declared: List<Placeholder>?) -> Bool {
  form.placeholders is :found(used)
    and if declared is some(wanted) { agree(used, wanted) } else { true }
}

// Lemmas

// The code compares each form with the union of the source's forms. That comes to the same as
// comparing it with each of them, since the source's own forms are compared too.
proof fn faultless_is_valid(
  catalog: Catalog,
  key: Str,
  is_plural: Bool,
  declared: List<Placeholder>?,
) {
  spec source = catalog.locales[0].forms(key)

  require source.size > 0, is_union(declared, source)
  require is_plural == any form in source { form.category is not none }

  claim is_valid(catalog, key) == every locale in catalog.locales {
    is_faultless(locale.forms(key), locale.rule, is_plural, declared)
  }

  if every original in source { uses_declared(original, declared) } {
    prove every locale in catalog.locales {
      every form in locale.forms(key) {
        uses_declared(form, declared)
          == every original in source { same_placeholders(form, original) }
      }
    }
  } else {
    prove every form in source {
      if every original in source { same_placeholders(form, original) } {
        uses_declared(form, declared)
      }
    } by {
      same_uses_declared(form, source, declared)
    }
  }
}

proof fn same_uses_declared(form: Form, source: [Form], declared: List<Placeholder>?) {
  require source.size > 0, is_union(declared, source)
  claim if every original in source { same_placeholders(form, original) } {
    uses_declared(form, declared)
  }
}
