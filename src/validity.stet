// What "valid" means, and what that promises a reader. None of this runs: check.stet has the code,
// which is proved against it.
import ./catalogs { Catalog }
import ./form_check { has_right_forms }
import ./forms { Form }
import ./locales { Locale }
import ./placeholder_check { agree }
import ./placeholders { Placeholder }
import ./plural { Category, Count, Rule, assigns }
import ./visibility { is_legible }

// The source is one of the locales, so it has to pass too.
pub spec fn is_valid(catalog: Catalog, key: Str) -> Bool {
  every locale in catalog.locales {
    passes_both(catalog.locales[0].forms(key), locale.forms(key), locale.rule)
  }
}

// The two checks, for one locale's forms of a message.
pub spec fn passes_both(source: [Form], forms: [Form], rule: Rule) -> Bool {
  has_right_forms(forms, rule, any form in source { form.category is not none })
    and has_right_placeholders(forms, source)
}

pub spec fn has_right_placeholders(forms: [Form], source: [Form]) -> Bool {
  every form in forms {
    every original in source { same_placeholders(form, original) }
  }
}

pub spec fn same_placeholders(form: Form, original: Form) -> Bool {
  form.placeholders is :found(used)
    and original.placeholders is :found(declared)
    and agree(used, declared)
}

pub spec fn mentions(form: Form, placeholder: Placeholder) -> Bool {
  form.placeholders is :found(used) and used.has(placeholder)
}

// Whatever the count, a reader of a valid message is shown some text. That text drops no value
// that the source shows, and asks for none that the app doesn't supply.
pub proof fn every_reader_is_served(
  catalog: Catalog,
  key: Str,
  locale: Locale,
  count: Count,
  category: Category,
) {
  require is_valid(catalog, key), catalog.locales.has(locale)
  require assigns(locale.rule.clauses, count, category)
  claim any form in locale.forms(key) {
    (form.category is none or form.category == category) and is_legible(form.text)
  }

  claim every form in locale.forms(key) {
    every original in catalog.locales[0].forms(key) {
      every placeholder: Placeholder {
        mentions(form, placeholder) == mentions(original, placeholder)
      }
    }
  }

  // Validity covers this locale, and forms that match have the very same placeholders.
  spec forms = locale.forms(key)
  spec source = catalog.locales[0].forms(key)
  prove has_right_forms(forms, locale.rule, any form in source { form.category is not none })
  prove every form in forms {
    every original in source {
      every placeholder: Placeholder {
        mentions(form, placeholder) == mentions(original, placeholder)
      }
    }
  } by {
    same_mentions(form, original)
  }
}

proof fn same_mentions(form: Form, original: Form) {
  require same_placeholders(form, original)
  claim every placeholder: Placeholder {
    mentions(form, placeholder) == mentions(original, placeholder)
  }
}
