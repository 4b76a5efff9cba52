// One locale beside its source, and how far along each of its messages is.
import ./catalogs { Catalog }
import ./check { Fault }
import ./failures { BadInput }
import ./forms { Form }
import ./locales { Locale }
import ./validity { passes_both }

pub data Translation { source: read Locale, locale: read Locale }

// A message is waiting while the source has a problem with it.
pub type Status = waiting | to_do | done

pub fn find(catalog: Catalog, name: Str) -> Translation fails BadInput {
  from catalog
  claim succeeds == any locale in catalog.locales[1..] { locale.name == name }
  claim if succeeds {
    result.source == catalog.locales[0]
      and catalog.locales.has(result.locale)
      and result.locale.name == name
  }

  locale = catalog.locales[1..].first_where(other => other.name == name)
    else fail BadInput { mistakes: ["{name}: not a translation in this catalog"] }

  Translation { source: catalog.source(), locale }
}

// The source has the message, and passes both checks with it.
pub spec fn Translation.is_ready(self, key: Str) -> Bool {
  original = @source.forms(key)
  original.size > 0 and passes_both(original, original, @source.rule)
}

pub spec fn Translation.accepts(self, key: Str, forms: [Form]) -> Bool {
  passes_both(@source.forms(key), forms, @locale.rule)
}

pub spec fn Translation.needs(self, key: Str) -> Bool {
  @is_ready(key) and not @accepts(key, @locale.forms(key))
}

// It's none if the source has no such message.
pub fn Translation.status(self, key: Str) -> Status? {
  claim (result is none) == @source.forms(key).is_empty()
  claim (result == :to_do) == @needs(key)
  claim (result == :done) == (@is_ready(key) and @accepts(key, @locale.forms(key)))

  original = @source.forms(key)
  if original.is_empty() { return none }
  if not check.faults_against(original, original, @source.rule).is_empty() { return :waiting }
  if @faults(key, @locale.forms(key)).is_empty() { :done } else { :to_do }
}

// Returns what `check` would list in this locale, if the message had these forms.
pub fn Translation.faults(self, key: Str, forms: [Form]) -> List<Fault> {
  claim if @is_ready(key) { result.is_empty() == @accepts(key, forms) }

  check.faults_against(@source.forms(key), forms, @locale.rule)
}

// The two have the same forms and texts, whichever lines those are on.
fn is_unaltered(before: [Form], after: [Form]) -> Bool {
  before.size == after.size and every at in 0..before.size {
    before[at].category == after[at].category and before[at].text == after[at].text
  }
}

// All that a merge may do to a locale: give a message that's to do forms that pass both checks.
pub spec fn Translation.may_become(self, merged: Locale) -> Bool {
  merged.rule == @locale.rule and every key: Text {
    is_unaltered(@locale.forms(key), merged.forms(key))
      or (@needs(key) and @accepts(key, merged.forms(key)))
  }
}

pub fn Translation.allows(self, merged: Locale) -> Bool {
  claim result == @may_become(merged)

  merged.rule == @locale.rule
    and @locale.messages.all((key, _) => merged.messages.has(key) or @locale.forms(key).is_empty())
    and merged.messages.all((key, forms) => {
      is_unaltered(@locale.forms(key), forms)
        or (@status(key) == :to_do and @faults(key, forms).is_empty())
    })
}
