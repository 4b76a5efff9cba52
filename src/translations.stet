// One locale beside its source, and how far along each of its messages is.
import ./catalogs { BadCatalog, Catalog }
import ./check { Fault }
import ./locales { Form, Locale }

pub data Translation { source: read Locale, locale: read Locale }

// A message is waiting while the source has a problem with it.
pub type Status = waiting | to_do | done

pub fn find(catalog: Catalog, name: Str) -> Translation fails BadCatalog {
  from catalog

  locale = catalog.locales[1..].first_where(other => other.name == name)
    else fail BadCatalog { mistakes: ["{name}: not a translation in this catalog"] }

  Translation { source: catalog.source(), locale }
}

// It's none if the source has no such message.
pub fn Translation.status(self, key: Str) -> Status? {
  original = @source.forms(key)
  if original.is_empty() { return none }
  if not check.faults_against(original, original, @source.rule).is_empty() { return :waiting }
  if @faults(key, @locale.forms(key)).is_empty() { :done } else { :to_do }
}

// Returns what `check` would list in this locale, if the message had these forms.
pub fn Translation.faults(self, key: Str, forms: [Form]) -> List<Fault> {
  check.faults_against(@source.forms(key), forms, @locale.rule)
}
