// One locale beside its source, and how far along each of its messages is.
import ./catalogs { BadCatalog, Catalog }
import ./check { Fault, passes_both }
import ./locales { Form, Locale }

pub data Translation { source: read Locale, locale: read Locale }

// A message is waiting while the source has a problem with it.
pub type Status = waiting | to_do | done

pub fn find(catalog: Catalog, name: Str) -> Translation fails BadCatalog {
  from catalog
  claim succeeds == any locale in catalog.locales[1..] { locale.name == name }
  claim if succeeds {
    result.source == catalog.locales[0]
      and catalog.locales.has(result.locale)
      and result.locale.name == name
  }

  locale = catalog.locales[1..].first_where(other => other.name == name)
    else fail BadCatalog { mistakes: ["{name}: not a translation in this catalog"] }

  Translation { source: catalog.source(), locale }
}

// The source has the message, and passes both checks with it.
pub spec fn Translation.is_ready(self, key: Str) -> Bool {
  original = @source.forms(key)
  original.size > 0 and passes_both(original, original, @source.rule)
}

pub spec fn Translation.accepts(self, key: Str, forms: [Form]) -> Bool {
  passes_both(@source.forms(key), forms, @locale.rule)
}

pub spec fn Translation.needs(self, key: Str) -> Bool {
  @is_ready(key) and not @accepts(key, @locale.forms(key))
}

// It's none if the source has no such message.
pub fn Translation.status(self, key: Str) -> Status? {
  claim (result is none) == @source.forms(key).is_empty()
  claim (result == :to_do) == @needs(key)
  claim (result == :done) == (@is_ready(key) and @accepts(key, @locale.forms(key)))

  original = @source.forms(key)
  if original.is_empty() { return none }
  if not check.faults_against(original, original, @source.rule).is_empty() { return :waiting }
  if @faults(key, @locale.forms(key)).is_empty() { :done } else { :to_do }
}

// Returns what `check` would list in this locale, if the message had these forms.
pub fn Translation.faults(self, key: Str, forms: [Form]) -> List<Fault> {
  claim if @is_ready(key) { result.is_empty() == @accepts(key, forms) }

  check.faults_against(@source.forms(key), forms, @locale.rule)
}
