import ./plural { Category }
import ./rule_syntax

fn categories(locale: Str) -> Text {
  rule = rule_syntax.parse(for_locale(locale) else panic("no rule for {locale}"))
  Category.all.filter(category => rule.example(category) is not none).map(c => c.name).join(" ")
}

expect categories(each("ja", "zh-Hant-TW")) == "other"
expect categories(each("en", "EN_gb", "de", "hi")) == "one other"
expect categories(each("fr", "es")) == "one many other"
expect categories(each("ru", "pl")) == "one few many"
expect categories(each("cs", "lt", "sr_Latn")) == "one few other"
expect categories(each("ar", "cy")) == "zero one two few many other"

expect for_locale(each("", "tlh", "e", "-en")) is none

test "Portugal has its own rule, and Brazil has the language's" {
  expect for_locale("pt_PT") == for_locale("es")
  expect for_locale("pt-BR") == for_locale("fr")
}

test "every rule is sound, and no language is listed twice" {
  var seen = Set<Text>()
  for family in families {
    _ = rule_syntax.parse(family.rule)
    for language in family.languages.words() {
      expect not seen.has(language)
      seen.add(language)
    }
  }
}
