import ./locales
import ./plural { Category, Count }
import ./rule_syntax

fn categories(locale: Str) -> Text {
  rule = rule_syntax.parse(for_locale(locale) else panic("no rule for {locale}"))
  Category.all.filter(category => rule.example(category) is not none).map(c => c.name).join(" ")
}

expect categories(each("ja", "zh-Hant-TW")) == "other"
expect categories(each("en", "EN_gb", "de", "hi")) == "one other"
expect categories(each("fr", "es")) == "one many other"
expect categories(each("ru", "pl")) == "one few many"
expect categories(each("cs", "lt", "sr_Latn")) == "one few other"
expect categories(each("ar", "cy")) == "zero one two few many other"

expect for_locale(each("", "tlh", "e", "-en")) is none

test "Portugal has its own rule, and Brazil has the language's" {
  expect for_locale(each("pt_PT", "pt-Latn-PT", "pt_PT_ao1990")) == for_locale("es")
  expect for_locale(each("pt-BR", "pt-Latn-BR", "pt-Latn", "pt-BR-x-pt")) == for_locale("fr")
}

test "Portugal keeps its rule under a POSIX name" {
  expect for_locale(each("pt_PT.UTF-8", "pt_PT@euro")) == for_locale("es")
}

expect categories("sr@latin") == "one few other"

test "any other script or region has the language's rule" {
  suffix = each("-Latn", "_US", "-Cyrl-RS", "_arab_419")
  for family in families {
    for language in family.languages.words() {
      expect for_locale(language.upper_ascii() + suffix) == family.rule
    }
  }
}

test "an encoding or a modifier never changes a locale's rule" {
  suffix = each("@latin", "@euro", ".UTF-8", ".utf8", ".ISO-8859-15@euro")
  for family in families {
    for tag in family.languages.words() {
      name = if tag.has('-') { tag.replace("-", "_") } else { "{tag}_US" }
      expect for_locale(name + suffix) == family.rule
      if suffix.starts_with("@") { expect for_locale(tag + suffix) == family.rule }
    }
  }
}

// This could as well be Russian that was translated from English, so it isn't guessed at.
expect for_locale("en.ru") is none

test "every rule is sound, and no language is listed twice" {
  var seen = Set<Text>()
  for family in families {
    _ = rule_syntax.parse(family.rule)
    for language in family.languages.words() {
      expect not seen.has(language)
      seen.add(language)
    }
  }
}

// ICU's answers, which owe nothing to the rules here. The file explains its layout.
const icu_samples: [u8] = embed "../reference/plural_samples.txt"

data Sample { count: Count, category: Category }
data Reference { languages: List<Text>, samples: List<Sample> }

table marked(mark: u8) -> Category {
  '0'  => :zero
  '1'  => :one
  '2'  => :two
  'f'  => :few
  'm'  => :many
  else => :other
}

// Each one's samples are in the order of their counts.
fn references() -> List<Reference> {
  text = icu_samples.utf8_lossy()
  text.split_text("\n\n").list()[1..].map(paragraph => {
    lines = paragraph.lines()
    var samples = List<Sample>()
    for row in lines[1..] {
      words = row.words().list()
      for word in words[1..] {
        start = word.to_int() else panic("{word} isn't a count")
        for offset, mark in words[0].bytes {
          samples.push(Sample { count: start + offset, category: marked(mark) })
        }
      }
    }

    Reference {
      languages: lines[0].words().map(language => "{language}"),
      samples: samples.sorted_by(sample => sample.count),
    }
  })
}

test "the built-in languages are exactly those that ICU was asked about" {
  built_in = families.flat_map(family => family.languages.words().map(language => "{language}"))
  asked = references().flat_map(reference => reference.languages.map(tag => tag.lower_ascii()))
  expect built_in.sorted() == asked.sorted()
}

test "each language's file gets a rule that agrees with ICU" {
  set_time_limit(120s)
  for reference in references() {
    expect reference.samples.size == 800
    first_counts = Category.all.map(category => {
      reference.samples.first_where(sample => sample.category == category)?.count
    })

    for language in reference.languages {
      rule = locales.parse(language, "").rule
      for sample in reference.samples {
        given = plural.evaluate(rule.clauses, sample.count)
        if given != sample.category {
          panic("in {language}, {sample.count} should be {sample.category}, and not {given}")
        }
      }

      expect Category.all.map(category => rule.example(category)) == first_counts
    }
  }
}
