// The plural rules that are built in. They're CLDR 48's cardinal rules, as they apply to integers.

data Family { languages: Str, rule: Str }

const families: List<Family> = [
  Family { languages: "id ja jv km ko lo ms my th vi yo yue zh", rule: "other" },
  Family {
    languages: "af az bg da de el en et eu fi gl hu ka kk ky lb ml mn mr nb ne nl nn no ps sq sv sw ta te tr ur uz",
    rule: "one: n = 1",
  },
  Family { languages: "am bn fa gu hi hy kn pa si zu", rule: "one: n = 0, 1" },
  Family { languages: "ca es it pt-pt", rule: "one: n = 1; many: n != 0 and n % 1000000 = 0" },
  Family { languages: "fr pt", rule: "one: n = 0, 1; many: n != 0 and n % 1000000 = 0" },
  Family { languages: "is mk", rule: "one: n % 10 = 1 and n % 100 != 11" },
  Family { languages: "fil tl", rule: "one: n % 10 != 4, 6, 9" },
  Family { languages: "he", rule: "one: n = 1; two: n = 2" },
  Family { languages: "cs sk", rule: "one: n = 1; few: n = 2..4" },
  Family { languages: "ro", rule: "one: n = 1; few: n = 0 or n != 1 and n % 100 = 1..19" },
  Family {
    languages: "lv",
    rule: "zero: n % 10 = 0 or n % 100 = 11..19; one: n % 10 = 1 and n % 100 != 11",
  },
  Family {
    languages: "lt",
    rule: "one: n % 10 = 1 and n % 100 != 11; few: n % 10 = 2..9 and n % 100 != 11..19",
  },
  Family {
    languages: "bs hr sr",
    rule: "one: n % 10 = 1 and n % 100 != 11; few: n % 10 = 2..4 and n % 100 != 12..14",
  },
  Family {
    languages: "be ru uk",
    rule: """
      one: n % 10 = 1 and n % 100 != 11;
      few: n % 10 = 2..4 and n % 100 != 12..14;
      many: n % 10 = 0, 5..9 or n % 100 = 11..14
      """,
  },
  Family {
    languages: "pl",
    rule: """
      one: n = 1;
      few: n % 10 = 2..4 and n % 100 != 12..14;
      many: n != 1 and n % 10 = 0, 1, 5..9 or n % 100 = 12..14
      """,
  },
  Family { languages: "sl", rule: "one: n % 100 = 1; two: n % 100 = 2; few: n % 100 = 3, 4" },
  Family { languages: "gd", rule: "one: n = 1, 11; two: n = 2, 12; few: n = 3..10, 13..19" },
  Family { languages: "ga", rule: "one: n = 1; two: n = 2; few: n = 3..6; many: n = 7..10" },
  Family {
    languages: "mt",
    rule: "one: n = 1; two: n = 2; few: n = 0 or n % 100 = 3..10; many: n % 100 = 11..19",
  },
  Family {
    languages: "ar",
    rule: "zero: n = 0; one: n = 1; two: n = 2; few: n % 100 = 3..10; many: n % 100 = 11..99",
  },
  Family { languages: "cy", rule: "zero: n = 0; one: n = 1; two: n = 2; few: n = 3; many: n = 6" },
]

// Returns the text of the rule for a locale such as pt-PT, sr_Latn_RS or de_DE.UTF-8@euro. A region
// without a rule of its own has its language's.
pub fn for_locale(locale: Str) -> Text? {
  (name, _modifier) = locale.cut('@')
  tag = name.lower_ascii().replace("_", "-")
  parts = tag.split('-').list()
  language = parts[0]

  // A script has four letters, and comes before the region.
  place = parts[1..].first_where(part => part.size != 4) else return for_tag(language)
  (region, _encoding) = place.cut('.')
  for_tag("{language}-{region}") else for_tag(language)
}

fn for_tag(tag: Str) -> Text? {
  families.first_where(family => family.languages.words().has(tag))?.rule
}
