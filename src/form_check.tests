import ./locales

fn faults_in(locale_name: Str, text: Str, is_plural_message: Bool) -> List<Fault> {
  locale = locales.parse(locale_name, text)
  faults(locale.forms("a"), locale.rule, is_plural_message)
}

expect faults_in("ru", "a[many] = x\na[one] = x\na[few] = x", true) == []
expect faults_in("ja", "a[other] = x", true) == []
expect faults_in("ru", "a = x", false) == []

test "English forms don't suit Russian" {
  expect faults_in("ru", "a[one] = x\na[other] = x", true)
    == [:missing(:few, 2, 1), :missing(:many, 0, 1), :never_used(:other, 2)]
}

test "a plain text doesn't stand in for other, nor the reverse" {
  expect faults_in("ja", "a = x", true) == [:missing(:other, 0, 1), :not_plain(1)]
  expect faults_in("ja", "a[other] = x", false) == [:not_plural(:other, 1)]
}

test "a form can't be repeated or empty" {
  expect faults_in("en", "a[one] = x\na[other] =\na[one] = x", true) == [:blank(2), :repeated(3)]
  expect faults_in("en", "a =  \na = x", false) == [:blank(1), :repeated(2)]
}

test "a text of only spaces or invisible characters is empty" {
  text = each("\u{3000}", "\u{a0}", "\u{200b}", "\u{200f}", "\u{2068} \u{2069}", "\u{0}\u{0}")
  expect faults_in("ja", "a = {text}", false) == [:blank(1)]
  expect faults_in("ja", "a[other] = {text}", true) == [:blank(1)]
}
