import ./placeholders
import ./plural { Category }
import ./samples { Name, one_line }

fn mistakes(name: Str, contents: [u8]) -> List<Text> {
  _ = parse(name, contents) catch e {
    return e.mistakes.map(m => if m.line is some(line) { "{line}: {m.reason}" } else { m.reason })
  }

  []
}

test "a file has comments, plain messages and plural forms" {
  locale = parse("en", "# Hello\n\n a.b = x = y # z \nn[one]=1\nempty =\nn[other] = 2\nn[one] = 3")
  expect locale.messages.keys() == ["a.b", "n", "empty"]
  expect locale.forms("a.b")
    == [Form { category: none, text: "x = y # z", placeholders: :found([]), line: 3 }]
  expect locale.forms("n").map(form => form.category) == [:one, :other, :one]
  expect locale.forms("n").map(form => form.line) == [4, 6, 7]
  expect locale.forms("absent").is_empty()
}

test "a file saved on Windows reads the same" {
  expect parse("en", "\u{feff}a = x\r\nb = y\r\n").messages == parse("en", "a = x\nb = y").messages
}

test "a file's own rule replaces the built-in one" {
  expect parse("ru", "").rule.example(:few) == 2
  expect parse(each("ru", "tlh"), "a = x\n@plural few: n = 7").rule.example(:few) == 7
}

test "every bad line is reported" {
  text = "a\n= x\na b = x\na[few = x\na[several] = x\na[one]b = x\n@locale en\nok = x"
  expect mistakes("en", text) == [
    "1: expected KEY = TEXT",
    "2: expected a key, with no spaces or brackets",
    "3: expected a key, with no spaces or brackets",
    "4: expected [zero], [one], [two], [few], [many] or [other] after the key",
    "5: expected [zero], [one], [two], [few], [many] or [other] after the key",
    "6: expected [zero], [one], [two], [few], [many] or [other] after the key",
    "7: only @plural may start with @",
  ]
}

test "a key has no spaces or brackets" {
  key = each("a]", "a\tb", "a\u{a0}b", "a [one]", "[one]")
  expect mistakes("en", "{key} = x") == ["1: expected a key, with no spaces or brackets"]
}

test "an invisible character in a key is named, since nobody could find it otherwise" {
  expect mistakes("en", "a\u{200b}b = x") == ["1: the key has an invisible character, U+200B"]
  expect mistakes("en", "a\u{1b}b = x") == ["1: the key has an invisible character, U+001B"]
  expect mistakes("en", "a\u{202e}b = x") == ["1: the key has an invisible character, U+202E"]

  // Joining two files that were saved on Windows leaves a byte-order mark in the middle.
  expect mistakes("en", "\u{feff}a = x\r\n\u{feff}b = x\r\n")
    == ["2: the key has an invisible character, U+FEFF"]
}

expect mistakes("en", "@pluralone: n = 1") == ["1: only @plural may start with @"]

expect mistakes("en", concat(["a = x\nb = ", [u8(0xe9)]])) == ["2: this line isn't UTF-8"]

expect mistakes("en", "a = x\nb = a\ra")
  == ["2: this line has a CR inside it; end each line with LF or CR LF"]

expect mistakes("en", "@plural other\n@plural other") == ["2: the file already has a @plural line"]

expect mistakes(each("en", "tlh"), "@plural one: n = 1; two: n = 1, 2")
  == ["1: bad plural rule: 1 would be both one and two"]

expect mistakes("tlh", "a = x")
  == ["no plural rule is built in for tlh; add a line such as \"@plural one: n = 1\""]

test "mistakes in rules are listed in order among the others, and a missing rule comes last" {
  expect mistakes("en", "@plural one: n = 1; two: n = 1\na\n@plural other\nb") == [
    "1: bad plural rule: 1 would be both one and two",
    "2: expected KEY = TEXT",
    "3: the file already has a @plural line",
    "4: expected KEY = TEXT",
  ]
  expect mistakes("tlh", "a") == [
    "1: expected KEY = TEXT",
    "no plural rule is built in for tlh; add a line such as \"@plural one: n = 1\"",
  ]
}

test "a damaged file is read, or refused with a reason" (position: u16, new_byte: u8?) {
  var contents = copy "# é\n@plural one: n % 10 = 1, 3..4\na = \{x:int}\nb[one] = \{\{é".bytes
  index = Int(position) % contents.size
  if new_byte is some(byte) { contents[index] = byte } else { contents.truncate(index) }
  _ = parse("tlh", contents) catch e { expect not e.mistakes.is_empty() }
}

table Gap | text: Str {
  tight   | ""
  space   | " "
  mixed   | " \t "
}

type Written = entry(Name, Category?, Text, Gap) | comment(Text, Gap) | blank(Gap)

test "a file reads back as it was written" (lines: List<Written>, is_from_windows: Bool) {
  var written = List<Text>(), expected = Map<Text, List<Form>>()
  for at, line in lines {
    match line {
      :entry(name, category, words, gap) => {
        text = one_line(words)
        label = if category is some(plural) { "{name.key}[{plural.name}]" } else { "{name.key}" }
        written.push("{gap.text}{label}{gap.text}={gap.text}{text}{gap.text}")
        form = Form { category, text, placeholders: placeholders.find(text), line: at + 1 }
        expected.get_or_insert(name.key, []).push(form)
      }
      :comment(words, gap) => written.push("{gap.text}#a = {one_line(words)}")
      :blank(gap) => written.push(gap.text)
    }
  }

  contents = if is_from_windows { "\u{feff}" + written.join("\r\n") } else { written.join("\n") }
  messages = parse("en", contents).messages
  expect messages == expected
  expect messages.keys() == expected.keys()
}

table Ending | text: Str {
  lf         | "\n"
  cr_lf      | "\r\n"
  cr_cr_lf   | "\r\r\n"
  cr         | "\r"
}

test "however its lines end, a file is refused or keeps every entry" (lines: List<(Bool, Ending)>) {
  var contents = "", keys = List<Text>()
  for at, (is_entry_line, ending) in lines {
    contents.add(if is_entry_line { "key{at} = x{ending.text}" } else { "# x{ending.text}" })
    if is_entry_line { keys.push("key{at}") }
  }

  locale = parse("en", contents) catch _ {
    expect lines.any(((_, ending)) => ending == :cr)
    return
  }

  expect locale.messages.keys() == keys
}

test "a backslash at the end of a text doesn't join it to the next line" {
  locale = parse("en", "a = x\\n \\\nb = y")
  expect locale.forms("a")[0].text == "x\\n \\" and locale.forms("b")[0].text == "y"
}
