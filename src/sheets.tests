import ./forms { label_of }
import ./locales
import ./plural { Category }
import ./samples { Name, one_line }

fn mistakes(contents: [u8]) -> List<Text> {
  _ = parse(contents) catch e { return e.mistakes.map(m => "{m.line else 0}: {m.reason}") }
  []
}

test "a sheet's first line names its locale" {
  name = each("pl", "sr@latin", "pt_PT.UTF-8", "de copy")
  heading = each("@worksheet {name}", "\u{feff}@worksheet {name}\r\n", " @worksheet\t {name} \n")
  expect parse(heading).locale == name
}

test "no other first line will do" {
  contents = each("", "@worksheet", "@worksheet \r\n", "@worksheetpl", "# @worksheet pl", "a = x")
  expect mistakes(contents) == ["1: expected @worksheet LOCALE"]
}

expect mistakes("@worksheet pl\ra = x\r")
  == ["1: this line has a CR inside it; end each line with LF or CR LF"]

test "every bad line of a sheet is reported, and it may have no rule" {
  expect mistakes("\n@worksheet pl\na x\n@plural other\nb = x\n@plural junk") == [
    "1: expected @worksheet LOCALE",
    "2: only @plural may start with @",
    "3: expected KEY = TEXT",
    "4: a worksheet may have no @plural line",
    "6: a worksheet may have no @plural line",
  ]
}

test "the rest of a sheet reads like a locale's file" (lines: List<(Name, Category?, Text)>) {
  rest = lines
    .map(((name, category, words)) => "\n{label_of(name.key, category)} = {one_line(words)}")
    .join("")
  expect parse("@worksheet en" + rest).messages == locales.parse("en", "# en" + rest).messages
}
