fn reason(text: Str) -> Text {
  _ = parse(text) catch e { return e.reason }
  "accepted"
}

test "and binds tighter than or" {
  rule = parse("few: n = 3 or n % 10 = 4 and n != 4")
  expect rule.clauses.map(clause => clause.relations.size) == [1, 2]
  expect rule.example(:few) == 3
}

test "a category can have any number of conditions" {
  expect parse("few: n != 0 and n != 1 and n != 2 and n != 3").example(:few) == 4
  expect parse("few: n = 9 or n = 8 or n = 7 or n = 6").example(:few) == 6
}

test "other may be named last, or alone" {
  expect parse("one: n = 1; other").clauses == parse("one:n=1").clauses
  expect parse("other").examples.map(example => example.category) == [:other]
}

expect reason("") == "expected zero, one, two, few, many or other"
expect reason("one: n = 1;") == "expected zero, one, two, few, many or other"
expect reason("one n = 1") == "expected : after one"
expect reason("one: i = 1") == "expected n, which is the count"
expect reason("one: n < 2") == "expected = or !="
expect reason("one: n = 1 few: n = 2") == "expected \"and\", \"or\" or ;"
expect reason("one: n % {each(0, 1, 7)} = 1") == "expected a power of ten after %"
expect reason("one: n = 4..2") == "the range 4..2 is backward"

expect reason("one: n = {each("", "-1", "1000001", "99999999999999999999")}")
  == "expected a number from 0 to 1000000"

expect reason("other: n = 2") == "other takes the counts that are left, so nothing may follow it"
expect reason("one: n % 10 = 1; many: n = 11..19") == "11 would be both one and many"

type Small = Int where 0 <= it <= 120
type Named = one | few | many

table Divisor | text: Str {
  whole       | ""
  ten         | " % 10"
  hundred     | " % 100"
}

data Condition { divisor: Divisor, is_negated: Bool, low: Small, width: Small, single: Small }

fn Condition.text(self) -> Text {
  operator = if @is_negated { "!=" } else { "=" }
  "n{@divisor.text} {operator} {@low}..{@low + @width}, {@single}"
}

fn Condition.is_met(self, count: Size) -> Bool {
  value = match @divisor {
    :whole => count
    :ten => count % 10
    :hundred => count % 100
  }

  is_listed = value == @single or @low <= value <= @low + @width
  if @is_negated { not is_listed } else { is_listed }
}

data Part { name: Named, a: Condition, b: Condition, c: Condition }

// No condition mentions a number over 240, so the counts below 1,000 show all that can happen.
test "a written rule agrees with trying each count" (first: Part, second: Part?) {
  parts: List<Part> = if second is some(part) { [first, part] } else { [first] }
  text = parts.map(p => "{p.name.name}: {p.a.text()} and {p.b.text()} or {p.c.text()}").join("; ")

  var first_counts = Map<Text, Int>()
  for count in 0..1000 {
    met = parts.filter(p => (p.a.is_met(count) and p.b.is_met(count)) or p.c.is_met(count))
    if met is [x, y] and x.name != y.name {
      expect reason(text) == "{count} would be both {x.name.name} and {y.name.name}"
      return
    }

    name = met.first()?.name.name else "other"
    if not first_counts.has(name) { first_counts[name] = count }
  }

  expect parse(text).examples.map(example => "{example.category.name} {example.count}")
    == first_counts.map((name, count) => "{name} {count}")
}

test "any text is read or refused" (text: Text) { _ = reason("one: n {text}") }
