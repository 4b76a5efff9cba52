// Reads a plural rule in CLDR's syntax for integers, with semicolons between the categories:
//
//     one: n % 10 = 1 and n % 100 != 11; few: n = 2..4 or n = 7, 9; other
import scan
import ./plural { Category, Clause, Modulus, Number, Relation, Rule, Span }

pub data BadRule { reason: Text }

const letters = ascii_set_where(c => c is 'a'..='z' | 'A'..='Z')
const digits = ascii_set("0123456789")

pub fn parse(text: Str) -> Rule fails BadRule {
  clauses = parse_clauses(text) catch e { fail BadRule { reason: e.message } }
  Rule(clauses) catch e {
    fail BadRule { reason: "{e.count} would be both {e.first.name} and {e.second.name}" }
  }
}

fn parse_clauses(text: Str) -> List<Clause> {
  var input = scan.new(text), clauses = List<Clause>()
  loop {
    category = Category.from_name(input.eat_word(letters))
      else fail input.error("expected zero, one, two, few, many or other")
    if category == :other {
      if input.skip_to_token() is none { return clauses }
      fail input.error("other takes the counts that are left, so nothing may follow it")
    }

    if not input.eat_token(":") { fail input.error("expected : after {category.name}") }
    clauses.push(parse_clause(edit input, category))
    while input.eat_keyword("or", letters) { clauses.push(parse_clause(edit input, category)) }

    if input.skip_to_token() is none { return clauses }
    if not input.eat_token(";") { fail input.error("expected \"and\", \"or\" or ;") }
  }
}

fn parse_clause(edit input: scan.Scanner, category: Category) -> Clause {
  var relations: List<Relation> = [parse_relation(edit input)]
  while input.eat_keyword("and", letters) { relations.push(parse_relation(edit input)) }
  Clause { category, relations }
}

fn parse_relation(edit input: scan.Scanner) -> Relation {
  if not input.eat_keyword("n", letters) { fail input.error("expected n, which is the count") }

  modulus: Modulus? = if input.eat_token("%") { parse_modulus(edit input) } else { none }
  is_negated = input.eat_token("!=")
  if not is_negated and not input.eat_token("=") { fail input.error("expected = or !=") }

  var spans: List<Span> = [parse_span(edit input)]
  while input.eat_token(",") { spans.push(parse_span(edit input)) }
  Relation { modulus, is_negated, spans }
}

fn parse_modulus(edit input: scan.Scanner) -> Modulus {
  Modulus.of(parse_number(edit input)) else fail input.error("expected a power of ten after %")
}

fn parse_span(edit input: scan.Scanner) -> Span {
  low = parse_number(edit input)
  high = if input.eat_token("..") { parse_number(edit input) } else { low }
  if high < low { fail input.error("the range {low}..{high} is backward") }
  Span { low, high }
}

fn parse_number(edit input: scan.Scanner) -> Number {
  if input.eat_word(digits).to_int() is some(number) and Number.of(number) is some(checked) {
    return checked
  }

  fail input.error("expected a number from 0 to {plural.largest_number}")
}
