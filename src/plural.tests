fn among(low: Number, high: Number, modulus: Modulus? = none) -> Relation {
  Relation { modulus, is_negated: false, spans: [Span { low, high }] }
}

fn outside(low: Number, high: Number, modulus: Modulus? = none) -> Relation {
  Relation { ..among(low, high, modulus), is_negated: true }
}

fn clause(category: Category, relations: List<Relation>) -> Clause {
  Clause { category, relations }
}

fn polish() -> List<Clause> {
  [
    clause(:one, [among(1, 1)]),
    clause(:few, [among(2, 4, 10), outside(12, 14, 100)]),
    clause(:many, [outside(1, 1), outside(2, 4, 10)]),
    clause(:many, [among(12, 14, 100)]),
  ]
}

test "Polish counts" {
  expect evaluate(polish(), 1) == :one
  expect evaluate(polish(), each(2, 4, 22, 104, 1_000_003)) == :few
  expect evaluate(polish(), each(0, 5, 12, 21, 114, Int.max_value())) == :many
}

test "a count that matches no clause is other" {
  expect evaluate([], 1) == :other
  expect evaluate([clause(:one, [among(1, 1)])], each(0, 2)) == :other
}

test "clauses may overlap only if they agree" {
  expect evaluate([clause(:one, [among(0, 1)]), clause(:one, [among(1, 2)])], 1) == :one
  expect evaluate([clause(:one, [among(0, 1)]), clause(:few, [among(1, 2)])], 1) fails Ambiguous {
    count: 1,
    first: :one,
    second: :few,
  }
}

test "a rule knows the first count of each category, and Polish has no other" {
  rule = Rule(polish())
  expect Category.all.map(category => rule.example(category)) == [none, 1, none, 2, 0, none]
}

test "a category that no count reaches isn't produced" {
  rule = Rule([clause(:few, [among(3, 3, 10), among(24, 24, 100)])])
  expect rule.examples == [Example { category: :other, count: 0 }]
}

test "a category is found even at the far end of the scan" {
  rule = Rule([clause(:many, [outside(0, largest_number), among(0, 0, 1_000_000)])])
  expect rule.example(:many) == 2_000_000
}

test "an overlap is refused, with the first count that shows it" {
  clauses = [clause(:one, [among(1, 1, 10), outside(0, 500)]), clause(:few, [among(11, 11, 100)])]
  expect Rule(clauses) fails Ambiguous { count: 511, first: :one, second: :few }
}
