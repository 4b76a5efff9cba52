fn among(low: Number, high: Number, modulus: Modulus? = none) -> Relation {
  Relation { modulus, is_negated: false, spans: [Span { low, high }] }
}

fn outside(low: Number, high: Number, modulus: Modulus? = none) -> Relation {
  Relation { ..among(low, high, modulus), is_negated: true }
}

fn clause(category: Category, relations: List<Relation>) -> Clause {
  Clause { category, relations }
}

fn polish() -> List<Clause> {
  [
    clause(:one, [among(1, 1)]),
    clause(:few, [among(2, 4, 10), outside(12, 14, 100)]),
    clause(:many, [outside(1, 1), outside(2, 4, 10)]),
    clause(:many, [among(12, 14, 100)]),
  ]
}

test "Polish counts" {
  expect evaluate(polish(), 1) == :one
  expect evaluate(polish(), each(2, 4, 22, 104, 1_000_003)) == :few
  expect evaluate(polish(), each(0, 5, 12, 21, 114, Int.max_value())) == :many
}

test "a count that matches no clause is other" {
  expect evaluate([], 1) == :other
  expect evaluate([clause(:one, [among(1, 1)])], each(0, 2)) == :other
}

test "clauses may overlap only if they agree" {
  expect evaluate([clause(:one, [among(0, 1)]), clause(:one, [among(1, 2)])], 1) == :one
  expect evaluate([clause(:one, [among(0, 1)]), clause(:few, [among(1, 2)])], 1) fails Ambiguous {
    count: 1,
    first: :one,
    second: :few,
  }
}
