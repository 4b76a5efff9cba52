// The plural rule evaluator: which category a count has, and which categories a rule can produce.
must not panic

pub type Category = zero | one | two | few | many | other

// CLDR's rules need no larger number, and only divide by powers of ten. Within those limits a rule
// soon repeats itself, which is how a finite scan can settle what it does for every count.
pub const largest_number = 1_000_000
pub type Number = Int where 0 <= it <= largest_number
pub type Modulus = Int where it is 10 | 100 | 1_000 | 10_000 | 100_000 | 1_000_000

pub type Count = Int where it >= 0

// Both ends are included.
pub data Span { low: Number, high: Number }

// A test of the count, such as `n % 100 != 12..14`.
pub data Relation { modulus: Modulus?, is_negated: Bool, spans: List<Span> }

// A count has the category if all of the relations hold. An `or` is written as several clauses.
pub data Clause { category: Category, relations: List<Relation> }

spec fn satisfies(count: Int, relation: Relation) -> Bool {
  value = if relation.modulus is some(modulus) { count % modulus } else { count }
  relation.is_negated != (any span in relation.spans { span.low <= value <= span.high })
}

spec fn matches(count: Int, clause: Clause) -> Bool {
  every relation in clause.relations { satisfies(count, relation) }
}

// What a rule means, whatever the order of its clauses. A count that matches none is `other`.
pub spec fn assigns(clauses: [Clause], count: Int, category: Category) -> Bool {
  (any clause in clauses { clause.category == category and matches(count, clause) })
    or (category == :other and every clause in clauses { not matches(count, clause) })
}

// The clauses give this count two categories.
pub data Ambiguous { count: Count, first: Category, second: Category }

fn Relation.holds(self, count: Count) -> Bool {
  claim result == satisfies(count, self)

  value: Int = if @modulus is some(modulus) { count % modulus } else { count }
  @spans.any(span => span.low <= value <= span.high) != @is_negated
}

fn Clause.holds(self, count: Count) -> Bool {
  claim result == matches(count, self)

  @relations.all(relation => relation.holds(count))
}

// Returns the count's only category, or fails if it has two.
fn evaluate(clauses: [Clause], count: Count) -> Category {
  claim if succeeds {
    every category: Category { assigns(clauses, count, category) == (category == result) }
  }

  claim if fails Ambiguous { first, second, .. } {
    first != second and assigns(clauses, count, first) and assigns(clauses, count, second)
  }

  chosen = clauses.first_where(clause => clause.holds(count)) else return :other
  rival = clauses.first_where(clause => clause.category != chosen.category and clause.holds(count))
  if rival is some(clause) {
    fail Ambiguous { count, first: chosen.category, second: clause.category }
  }

  chosen.category
}
