// The plural rule evaluator: which category a count has, and which categories a rule can produce.
must not panic

pub type Category = zero | one | two | few | many | other

// CLDR's rules need no larger number, and only divide by powers of ten. Within those limits a rule
// soon repeats itself, which is how a finite scan can settle what it does for every count.
pub const largest_number = 1_000_000
pub type Number = Int where 0 <= it <= largest_number
pub type Modulus = Int where it is 10 | 100 | 1_000 | 10_000 | 100_000 | 1_000_000

pub type Count = Int where it >= 0

// Both ends are included.
pub data Span { low: Number, high: Number }

// A test of the count, such as `n % 100 != 12..14`.
pub data Relation { modulus: Modulus?, is_negated: Bool, spans: List<Span> }

// A count has the category if all of the relations hold. An `or` is written as several clauses.
pub data Clause { category: Category, relations: List<Relation> }

spec fn satisfies(count: Int, relation: Relation) -> Bool {
  value = if relation.modulus is some(modulus) { count % modulus } else { count }
  relation.is_negated != (any span in relation.spans { span.low <= value <= span.high })
}

spec fn matches(count: Int, clause: Clause) -> Bool {
  every relation in clause.relations { satisfies(count, relation) }
}

// What a rule means, whatever the order of its clauses. A count that matches none is `other`.
pub spec fn assigns(clauses: [Clause], count: Int, category: Category) -> Bool {
  (any clause in clauses { clause.category == category and matches(count, clause) })
    or (category == :other and every clause in clauses { not matches(count, clause) })
}

// The clauses give this count two categories.
pub data Ambiguous { count: Count, first: Category, second: Category }

fn Relation.holds(self, count: Count) -> Bool {
  claim result == satisfies(count, self)

  value: Int = if @modulus is some(modulus) { count % modulus } else { count }
  @spans.any(span => span.low <= value <= span.high) != @is_negated
}

fn Clause.holds(self, count: Count) -> Bool {
  claim result == matches(count, self)

  @relations.all(relation => relation.holds(count))
}

// Returns the count's only category, or fails if it has two.
pub fn evaluate(clauses: [Clause], count: Count) -> Category {
  claim if succeeds {
    every category: Category { assigns(clauses, count, category) == (category == result) }
  }

  claim if fails Ambiguous { first, second, .. } {
    first != second and assigns(clauses, count, first) and assigns(clauses, count, second)
  }

  chosen = clauses.first_where(clause => clause.holds(count)) else return :other
  rival = clauses.first_where(clause => clause.category != chosen.category and clause.holds(count))
  if rival is some(clause) {
    fail Ambiguous { count, first: chosen.category, second: clause.category }
  }

  chosen.category
}

// A count that has this category.
pub data Example { category: Category, count: Count }

// A plural rule that's known to be sound. `examples` has the smallest count of each category that
// the rule can produce.
pub type Rule { pub readonly clauses: List<Clause>, pub readonly examples: List<Example> }
  // Every count has a category, and none has two.
  claim every count: Count {
    any category: Category { assigns(@clauses, count, category) }
  }
  claim every count: Count, a: Category, b: Category {
    if assigns(@clauses, count, a) and assigns(@clauses, count, b) { a == b }
  }
  // Each example is true, and every category that any count has is among them.
  claim every example in @examples { assigns(@clauses, example.count, example.category) }
  claim every count: Count, category: Category {
    if assigns(@clauses, count, category) {
      any example in @examples { example.category == category }
    }
  }

// Fails if any count at all would have two categories.
pub fn Rule.new(clauses: [Clause]) -> Rule {
  claim if succeeds { result.clauses == clauses }
  claim if fails Ambiguous { count, first, second } {
    first != second and assigns(clauses, count, first) and assigns(clauses, count, second)
  }

  cycle = find_cycle(clauses)
  var examples = List<Example>()
  for count in 0..cycle.start + cycle.length {
    invariant every done in 0..count { is_settled(clauses, examples, done) }

    category = evaluate(clauses, count)
    if not examples.any(example => example.category == category) {
      examples.push(Example { category, count })
    }
  }

  prove every count: Count { is_settled(clauses, examples, count) } by {
    repeats(clauses, cycle, count)
  }

  Rule { clauses, examples }
}

// The count has only one category, and there's an example of it.
spec fn is_settled(clauses: [Clause], examples: [Example], count: Int) -> Bool {
  any example in examples {
    every category: Category {
      assigns(clauses, count, category) == (category == example.category)
    }
  }
}

// Returns the smallest count that has the category, or none if the rule never produces it.
pub fn Rule.example(self, category: Category) -> Count? {
  claim if result is some(count) { assigns(@clauses, count, category) }
  claim if result is none {
    every count: Count { not assigns(@clauses, count, category) }
  }

  @examples.first_where(example => example.category == category)?.count
}

// From `start` on, a rule repeats itself every `length` counts.
type CycleLength = Int where it is 1 | 10 | 100 | 1_000 | 10_000 | 100_000 | 1_000_000
type CycleStart = Int where 0 <= it <= largest_number + 1
data Cycle { start: CycleStart, length: CycleLength }

// A remainder repeats with any larger power of ten, and a test of the count itself stops changing
// after its highest span.
spec fn follows(relation: Relation, cycle: Cycle) -> Bool {
  if relation.modulus is some(modulus) {
    modulus <= cycle.length
  } else {
    every span in relation.spans { span.high < cycle.start }
  }
}

fn find_cycle(clauses: [Clause]) -> Cycle {
  claim every clause in clauses {
    every relation in clause.relations { follows(relation, result) }
  }

  var cycle = Cycle { start: 0, length: 1 }
  for clause in clauses {
    for relation in clause.relations {
      if relation.modulus is some(modulus) {
        cycle.length = max(cycle.length, modulus)
      } else {
        for span in relation.spans { cycle.start = max(cycle.start, span.high + 1) }
      }
    }
  }

  cycle
}

// The count in or before the first cycle that stands for this one.
spec fn folded(count: Int, cycle: Cycle) -> Int {
  if count < cycle.start { count } else { cycle.start + (count - cycle.start) % cycle.length }
}

proof fn relation_repeats(relation: Relation, cycle: Cycle, count: Int) {
  require count >= 0, follows(relation, cycle)
  claim satisfies(count, relation) == satisfies(folded(count, cycle), relation)
}

proof fn repeats(clauses: [Clause], cycle: Cycle, count: Int) {
  require count >= 0
  require every clause in clauses {
    every relation in clause.relations { follows(relation, cycle) }
  }

  claim 0 <= folded(count, cycle) < cycle.start + cycle.length
  claim every category: Category {
    assigns(clauses, count, category) == assigns(clauses, folded(count, cycle), category)
  }

  prove every clause in clauses {
    every relation in clause.relations {
      satisfies(count, relation) == satisfies(folded(count, cycle), relation)
    }
  } by {
    relation_repeats(relation, cycle, count)
  }
}
