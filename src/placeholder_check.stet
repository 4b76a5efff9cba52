// The second check: a text has the source's placeholders, with the same names and types.
import ./placeholders { Placeholder }

pub type Fault =
  | missing(Placeholder)
  | extra(Placeholder)
  | wrong_type(found: Placeholder, declared: Placeholder)

// The two use the same names, and each name has the same type wherever it appears in both.
pub spec fn agree(a: [Placeholder], b: [Placeholder]) -> Bool {
  (every x in a {
    any y in b { x.name == y.name }
  })
    and (every y in b {
      any x in a { x.name == y.name }
    })
    and (every x in a {
      every y in b {
        if x.name == y.name { x.type_name == y.type_name }
      }
    })
}

// What a fault tells the translator is so.
pub spec fn is_true(told: Fault, used: [Placeholder], declared: [Placeholder]) -> Bool {
  match told {
    :missing(wanted) => declared.has(wanted) and every found in used { found.name != wanted.name }
    :extra(found) => used.has(found) and every wanted in declared { wanted.name != found.name }
    :wrong_type(found, wanted) => used.has(found)
      and declared.has(wanted)
      and found.name == wanted.name
      and found.type_name != wanted.type_name
  }
}

// Order doesn't matter, since languages put their words in different orders.
pub fn faults(used: [Placeholder], declared: [Placeholder]) -> List<Fault> {
  claim result.is_empty() == agree(used, declared)
  claim every told in result { is_true(told, used, declared) }

  missing = declared.filter(wanted => not used.any(found => found.name == wanted.name))
  missing.map(wanted => Fault.missing(wanted)) + used.filter_map(found => fault(found, declared))
}

fn fault(found: Placeholder, declared: [Placeholder]) -> Fault? {
  if not declared.any(wanted => wanted.name == found.name) { return :extra(found) }

  clash = try declared.first_where(wanted => {
    wanted.name == found.name and wanted.type_name != found.type_name
  })

  :wrong_type(found, clash)
}
