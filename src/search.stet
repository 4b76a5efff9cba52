// Finds messages from fragments of their keys and source texts.
import extra/fuzzy
import ./catalogs { Catalog }

// Each key has one haystack, so that a query can mix fragments of the key and of the text.
pub type Index { pub readonly keys: List<Text>, haystacks: List<Text> }
  where keys.size == haystacks.size

pub fn Index.new(catalog: Catalog) -> Index {
  claim result.keys == catalog.keys()

  keys = catalog.keys()
  haystacks = keys.map(key => {
    key + " " + catalog.source().forms(key).map(form => form.text).join(" ")
  })

  Index { keys, haystacks }
}

pub fn Index.has_key(self, key: Str) -> Bool { @keys.has(key) }

// Returns the key of every message that matches, with the best first.
pub fn Index.find(self, fragments: Str) -> List<Text> {
  fuzzy.query(fragments).best_match_indexes(@haystacks, @haystacks.size).map(at => @keys[at])
}

// Returns the keys that start with `prefix`. If there are none, returns those that match it
// loosely.
pub fn Index.complete(self, prefix: Str) -> List<Text> {
  exact = @keys.filter(key => key.starts_with(prefix))
  if not exact.is_empty() { return exact }

  fuzzy.query(prefix).best_match_indexes(@keys, @keys.size).map(at => @keys[at])
}
