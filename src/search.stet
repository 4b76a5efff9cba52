// Finds messages from fragments of their keys and source texts.
import unicode
import extra/fuzzy
import ./catalogs { Catalog }

// Each key has one haystack, so that a query can mix fragments of the key and of the text.
pub type Index { pub readonly keys: List<Text>, texts: List<List<Text>>, haystacks: List<Text> }
  where keys.size == texts.size == haystacks.size

pub fn Index.new(catalog: Catalog) -> Index {
  claim result.keys == catalog.keys()

  keys = catalog.keys()
  texts = keys.map(key => catalog.source().forms(key).map(form => form.text))
  haystacks = List.filled_by(keys.size, at => keys[at] + " " + texts[at].join(" "))
  Index { keys, texts, haystacks }
}

pub fn Index.has_key(self, key: Str) -> Bool { @keys.has(key) }

// Returns the key of every message that matches, with the best first. A text that was typed in
// full goes before the rest, since there are no more words to find it by.
pub fn Index.find(self, fragments: Str) -> List<Text> {
  ranked = fuzzy.query(fragments).best_match_indexes(@haystacks, @haystacks.size)
  words = unicode.words(fragments).map(word => unicode.name_key(word))
  var whole = List<Text>(), rest = List<Text>()
  for at in ranked {
    is_whole = not words.is_empty() and @texts[at].any(text => has_just(text, words))
    if is_whole { whole.push(@keys[at]) } else { rest.push(@keys[at]) }
  }

  whole + rest
}

// `words` are name keys, so that case doesn't matter.
fn has_just(text: Str, words: [Text]) -> Bool {
  own = unicode.words(text)
  own.size == words.size and own.map(word => unicode.name_key(word)) == words
}

// Returns the keys that start with `prefix`. If there are none, returns those that match it
// loosely.
pub fn Index.complete(self, prefix: Str) -> List<Text> {
  exact = @keys.filter(key => key.starts_with(prefix))
  if not exact.is_empty() { return exact }

  fuzzy.query(prefix).best_match_indexes(@keys, @keys.size).map(at => @keys[at])
}
