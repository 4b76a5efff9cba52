import ./samples { catalog_of }

fn sample() -> Index {
  english = """
    album.title = Photo Album
    photo.delete = Delete this photo?
    inbox.unread[one] = A letter is waiting
    inbox.unread[other] = Letters are waiting
    menu.cafe = Café
    """
  Index(catalog_of([("en", english), ("de", "album.title = Zzz\nold.key = Alt")]))
}

test "a fragment can come from the key or from any source form" {
  expect sample().find(each("inbunr", "is waiting", "letters are", "waiting inbox"))
    == ["inbox.unread"]
}

test "the best match is first" {
  expect sample().find("photo").sorted() == ["album.title", "photo.delete"]
  expect sample().find("del").first() == "photo.delete"
}

test "a close match comes before a scattered one that's earlier in the file" {
  index = Index(catalog_of([("en", "a = Some albums vanished entirely\nb = Save")]))
  expect index.find("save") == ["b", "a"]
}

test "case only matters once there's a capital" {
  index = Index(catalog_of([("en", "a = Open\nb = open")]))
  expect index.find("open").sorted() == ["a", "b"]
  expect index.find("Open") == ["a"]
}

test "a whole text's case doesn't matter in any script, but its accents and punctuation do" {
  (typed, text, is_first) = each(
    ("файл", "ФАЙЛ", true),
    ("οδος", "ΟΔΟΣ", true),
    ("café", "Cafe\u{301}", true),
    ("cafe", "Café", false),
    ("save", "Save?", false),
  )
  index = Index(catalog_of([("en", "long.way.round = {text}\n{typed} = x")]))
  expect index.find(typed)
    == if is_first { ["long.way.round", typed] } else { [typed, "long.way.round"] }
}

test "with nothing typed, an empty text doesn't come first" {
  expect Index(catalog_of([("en", "a = A\nb =")])).find("") == ["a", "b"]
}

expect sample().find("café menu") == ["menu.cafe"]
expect sample().find("zzz").is_empty()
expect sample().find("old.k") == ["old.key"]
expect sample().find("").size == 5

test "completion prefers keys that start with what's typed" {
  expect sample().complete("a") == ["album.title"]
  expect sample().complete("unread") == ["inbox.unread"]
  expect sample().complete("waiting").is_empty()
}

test "a message is found by its own text, whatever that is" (text: Text) {
  line = text.replace("\n", " ").replace("\r", " ").trim()
  expect Index(catalog_of([("en", "a = {line}")])).find(line) == ["a"]
}

// Words that are inside each other and inside the keys, so that many messages match.
table Word | text: Str {
  set      | "set"
  capital  | "Set"
  settings | "settings"
  the      | "the"
  file     | "file"
}

type Phrase { first: Word, second: Word?, has_wide_gap: Bool }

fn Phrase.text(self, gap: Str) -> Text {
  if @second is some(second) { "{@first.text}{gap}{second.text}" } else { @first.text }
}

test "matches with just the typed words come first, and the order is otherwise the matcher's" (
  messages: List<(Word, Phrase, Phrase?)>,
  typed: Phrase,
) {
  var file = "", keys = List<Text>(), haystacks = List<Text>(), whole = Set<Text>()
  for at, (name, one, other) in messages {
    key = "{name.text}.{at}"
    var haystack = copy key
    for category, phrase in if other is some(more) { [one, more][..] } else { [one][..] } {
      text = phrase.text(if phrase.has_wide_gap { " \u{a0}" } else { " " })
      file.add("{key}[{["one", "other"][category]}] = {text}\n")
      haystack.add(" {text}")
      if phrase.text(" ").lower_ascii() == typed.text(" ").lower_ascii() { whole.add(key) }
    }

    keys.push(key)
    haystacks.push(haystack)
  }

  ranked = fuzzy.query(typed.text(" ")).best_match_indexes(haystacks, keys.size).map(at => keys[at])
  expect Index(catalog_of([("en", file)])).find(typed.text(" "))
    == ranked.filter(key => whole.has(key)) + ranked.filter(key => not whole.has(key))
}
