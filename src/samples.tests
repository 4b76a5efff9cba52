// Catalogs and messages that several modules' tests share.
import ./catalogs { Catalog, File }
import ./translations { Translation }

// Takes each locale's name, and the text of its file.
pub fn files_of(texts: [(Str, Str)]) -> List<File> {
  texts.map(((locale, text)) => File {
    name: "{locale}.messages",
    contents: :bytes(copy text.bytes),
  })
}

pub fn catalog_of(texts: [(Str, Str)]) -> Catalog { catalogs.parse(files_of(texts), "en") }

// Takes the English text, and a locale's name and text. A Translation borrows from its catalog, so
// it's lent to a closure.
pub fn with_translation<T: Owned>(
  original: Str,
  name: Str,
  translated: Str,
  use: fn(Translation) -> T,
) -> T {
  use(translations.find(catalog_of([("en", original), (name, translated)]), name))
}

// In Polish, `open` is done, `days` is waiting, `old` isn't in the source, and the rest are to do.
pub const source_file = """
  save = Save \{name:text}
  files[one] = \{n:int} file
  files[other] = \{n:int} files
  open = Open
  close = Close
  days[other] = \{n:int} days
  help = Help

  """
pub const polish_file = """
  # Polski
  files[one] = \{n:int} plik
  open = Otwórz
  files[other] = \{n:int} pliki
  close =
  old = Stare

  """

// Few enough keys, labels and texts that generated messages often meet, and are often valid.
pub type Key = a | b | c

pub table Label | text: Str {
  plain         | ""
  one           | "[one]"
  few           | "[few]"
  many          | "[many]"
  other         | "[other]"
}

pub table Wording | text: Str {
  counted         | `{n:int} x`
  reworded        | "\u{200f}# = \u{2068}\{n:int}\u{2069}\u{a0}"
  bare            | "x"
  malformed       | `{n}`
  escaping        | "\{n:int}\u{1b}[2J"
  empty           | ""
  invisible       | "\u{200e}"
}

pub type Entry = plural(Key) | plain(Key) | line(Key, Label, Wording) | comment | blank

// A `plural` entry has a line for each of the labels, and a `plain` one is valid too.
pub fn lines_of(entries: [Entry], labels: [Label]) -> List<Text> {
  entries.first_items(6).flat_map(entry => match entry {
    :plural(key) => labels.map(label => "{key.name}{label.text}=\{n:int} x")
    :plain(key) => ["  {key.name} =  \{n:int} x "]
    :line(key, label, wording) => ["{key.name}{label.text} = {wording.text}"]
    :comment => ["# a = x"]
    :blank => [""]
  })
}

pub fn english_of(entries: [Entry]) -> Text { lines_of(entries, [:one, :other]).join("\n") }

pub fn polish_of(entries: [Entry]) -> Text { lines_of(entries, [:many, :one, :few]).join("\n") }

// Keys that a careless reader would mix up, or take for something else.
pub table Name | key: Str {
  lower        | "a.b"
  capital      | "A.b"
  dotted       | "a.b."
  marked       | "a#@:"
  number       | "1"
  cyrillic     | "ключ"
}

pub fn one_line(text: Str) -> Text { text.replace("\n", " ").replace("\r", " ").trim() }
