import system { FakeDisk }
import ./report

with Fs, Disk, FileInfo, FileControl = FakeDisk.new()

// Returns what's said of the folder: its mistakes, or else what it holds.
fn verdict(folder: Path) -> Text {
  report.contents(catalogs.parse(read_files(folder), "en")) catch catalogs.BadCatalog(bad) {
    report.mistakes(bad)
  }
}

// "DE" and "de.old" are other locales than "de", so their files are no backups of its file.
table Stem | text: Str | starts_with_letter: Bool {
  german   | "de"      | true
  capitals | "DE"      | true
  dotted   | "de.old"  | true
  accented | "de-É"    | true
  hidden   | ".de"     | false
  draft    | "#de"     | false
  numbered | "1de"     | false
  foreign  | "éde"     | false
}

table Ending | text: Str                | looks_meant: Bool {
  added      | ".messages.txt"          | true
  tilde      | ".messages~"             | true
  longer     | ".messagesx"             | true
  capital    | ".Messages"              | true
  shouted    | ".MESSAGES.orig"         | true
  twice      | ".mEssages.messages.bak" | true
  short      | ".message"               | false
  joined     | "-messages"              | false
}

test "a name that looks meant for a locale is listed, unless that locale has its own file" (
  locales: List<Stem>,
  strays: List<(Stem, Ending)>,
) {
  for locale in ["en"] + locales.map(stem => "{stem.text}") {
    Fs.files["c/{locale}.messages"] = copy "@plural other\na = A".bytes
  }

  without_strays = verdict("c")
  var lines = List<Text>()
  for (stem, ending) in strays.sorted_by(((stem, ending)) => stem.text + ending.text) {
    name = stem.text + ending.text
    Fs.files["c/{name}"] = copy "junk".bytes
    if stem.starts_with_letter and ending.looks_meant and not locales.has(stem) {
      lines.push_unique(
        "{name}: not checked, as a locale's file must be named {stem.text}.messages\n"
      )
    }
  }

  expect verdict("c") == if lines.is_empty() { without_strays } else { lines.join("") }
}
