import file_details
import system { FakeDisk }
import ./failures
import ./report

with Fs, Disk, FileInfo, FileControl = FakeDisk.new()

// Returns what's said of the folder: its mistakes, or else what it holds.
fn verdict(folder: Path) -> Text {
  report.contents(catalogs.parse(read_files(folder), "en")) catch failures.BadInput(bad) {
    bad.lines()
  }
}

// "DE" and "de.old" are other locales than "de", so their files are no backups of its file.
table Stem | text: Str | starts_with_letter: Bool {
  german   | "de"      | true
  capitals | "DE"      | true
  dotted   | "de.old"  | true
  accented | "de-É"    | true
  hidden   | ".de"     | false
  draft    | "#de"     | false
  numbered | "1de"     | false
  foreign  | "éde"     | false
}

table Ending | text: Str                | looks_meant: Bool {
  added      | ".messages.txt"          | true
  tilde      | ".messages~"             | true
  longer     | ".messagesx"             | true
  capital    | ".Messages"              | true
  shouted    | ".MESSAGES.orig"         | true
  twice      | ".mEssages.messages.bak" | true
  short      | ".message"               | false
  joined     | "-messages"              | false
}

test "a name that looks meant for a locale is listed, unless that locale has its own file" (
  locales: List<Stem>,
  strays: List<(Stem, Ending)>,
) {
  for locale in ["en"] + locales.map(stem => "{stem.text}") {
    Fs.files["c/{locale}.messages"] = copy "@plural other\na = A".bytes
  }

  without_strays = verdict("c")
  var lines = List<Text>()
  for (stem, ending) in strays.sorted_by(((stem, ending)) => stem.text + ending.text) {
    name = stem.text + ending.text
    Fs.files["c/{name}"] = copy "junk".bytes
    if stem.starts_with_letter and ending.looks_meant and not locales.has(stem) {
      lines.push_unique(
        "{name}: not checked, as a locale's file must be named {stem.text}.messages\n"
      )
    }
  }

  expect verdict("c") == if lines.is_empty() { without_strays } else { lines.join("") }
}

// The parts of a link's target. The fake disk's working folder is /here.
table Start | text: Str {
  relative  | ""
  in_folder | "/here/c/"
  elsewhere | "/here/"
}

table Step | text: Str {
  up       | ".."
  same     | "."
  nothing  | ""
  folder   | "c"
  sub      | "sub"
  file     | "de.txt"
  hop      | "hop"
  itself   | "de.messages"
  gone     | "gone"
}

data Target { start: Start, steps: List<Step> } where 1 <= steps.size <= 4

fn Target.link(self, at: Path) {
  text = @start.text + @steps.map(step => step.text).join("/")
  file_details.make_symlink(system.any_path(if text.is_empty() { "." } else { text }), at)
}

const link_refusal =
  "de.messages: this is a link to somewhere outside the folder; put the file itself here\n"

// The runtime is the judge, since it denies a read by a name from data that leaves its folder.
test "a link is refused in plain words just when it leaves the folder, and else works as it is" (
  first: Target,
  hop: Target,
  inner_hop: Target,
) {
  for file in ["c/en.messages", "c/de.txt", "c/sub/de.txt", "de.txt", "sub/de.txt"] {
    Fs.files[file] = copy "a = A".bytes
  }

  first.link("c/de.messages")
  hop.link("c/hop")
  inner_hop.link("c/sub/hop")

  name: Text = "de.messages"
  expected = {
    _ = io.read("c/{name}")
    "1 message in en, de"
  } catch e {
    if e.reason is :denied { link_refusal } else { "{e}" }
  }

  expect (verdict("c") catch e { "{e}" }) == expected
}
