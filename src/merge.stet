// Merges a sheet into its locale's file.
import io
import ./catalogs { BadCatalog, File }
import ./folder
import ./locales { Sheet }
import ./report
import ./rewrite
import ./translations
import ./verdicts { Judged }

pub fn run(path: Path, source: Str, sheet_path: Path) -> u8 {
  sheet = read_sheet(sheet_path)
  loop {
    judged = attempt(path, source, sheet) else continue
    io.write_stdout(report.merge_results(sheet_path.display(), sheet.locale, judged))
    return if judged.any(message => message.verdict is :refused(_)) { 1 } else { 0 }
  }
}

// Its mistakes are listed like a catalog's.
fn read_sheet(path: Path) -> Sheet {
  contents = io.read(path)
  locales.parse_sheet(contents) catch e {
    fail BadCatalog {
      mistakes: e.mistakes.map(
        mistake => "{catalogs.place_in(path.display(), mistake.line)}: {mistake.reason}"
      ),
    }
  }
}

// Returns none if someone else changed the file meanwhile, since the verdicts may no longer hold.
fn attempt(path: Path, source: Str, sheet: Sheet) -> List<Judged>? {
  files = folder.read_files(path)
  catalog = catalogs.parse(files, source)
  translation = translations.find(catalog, sheet.locale)
  name = catalogs.place(sheet.locale, none)
  if folder.is_link(path, name) {
    fail BadCatalog {
      mistakes: ["{name}: this is a link, which merge won't change; put the file itself here"],
    }
  }

  judged = verdicts.judge_all(translation, sheet)
  if not judged.any(message => message.verdict is :taken) { return judged }

  before = contents_of(files, name)
  after = rewrite.with_taken(before, translation.locale, judged)
  if folder.replace_file(path, name, before, after) { judged } else { none }
}

fn contents_of(files: [File], name: Str) -> [u8] {
  from files

  some(File { contents: :bytes(bytes), .. }) = files.first_where(file => file.name == name) else {
    panic("each locale was read from its file")
  }

  bytes
}
