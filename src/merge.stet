// Merges a sheet into its locale's file.
import io
import ./catalogs { File }
import ./failures { BadInput }
import ./folder
import ./locales
import ./report
import ./rewrite
import ./sheets { Sheet }
import ./translations
import ./verdicts { Judged }

pub fn run(path: Path, source: Str, sheet_path: Path) -> u8 {
  claim before attempt(folder_path, source_name, sheet) {
    folder_path == path
      and source_name == source
      and last read_sheet(from) returned read
      and from == sheet_path
      and identical(read, sheet)
  }

  // Results are only printed for the attempt that went through, and the exit code agrees.
  claim before io.write_stdout(text) {
    last read_sheet returned sheet
      and last attempt returned some(judged)
      and text == report.merge_results(sheet_path.display(), sheet.locale, judged).bytes
  }

  claim if succeeds {
    last attempt returned some(judged)
      and result == if any message in judged { message.verdict is :refused(_) } { 1 } else { 0 }
  }

  sheet = read_sheet(sheet_path)
  loop {
    judged = attempt(path, source, sheet) else continue
    io.write_stdout(report.merge_results(sheet_path.display(), sheet.locale, judged))
    return if judged.any(message => message.verdict is :refused(_)) { 1 } else { 0 }
  }
}

// Its mistakes are listed like a catalog's.
fn read_sheet(path: Path) -> Sheet {
  claim never uses files except [io.read]
  claim before io.read(from, _) { from == path }
  claim if succeeds {
    last io.read returned bytes and sheets.parse(bytes) returns sheet and identical(result, sheet)
  }

  contents = io.read(path)
  sheets.parse(contents) catch e { fail BadInput { mistakes: e.mistakes_in(path.display()) } }
}

// Returns none if someone else changed the file meanwhile, since the verdicts may no longer hold.
fn attempt(path: Path, source: Str, sheet: Sheet) -> List<Judged>? {
  // What's saved reads back as the locale that was there, with only messages to do made right.
  claim before folder.replace_file(to, name, before, after) {
    to == path
      and name == catalogs.file_name(sheet.locale)
      and last folder.read_files(from) returned files
      and from == path
      and (any file in files {
        file.name == name and file.contents is :bytes(bytes) and bytes == before
      })
      and catalogs.parse(files, source) returns catalog
      and translations.find(catalog, sheet.locale) returns translation
      and locales.parse(sheet.locale, after) returns merged
      and translation.may_become(merged)
  }

  claim if succeeds and result is some(judged) {
    last folder.read_files(from) returned files
      and from == path
      and catalogs.parse(files, source) returns catalog
      and translations.find(catalog, sheet.locale) returns translation
      and judged == verdicts.judge_all(translation, sheet)
  }

  // The file is saved if a message is said to be taken, and otherwise it isn't touched.
  claim if succeeds and result is some(judged) {
    if any message in judged { message.verdict is :taken } {
      last folder.replace_file returned true
    } else {
      folder.replace_file never called
    }
  }

  files = folder.read_files(path)
  catalog = catalogs.parse(files, source)
  translation = translations.find(catalog, sheet.locale)
  name = catalogs.file_name(sheet.locale)
  if folder.is_link(path, name) {
    fail BadInput {
      mistakes: ["{name}: this is a link, which merge won't change; put the file itself here"],
    }
  }

  judged = verdicts.judge_all(translation, sheet)
  if not judged.any(message => message.verdict is :taken) { return judged }

  before = contents_of(files, name)
  after = rewrite.with_taken(before, translation.locale, judged)

  // A slip in the rewriting would damage the translator's work, so it's checked before it's saved.
  merged = locales.parse(sheet.locale, after) catch _ { panic("the merged file can't be read") }
  if not translation.allows(merged) { panic("the merged file has a change that wasn't taken") }

  if folder.replace_file(path, name, before, after) { judged } else { none }
}

fn contents_of(files: [File], name: Str) -> [u8] {
  from files

  some(File { contents: :bytes(bytes), .. }) = files.first_where(file => file.name == name) else {
    panic("each locale was read from its file")
  }

  bytes
}
