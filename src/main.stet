// msgcheck finds messages in a catalog, and checks their plural forms and placeholders.
must be proved

import cli
import io
import screen_io
import terminal
import ./browse
import ./catalogs { Catalog }
import ./check
import ./failures
import ./folder
import ./merge
import ./report
import ./translations
import ./validity
import ./worksheet

// Checks the plural forms and placeholders in a folder of LOCALE.messages files.
data Options {
  source: Text = "en",  // the locale that the others are translated from
  command: Command,
}

type Command =
  | browse(folder: cli.File)              // find messages at a prompt, and see them in every locale
  | check(folder: cli.File)               // list every problem, and exit with 1 if there are any
  | todo(folder: cli.File, locale: Text)  // print a worksheet of the messages that a locale needs
  // put a worksheet's correct messages in its locale's file
  | merge(folder: cli.File, sheet: cli.File)

Options is cli.Cli { source as "--source LOCALE", command as "COMMAND" }

// Nothing else is written, moved or removed, whatever package.stet allows.
claim never uses files except [files.read, folder.replace_file]
claim never uses folder.replace_file except [merge.attempt]
claim never uses programs

// Apart from what's typed and the sheet, every file is reached by its name inside the folder.
claim never uses files except [
  folder.read_files,
  folder.is_link,
  folder.replace_file,
  merge.read_sheet,
  io.stdin,
  io.Reader.read_line,
]

// A line editor leaves the terminal raw, which would garble output that gets there through a pipe.
claim before terminal.prompt(_) {
  any Terminal.is_terminal(stream) returned true { stream == :output }
}

claim never uses Terminal.set_input_mode except [terminal.prompt, screen_io.ScreenIo]

// What `check` owes the translator, once it has read this catalog.
spec fn is_truthful(code: u8, printed: [u8]?, catalog: Catalog) -> Bool {
  is_all_valid = every key in catalog.keys() { validity.is_valid(catalog, key) }
  code == (if is_all_valid { 0 } else { 1 })
    and printed is some(text)
    and text == report.check_results(catalog, check.findings(catalog)).bytes
    and text.ends_with(report.tally(catalog))
}

spec fn has_checked(code: u8, path: Path, source: Str) -> Bool {
  any folder.read_files(from) returned files {
    from == path
      and catalogs.parse(files, source) returns catalog
      and is_truthful(code, io.printed(), catalog)
  }
}

fn run_check(path: Path, source: Str) -> u8 {
  claim if succeeds { has_checked(result, path, source) }
  claim before io.write_stdout(_) {
    last io.list_names(listed) returned names
      and listed == path
      and every name in names { not catalogs.is_misnamed(name, names) }
  }

  catalog = catalogs.parse(folder.read_files(path), source)
  findings = check.findings(catalog)
  io.write_stdout(report.check_results(catalog, findings))
  if findings.is_empty() { 0 } else { 1 }
}

fn run_todo(path: Path, source: Str, locale: Str) -> u8 {
  claim before io.write_stdout(text) {
    last folder.read_files(from) returned files
      and from == path
      and catalogs.parse(files, source) returns catalog
      and translations.find(catalog, locale) returns translation
      and text == worksheet.write(translation).bytes
  }

  catalog = catalogs.parse(folder.read_files(path), source)
  io.write_stdout(worksheet.write(translations.find(catalog, locale)))
  0
}

fn run(options: Options) -> u8 {
  claim before browse.run(path, source) {
    options.command is :browse(named) and path == named.path() and source == options.source
  }

  claim before folder.replace_file(path, _, _, _) {
    options.command is :merge(named, _) and path == named.path()
  }

  claim before run_todo(path, source, locale) {
    options.command is :todo(named, name)
      and locale == name
      and path == named.path()
      and source == options.source
  }

  claim before merge.run(path, source, sheet_path) {
    options.command is :merge(named, sheet)
      and path == named.path()
      and source == options.source
      and sheet_path == sheet.path()
  }

  match options.command {
    :browse(named) => {
      browse.run(named.path(), options.source)
      0
    }
    :check(named) => run_check(named.path(), options.source)
    :todo(named, locale) => run_todo(named.path(), options.source, locale)
    :merge(named, sheet) => merge.run(named.path(), options.source, sheet.path())
  }
}

fn main() -> u8 {
  // `check` tells the truth about the folder that was named, or else exits with 2.
  claim cli.read<Options> failed _ or any cli.read<Options>(_, _, _, _, _) returned options {
    if options.command is :check(named) {
      if folder.read_files failed _ or catalogs.parse failed _ {
        result == 2 and io.write_stdout never called
      } else if io.write_stdout failed _ {
        result == 2
      } else {
        has_checked(result, named.path(), options.source)
      }
    }
  }

  options = cli.read<Options>("msgcheck") catch e { return cli.report(e) }
  failures.or_explain(() => run(options)) else 2
}
