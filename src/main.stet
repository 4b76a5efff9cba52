// msgcheck finds messages in a catalog, and checks their plural forms and placeholders.
must be proved

import cli
import io
import ./browse
import ./catalogs { BadCatalog }
import ./check
import ./folder
import ./report

// Checks the plural forms and placeholders in a folder of LOCALE.messages files.
data Options {
  source: Text = "en",  // the locale that the others are translated from
  command: Command,
}

type Command =
  | browse(folder: cli.File)  // find messages at a prompt, and see them in every locale
  | check(folder: cli.File)   // list every problem, and exit with 1 if there are any

Options is cli.Cli { source as "--source LOCALE", command as "COMMAND" }

fn run_check(path: Path, source: Str) -> u8 {
  catalog = catalogs.parse(folder.read_files(path), source)
  findings = check.findings(catalog)
  io.write_stdout(report.check_results(catalog, findings))
  if findings.is_empty() { 0 } else { 1 }
}

fn run(options: Options) -> u8 {
  match options.command {
    :browse(named) => {
      browse.run(named.path(), options.source)
      0
    }
    :check(named) => run_check(named.path(), options.source)
  }
}

fn main() -> u8 {
  options = cli.read<Options>("msgcheck") catch e { return cli.report(e) }
  run(options) catch e {
    match e {
      BadCatalog(bad) => io.print_error(report.mistakes(bad).trim_end())
      else => io.print_error("msgcheck: {e}")
    }

    2
  }
}
