// The prompt's loop.
import io
import ./catalogs { BadCatalog }
import ./folder
import ./report
import ./session { Session }

pub fn run(path: Path, source: Str) {
  var current = Session(folder.read_files(path), source)
  var input = io.stdin()
  while input.read_line() is some(line) {
    typed = line.utf8_lossy()
    if session.is_quit(typed) { return }
    respond(edit current, path, typed)
  }
}

// The translator edits the files between lines, so each answer starts by reading them again. If
// that fails there's no answer, since one from the old files could call a broken message valid.
fn respond(edit current: Session, path: Path, typed: Str) {
  current.refresh(folder.read_files(path)) catch e {
    match e {
      BadCatalog(bad) => io.print_error(report.mistakes(bad).trim_end())
      io.Error(error) => io.print_error("msgcheck: {error}")
    }

    return
  }

  io.write_stdout(current.answer(typed))
}
