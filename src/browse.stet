// The prompt's loop.
import io
import screen_io
import terminal
import unicode
import extra/prompt
import extra/term_ui
import ./catalogs
import ./failures
import ./folder
import ./session { Session }

const prompt_label = "> "

pub fn run(path: Path, source: Str) {
  claim never uses Session.answer except [respond]
  claim before respond(asked, from, _) { from == path and asked.catalog.locales[0].name == source }

  var current = Session(folder.read_files(path), source)
  if not Terminal.is_terminal(:input) { return read_plain_lines(edit current, path, label: "") }

  io.write_stdout(current.greeting())

  // The prompt goes the same way as the answers, so that it can't overtake one.
  if not Terminal.is_terminal(:output) {
    return read_plain_lines(edit current, path, label: prompt_label)
  }

  edit_lines(edit current, path) catch terminal.NoTerminal(_) {
    read_plain_lines(edit current, path, label: prompt_label)
  }
}

// Reads from a terminal, with history and completion.
fn edit_lines(edit current: Session, path: Path) {
  var editor = prompt.Input.new(prompt_label, [])
  loop {
    entered = terminal.prompt(screen => with screen_io.ScreenIo = screen {
      editor.read(complete: before => completions(current, before))
    })

    match entered {
      :text(typed) => {
        if session.is_quit(typed) { return }
        respond(edit current, path, typed)
      }
      :interrupted => {}
      :eof => return
    }
  }
}

fn completions(current: Session, before_cursor: Str) -> term_ui.Completions {
  word = unicode.words(before_cursor).last() else ""
  partial = if before_cursor.ends_with(word) { word } else { "" }
  term_ui.Completions {
    start: before_cursor.size - partial.size,
    candidates: current.complete(partial),
  }
}

// Reads from a pipe, a file, or a terminal where the editor can't be used.
fn read_plain_lines(edit current: Session, path: Path, label: Str) {
  var input = io.stdin()
  loop {
    io.write_stdout(label)
    line = input.read_line() else return
    typed = line.utf8_lossy()
    if session.is_quit(typed) { return }
    respond(edit current, path, typed)
  }
}

// The translator edits the files between lines, so each answer starts by reading them again. If
// that fails there's no answer, since one from the old files could call a broken message valid.
fn respond(edit current: Session, path: Path, typed: Str) {
  claim before Session.answer(asked, line) {
    line == typed
      and last folder.read_files(from) returned files
      and from == path
      and asked.files == files
  }

  claim before Session.answer(_, _) {
    last io.list_names(listed) returned names
      and listed == path
      and every name in names { not catalogs.is_misnamed(name, names) }
  }

  claim before io.write_stdout(text) {
    last Session.answer returned answer and text == answer.bytes
  }

  claim io.write_stdout called or io.print_error called

  if failures.or_explain(() => current.refresh(folder.read_files(path))) is none { return }
  io.write_stdout(current.answer(typed))
}
