// Why a command can't go on, and how the user is told.
import io
import ./safe_text
import ./text_file

// `line` is none if the mistake is about the whole file.
pub data Mistake { line: Int?, reason: Text }

// A locale's file or a sheet can't be understood. Its reader doesn't know the file's name.
pub data BadFile { mistakes: List<Mistake> }

// Something that the user gave won't do, be it a catalog, a sheet or a locale's name. Each mistake
// is a line for the user, which says where it is.
pub data BadInput { mistakes: List<Text> }

// Puts the mistakes in the order of their lines, and any about the whole file last.
pub fn BadFile.new(mistakes: [Mistake]) -> BadFile {
  BadFile { mistakes: mistakes.sorted_by(mistake => (mistake.line is none, mistake.line else 0)) }
}

// Returns the mistakes as a BadInput has them.
pub fn BadFile.mistakes_in(self, file_name: Str) -> List<Text> {
  @mistakes.map(mistake => "{text_file.place(file_name, mistake.line)}: {mistake.reason}")
}

pub fn BadInput.lines(self) -> Text { @mistakes.map(mistake => safe_text.line(mistake)).join("") }

// Does the work. If that fails, it says why on standard error and returns none.
pub inline fn or_explain<T, E: Shown>(work: fn() -> T fails BadInput | E) -> T? {
  work() catch e {
    match e {
      BadInput(bad) => io.print_error(bad.lines().trim_end())
      else => io.print_error("msgcheck: {e}")
    }

    none
  }
}
