// Runs the real main on a simulated machine. Each command's tests are in commands/, and this file
// has their setup, and the tests that are about more than one command.
import file_details
import server/scenarios { CommandResult, run_command, write_file }

pub const english = """
  hello = Hello, \{user:text}
  files[one] = \{n:int} file
  files[other] = \{n:int} files
  """
const japanese = """
  hello = \{user:text}さん、こんにちは
  files[other] = \{n:int}件
  """

pub const valid_files = [("en.messages", english), ("ja.messages", japanese), ("README", "Hi")]

pub const save = `a = Save {n:int}`

// Runs the scene on a machine that has these files in the folder c.
pub fn with_files(files: [(Str, Str)], settings: [Str] = [], scene: fn()) {
  scenarios.run(main, autostart: false, settings: settings, () => {
    for (name, text) in files { write_file("c/{name}", text) }
    scene()
  })
}

pub fn misnamed(name: Str, proper: Str) -> Text {
  "{name}: not checked, as a locale's file must be named {proper}\n"
}

pub fn link(target: Path, at: Path) {
  scenarios.main_host().run_function(() => file_details.make_symlink(target, at))
}

pub fn linked_out(name: Str) -> Text {
  "{name}: this is a link to somewhere outside the folder; put the file itself here\n"
}

test "a mistyped command line can't pass for a valid catalog" with scenarios {
  with_files(valid_files, () => {
    result = run_command(each("", "check", "chek c", "check c c", "check c --source"))
    expect result.exit_code == 2 and result.stdout == "" and result.stderr != ""
  })
}

test "a misnamed locale stops check and browse" with scenarios {
  name = each("de.messages.txt", "de.Messages")
  with_files([("en.messages", save), (name, "a = Speichern")], () => {
    expect run_command(each("check c", "browse c"), input: "a\n")
      == CommandResult { exit_code: 2, stderr: misnamed(name, "de.messages") }
  })
}

test "a link out of the folder is one mistake among the others, even if it's the source"
    with scenarios {
  with_files([("de.messages.bak", save), ("ja.messages", "junk")], () => {
    write_file("shared/any.messages", "secret")
    link("../shared/any.messages", "c/de.messages")
    link("../shared/any.messages", "c/en.messages")
    link("../shared/any.messages", "c/fr.messages.txt")
    expect run_command(each("check c", "browse c")) == CommandResult {
      exit_code: 2,
      stderr: linked_out("de.messages")
        + linked_out("en.messages")
        + misnamed("fr.messages.txt", "fr.messages")
        + "ja.messages:1: expected KEY = TEXT\n",
    }
  })
}
