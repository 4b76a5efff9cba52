// `msgcheck browse`, from end to end.
import io
import extra/tui
import server/scenarios {
  CommandResult, HostProcess, becomes_true, remove_file, run_command, start_command, write_file,
}
import ../main { english, link, linked_out, misnamed, save, valid_files, with_files }

fn screen(process: HostProcess) -> Text {
  var pane = tui.Pane.new(80, 40, 0)
  _ = pane.push(process.terminal_output().bytes)
  pane.frame(0).text()
}

// Types the keys, and waits until the screen ends with the text.
fn press(process: HostProcess, keys: Str, expected: Str) {
  process.type_text(keys)
  expect becomes_true(1s, () => screen(process).trim_end().ends_with(expected))
}

// Lines from a pipe

test "browse answers each line of a pipe, until :quit or the end" with scenarios {
  with_files(valid_files, () => {
    expect run_command("browse c", input: each("fls\n1", "fls\r\n1\r\n:quit\r\nhello\r\n"))
      == CommandResult {
        stdout: """
             1  files  \{n:int} files
          Type a number to see that message.
          files
            en  [one] \{n:int} file
            en  [other] \{n:int} files
            ja  [other] \{n:int}件
          Valid in every locale.

          """,
      }

    expect run_command("browse gone").exit_code == 2
  })
}

test "browse goes on after a line that isn't UTF-8" with scenarios {
  with_files(valid_files, () => {
    expect run_command("browse c", input: concat([[u8(0xff)], "\n:check\n"])).stdout
      == "No message matches.\nChecked 2 messages in en, ja: 2 valid, 0 with problems.\n"
  })
}

test ":rules shows each locale's rule, whether it's built in or its own" with scenarios {
  files = [
    ("en.messages", "a = A\n"),
    ("fr.messages", "@plural one: n = 0, 1\na = A\n"),
    ("pt-BR.messages", "a = A\n"),
    ("pt-PT.messages", "a = A\n"),
    ("sr@latin.messages", "a = A\n"),
    ("tlh.messages", "a = A\n@plural few: n % 100 = 7..9 and n != 7\n"),
  ]
  with_files(files, () => {
    expect run_command("browse c", input: ":rules\n:chek\n\n:check\n:quit\na\n") == CommandResult {
      stdout: """
          en        one (1), other (0)
          fr        one (0), other (2)
          pt-BR     one (0), many (1000000), other (2)
          pt-PT     one (1), many (1000000), other (0)
          sr@latin  one (1), few (2), other (0)
          tlh       few (8), other (0)
        There's no command :chek. Try :help.
        Checked 1 message in en, fr, pt-BR, pt-PT, sr@latin, tlh: 1 valid, 0 with problems.

        """,
    }
  })
}

test "a failed search keeps the list, and a message shows where it's missing" with scenarios {
  files = [
    ("en.messages", "gone = Error 404\nsave = Save\n"),
    ("de.messages", "gone = Fehler 404\nold.key = Alt\n"),
  ]
  with_files(files, () => {
    expect run_command("browse c", input: "404\nzzz\n1\n:find save\n1\nold\n1\n") == CommandResult {
      stdout: """
           1  gone  Error 404
        Type a number to see that message.
        No message matches.
        gone
          en  Error 404
          de  Fehler 404
        Valid in every locale.
           1  save  Save
        Type a number to see that message.
        save
          en  Save
          de  (missing)
        de.messages: save: not translated
           1  old.key  (not in the source)
        Type a number to see that message.
        old.key
          en  (missing)
          de  Alt
        de.messages:2: old.key: the source has no such message

        """,
    }
  })
}

test "a message whose whole text is typed comes first, however many others match" with scenarios {
  verbs = ["copy", "move", "open", "read", "save", "send", "sync", "lock", "load", "list"]
  original = verbs.map(verb => "settings.{verb} = Could not {verb} the file\n").join("")
    + "photo.error = Could not set the file\n"
  listed = """
       1  photo.error    Could not set the file
       2  settings.copy  Could not copy the file
       3  settings.move  Could not move the file
       4  settings.open  Could not open the file
       5  settings.read  Could not read the file
       6  settings.save  Could not save the file
       7  settings.send  Could not send the file
       8  settings.sync  Could not sync the file
       9  settings.lock  Could not lock the file
      10  settings.load  Could not load the file
    The best 10 of 11. Type a number to see one, or search for more words.

    """
  with_files([("en.messages", original)], () => {
    expect run_command("browse c", input: "Could not set the file\ncould  not set the file\n1\n")
      == CommandResult {
        stdout: listed
          + listed
          + "photo.error\n  en  Could not set the file\nValid in every locale.\n",
      }
  })
}

test "direction controls around a placeholder don't look like damage" with scenarios {
  with_files([("en.messages", save), ("he.messages", "a = שמור \u{2068}\{n:int}\u{2069}")], () => {
    expect run_command("browse c", input: "a\n") == CommandResult {
      stdout: "a\n  en  Save \{n:int}\n  he  שמור \{n:int}\nValid in every locale.\n",
    }
  })
}

test "embeddings are left out of a list and a message, but an override shows" with scenarios {
  files = [
    ("en.messages", "photo.delete = \u{202a}Delete\u{202c} this photo?"),
    ("ar.messages", "photo.delete = \u{202b}حذف\u{202c} \u{202e}abc\u{202c}"),
  ]
  with_files(files, () => {
    expect run_command("browse c", input: "photo\n1\n") == CommandResult {
      stdout: """
           1  photo.delete  Delete this photo?
        Type a number to see that message.
        photo.delete
          en  Delete this photo?
          ar  حذف \u{fffd}abc
        Valid in every locale.

        """,
    }
  })
}

// Files that change between answers

test "browse follows edits, and gives no answer while a file is broken" with scenarios {
  with_files(valid_files, () => {
    process = start_command("browse c")
    process.type_text(":check\n")
    first = "Checked 2 messages in en, ja: 2 valid, 0 with problems.\n"
    expect becomes_true(1s, () => process.stdout() == first)

    write_file("c/ja.messages", "hello")
    process.type_text(":check\n")
    expect becomes_true(1s, () => process.stderr() == "ja.messages:1: expected KEY = TEXT\n")

    write_file("c/ja.messages", `hello = {user:text}`)
    process.type_text(":check\n")
    process.close_input()
    expect process.wait_for_exit(1s) == 0
    expect process.stdout()
      == first
        + "ja.messages: files: not translated\n"
        + "Checked 2 messages in en, ja: 1 valid, 1 with problems.\n"
  })
}

test "browse sees locales come and go, keeps its source, and survives a failed read"
    with scenarios {
  with_files(valid_files, () => {
    process = start_command("browse c --source ja")
    var printed = ""

    write_file("c/de.messages", `hello = Hallo, {user:text}`)
    printed.add("de.messages: files: not translated\n")
    printed.add("Checked 2 messages in ja, de, en: 1 valid, 1 with problems.\n")
    process.type_text(":check\n")
    expect becomes_true(1s, () => process.stdout() == printed)

    remove_file("c/de.messages")
    printed.add("Checked 2 messages in ja, en: 2 valid, 0 with problems.\n")
    process.type_text(":check\n")
    expect becomes_true(1s, () => process.stdout() == printed)

    write_file("c/fr.messages/inner", "")
    process.type_text("hello\n")
    process.close_input()
    expect process.wait_for_exit(1s) == 0
    expect process.stdout() == printed
    expect process.stderr().contains("c/fr.messages")
  })
}

test "browse gives no answer from when a file is misnamed until it's a backup" with scenarios {
  with_files([("en.messages", "a = Save")], () => {
    process = start_command("browse c")
    process.type_text("a\n")
    first = "a\n  en  Save\nValid in every locale.\n"
    expect becomes_true(1s, () => process.stdout() == first)

    write_file("c/de.messages.txt", "a = Speichern")
    process.type_text("a\n")
    expect becomes_true(1s, () => process.stderr() == misnamed("de.messages.txt", "de.messages"))

    write_file("c/de.messages", "a = Sichern")
    process.type_text("a\n")
    process.close_input()
    expect process.wait_for_exit(1s) == 0
    expect process.stdout() == first + "a\n  en  Save\n  de  Sichern\nValid in every locale.\n"
  })
}

test "browse gives no answer while a locale is a link out of the folder" with scenarios {
  with_files([("en.messages", "a = Save")], () => {
    process = start_command("browse c")
    process.type_text("a\n")
    shown = "a\n  en  Save\nValid in every locale.\n"
    expect becomes_true(1s, () => process.stdout() == shown)

    link("../shared/de.messages", "c/de.messages")
    process.type_text("a\n")
    expect becomes_true(1s, () => process.stderr() == linked_out("de.messages"))

    // A backup isn't opened, so it may lead anywhere.
    scenarios.main_host().run_function(() => io.remove("c/de.messages"))
    link("../shared/en.messages", "c/en.messages.bak")
    process.type_text("a\n")
    process.close_input()
    expect process.wait_for_exit(1s) == 0
    expect process.stdout() == shown + shown
  })
}

// At a terminal

test "a terminal has completion and history, and Ctrl-C only drops the line" with scenarios {
  with_files(valid_files, () => {
    process = start_command("browse c", has_terminal: true)
    press(process, "", "2 messages in en, ja. Type a few words to search, or :help.\n>")
    press(process, "he\t", "> hello")
    press(process, "\r", "Valid in every locale.\n>")
    press(process, "\u{1b}[A", "Valid in every locale.\n> hello")
    press(process, "\u{3}", "\n>")
    press(process, ":f\t", "> :find")
    press(process, " fi\t", "> :find files")
    press(process, "\r", "Type a number to see that message.\n>")
    process.type_text(each("\u{4}", ":quit\r"))
    expect process.wait_for_exit(1s) == 0
  })
}

test "a key is taken just as it's typed, at a terminal or from a pipe" with scenarios {
  files = [("en.messages", "café.ok = Lower\nCafé.OK = Upper")]
  shown = "Café.OK\n  en  Upper\nValid in every locale.\n"
  with_files(files, () => {
    expect run_command("browse c", input: "Café.OK\n").stdout == shown

    process = start_command("browse c", has_terminal: true)
    press(process, "", ">")
    press(process, "Café.OK\r", shown + ">")
    process.type_text("\u{4}")
    expect process.wait_for_exit(1s) == 0
  })
}

test "Tab after a space starts a new word" with scenarios {
  with_files([("en.messages", "hello = Hi")], () => {
    process = start_command("browse c", has_terminal: true)
    press(process, "", ">")
    gap = each(" ", "\u{3000}")
    press(process, ":find{gap}\t", "> :find{gap}hello")
    process.type_text("\u{3}\u{4}")
    expect process.wait_for_exit(1s) == 0
  })
}

test "a terminal that's too simple for the editor still has a prompt" with scenarios {
  with_files([("en.messages", english)], settings: ["TERM=dumb"], () => {
    process = start_command("browse c", has_terminal: true)
    press(process, "", "2 messages in en. Type a few words to search, or :help.\n>")
    press(process, "hello\r", "Valid in every locale.\n>")
    process.type_text(":quit\r")
    expect process.wait_for_exit(1s) == 0
  })
}

// A reader such as `tee` passes an answer on a moment later, when an editor would have the terminal
// in raw mode again, and a line break would no longer return to the left.
test "with its output in a pipe, browse has a plain prompt and leaves the terminal alone"
    with scenarios {
  with_files([("en.messages", "a = Save")], () => {
    process = start_command("browse c", has_piped_output: true, has_terminal: true)
    greeting = "1 message in en. Type a few words to search, or :help.\n> "
    expect becomes_true(1s, () => process.stdout().starts_with(greeting.trim_suffix("> ")))

    process.type_text("a\r:quit\r")
    expect process.wait_for_exit(1s) == 0
    expect not process.terminal_output().contains("\u{1b}")
    expect process.stdout() == greeting + "a\n  en  Save\nValid in every locale.\n> "
  })
}
