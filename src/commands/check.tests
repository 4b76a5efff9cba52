// `msgcheck check`, from end to end.
import server/scenarios { CommandResult, run_command, write_file }
import ../main { misnamed, save, valid_files, with_files }

test "check exits with 0 only if every message is valid" with scenarios {
  with_files(valid_files, () => {
    expect run_command("check c")
      == CommandResult { stdout: "Checked 2 messages in en, ja: 2 valid, 0 with problems.\n" }

    write_file("c/de.messages", "hello = Hallo, \{user:text}\nfiles[one] = \{n:int} Datei")
    expect run_command("check c") == CommandResult {
      exit_code: 1,
      stdout: """
        de.messages:2: files: missing form [other], needed for a count of 0
        Checked 2 messages in en, de, ja: 1 valid, 1 with problems.

        """,
    }
  })
}

test "--source chooses the source" with scenarios {
  with_files(valid_files, () => {
    expect run_command("check c --source ja").stdout.starts_with("Checked 2 messages in ja, en:")
    expect run_command("check c --source fr") == CommandResult {
      exit_code: 2,
      stderr: "fr.messages: the source's file is missing; --source names another\n",
    }
  })
}

test "a placeholder's name has to match exactly, but its spaces, order and repeats don't matter"
    with scenarios {
  original = """
    a = \{who:text} sent \{n:int}
    b = Hello \{who:text}
    c = Use \{\{braces}} and %s
    d = Total: \{sum:money}
    e = Open

    """
  german = """
    a = \{n:int} von \{ who : text }, ja \{n:int}
    b = Hallo \{Who:text}
    c = Klammern
    d = Summe: \{sum}
    e = Öffnen }

    """
  with_files([("en.messages", original), ("de.messages", german)], () => {
    expect run_command("check c") == CommandResult {
      exit_code: 1,
      stdout: """
        de.messages:2: b: missing placeholder \{who:text}
        de.messages:2: b: extra placeholder \{Who:text}
        de.messages:4: d: \{sum} should be \{name:type}
        de.messages:5: e: a } closes nothing; write }} for a brace
        Checked 5 messages in en, de: 2 valid, 3 with problems.

        """,
    }
  })
}

test "a text of only isolates is empty" with scenarios {
  with_files([("en.messages", "a = Save"), ("he.messages", "a = \u{2067}\u{2069}")], () => {
    expect run_command("check c") == CommandResult {
      exit_code: 1,
      stdout: "he.messages:1: a: the text is empty\n"
        + "Checked 1 message in en, he: 0 valid, 1 with problems.\n",
    }
  })
}

// Catalogs that are refused

test "nothing is called valid if a file can't be read or understood" with scenarios {
  with_files(valid_files, () => {
    expect run_command("check gone")
      == CommandResult { exit_code: 2, stderr: "msgcheck: \"gone\": no such file or folder\n" }

    write_file("c/de.messages", "hello")
    expect run_command("check c")
      == CommandResult { exit_code: 2, stderr: "de.messages:1: expected KEY = TEXT\n" }

    write_file("c/fr.messages/inner", "")
    result = run_command("check c")
    expect result.exit_code == 2 and result.stdout == ""
    expect result.stderr.contains("c/fr.messages")
  })
}

test "messages can't go unchecked because their lines end in CR alone" with scenarios {
  with_files(valid_files, () => {
    write_file("c/en.messages", each("# Greetings\rhello = Hi\r", "hello = Hi\rbye = Bye\r"))
    write_file("c/ja.messages", "")
    expect run_command("check c") == CommandResult {
      exit_code: 2,
      stderr: "en.messages:1: this line has a CR inside it; end each line with LF or CR LF\n",
    }
  })
}

test "a rule that gives a count two categories is refused, with that count" with scenarios {
  russian = "a = А\n@plural one: n % 10 = 1; many: n = 11..19\n"
  with_files([("en.messages", "a = A\n"), ("ru.messages", russian)], () => {
    expect run_command("check c") == CommandResult {
      exit_code: 2,
      stderr: "ru.messages:2: bad plural rule: 11 would be both one and many\n",
    }
  })
}

// Misnamed files

test "every misnamed file is listed, among the other mistakes" with scenarios {
  files = [
    ("en.messages", save),
    ("fr.Messages", `a = Enregistrer {n:int}`),
    ("ja.messages", "junk"),
    ("pt-PT.messages.orig", `a = Guardar {n:int}`),
    ("pt.messages", `a = Salvar {n:int}`),
  ]
  with_files(files, () => {
    expect run_command("check c") == CommandResult {
      exit_code: 2,
      stderr: misnamed("fr.Messages", "fr.messages")
        + "ja.messages:1: expected KEY = TEXT\n"
        + misnamed("pt-PT.messages.orig", "pt-PT.messages"),
    }
  })
}

test "a misnamed source is both missing and misnamed" with scenarios {
  with_files([("en.messages.txt", save)], () => {
    expect run_command("check c") == CommandResult {
      exit_code: 2,
      stderr: "en.messages: the source's file is missing; --source names another\n"
        + misnamed("en.messages.txt", "en.messages"),
    }
  })
}

test "a misnamed file's name can't act on the terminal, or add a line" with scenarios {
  with_files([("en.messages", save), ("de\u{1b}[31m.messages\n\u{202e}", "")], () => {
    expect run_command("check c").stderr
      == misnamed("de\u{fffd}[31m.messages\u{fffd}\u{fffd}", "de\u{fffd}[31m.messages")
  })
}

test "backups, hidden files, other names and what's in subfolders are ignored" with scenarios {
  files = [
    ("en.messages", save),
    ("de.messages", "a = Speichern"),
    ("de.messages.bak", `a = {n:int} speichern`),
    ("de.messages~", "junk"),
    ("en.MESSAGES.orig", "junk"),
    ("#fr.messages#", "junk"),
    (".fr.messages.swp", "junk"),
    ("fr.message", "junk"),
    ("notes.txt", "junk"),
    ("old/ru.messages", "junk"),
  ]
  with_files(files, () => {
    expect run_command("check c") == CommandResult {
      exit_code: 1,
      stdout: "de.messages:1: a: missing placeholder \{n:int}\n"
        + "Checked 1 message in en, de: 0 valid, 1 with problems.\n",
    }
  })
}
