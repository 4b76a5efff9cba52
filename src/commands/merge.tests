// `msgcheck merge`, from end to end.
import file_details
import sim
import server/scenarios { CommandResult, read_file, remove_file, run_command, write_file }
import ../main { english, link, with_files }
import ../samples { polish_file, source_file }

const polish_sheet = """
  @worksheet pl
  # filled in
  help = Pomoc
  save = Zapisz \{name:date}
  files[one] = \{n:int} plik
  files[few]=\{n:int} pliki
  files[many] = \{n:int} plików
  close =
  open = Otwieraj
  days[one] = \{n:int} dzień
  gone = Nic

  """

const unfinished_files = [("en.messages", "a = A\nb = B\nc = C"), ("de.messages", "a =\n# Alt\n")]

fn write_two_sheets() {
  write_file("one.txt", "@worksheet de\na = Eins\nb = Eins")
  write_file("two.txt", "@worksheet de\na = Zwei\nc = Zwei")
}

// What's taken, refused and skipped

test "merge takes what's correct, says why it refuses the rest, and can be run again"
    with scenarios {
  refusals = """
    w.txt:4: save: wrong type in \{name:date}, as the source has \{name:text}
    w.txt:9: open: already done, with other texts
    w.txt:10: days: waiting for the source
    w.txt:11: gone: the source has no such message

    """
  merged = """
    # Polski
    files[one] = \{n:int} plik
    files[few] = \{n:int} pliki
    files[many] = \{n:int} plików
    open = Otwórz
    close =
    old = Stare
    help = Pomoc

    """
  with_files([("en.messages", source_file), ("pl.messages", polish_file)], () => {
    write_file("w.txt", polish_sheet)
    expect run_command("merge c w.txt")
      == CommandResult { exit_code: 1, stdout: refusals + "pl: 2 taken, 4 refused, 1 skipped.\n" }
    expect run_command("check c") == CommandResult {
      exit_code: 1,
      stdout: """
        pl.messages: save: not translated
        pl.messages:6: close: the text is empty
        en.messages:6: days: missing form [one], needed for a count of 1
        pl.messages: days: not translated
        pl.messages:7: old: the source has no such message
        Checked 7 messages in en, pl: 3 valid, 4 with problems.

        """,
    }

    expect run_command("merge c w.txt")
      == CommandResult { exit_code: 1, stdout: refusals + "pl: 0 taken, 4 refused, 3 skipped.\n" }
    expect read_file("c/pl.messages") == merged
    expect read_file("c/en.messages") == source_file and read_file("w.txt") == polish_sheet
  })
}

test "merge skips what's untouched, and refuses what's changed but still wrong" with scenarios {
  original = """
    files[one] = \{n:int} file
    files[other] = \{n:int} files
    days[one] = \{n:int} day
    days[other] = \{n:int} days
    cats[one] = \{n:int} cat
    cats[other] = \{n:int} cats
    dogs[one] = \{n:int} dog
    dogs[other] = \{n:int} dogs
    save = Save \{name:text}
    open = Open \{name:text}

    """
  polish = """
    files[one] = \{n:int}  plik
    files[few] = \{n:int} pliki
    days[one] = \{n:int} dzień
    cats[one] = \{n:int} kot
    dogs[one] = \{n:int} pies
    dogs[few] = \{n:int} psy
    save = Zapisz \{name:date}
    open = Otwórz

    """
  sheet = """
    @worksheet pl
    files[one] = \{n:int}  plik
    files[few] = \{n:int} pliki
    files[many] = \{n:int} plików
    days[many] =
    days[few]=
    days[one]=\{n:int} dzień
    cats[one] = \{n:int} kot
    cats[few] = \{n:int} koty
    cats[many] =
    dogs[one] = \{n:int} pies
    dogs[few] = \{n:int} psy
    save = Zapisz \{name:int}
    open = Otwórz

    """
  with_files([("en.messages", original), ("pl.messages", polish)], () => {
    write_file("w.txt", sheet)
    expect run_command("merge c w.txt") == CommandResult {
      exit_code: 1,
      stdout: """
        w.txt:10: cats: the text is empty
        w.txt:10: cats: missing placeholder \{n:int}
        w.txt:11: dogs: missing form [many], needed for a count of 0
        w.txt:13: save: wrong type in \{name:int}, as the source has \{name:text}
        pl: 1 taken, 3 refused, 2 skipped.

        """,
    }

    expect run_command("browse c", input: "files\n") == CommandResult {
      stdout: """
        files
          en  [one] \{n:int} file
          en  [other] \{n:int} files
          pl  [one] \{n:int}  plik
          pl  [few] \{n:int} pliki
          pl  [many] \{n:int} plików
        Valid in every locale.

        """,
    }
  })
}

test "merge tells what's untouched with another source too" with scenarios {
  german = """
    a = Speichere \{name:text}
    b = Öffne \{name:text}
    c = Schließe \{name:text}
    d = Lösche \{name:text}

    """
  french = """
    a = Sauver \{name:int}
    b = Ouvrir \{name:text}
    c = Fermer
    d = Supprimer

    """
  with_files([("de.messages", german), ("fr.messages", french)], () => {
    write_file("w.txt", "@worksheet fr\na = Enregistrer\nb = Ouvrir\nc = Fermer\nd =\n")
    expect run_command("--source de merge c w.txt") == CommandResult {
      exit_code: 1,
      stdout: """
        w.txt:2: a: missing placeholder \{name:text}
        w.txt:3: b: already done, with other texts
        fr: 0 taken, 2 refused, 2 skipped.

        """,
    }
  })
}

test "if nothing is taken, not even an unended line is touched" with scenarios {
  with_files([("en.messages", source_file), ("pl.messages", "close =")], () => {
    write_file("w.txt", run_command("todo c pl").stdout)
    expect run_command("merge c w.txt")
      == CommandResult { stdout: "pl: 0 taken, 0 refused, 5 skipped.\n" }
    expect read_file("c/pl.messages") == "close ="
  })
}

// Sheets that are out of date

test "a sheet that's left as printed doesn't undo a later correction" with scenarios {
  polish = """
    files[one] = \{n:int} plk
    files[few] = \{n:int} pliki
    files[many] = \{n:int} plików
    files[other] = \{n:int} pliku

    """
  with_files([("en.messages", english), ("pl.messages", polish)], () => {
    write_file("w.txt", run_command("todo c pl").stdout)
    mended = polish.replace("plk", "plik")
    write_file("c/pl.messages", mended)
    expect run_command("merge c w.txt").stdout.contains("pl: 0 taken")
    expect read_file("c/pl.messages") == mended
  })
}

test "merge refuses each message whose texts have changed since the sheet was printed"
    with scenarios {
  original = """
    f[one] = \{n:int} file
    f[other] = \{n:int} files
    b = Do not delete
    save = Save \{name:text}
    open = Open \{name:text} now
    help = Get help
    quit = Quit
    new = New

    """
  plural = "# Polski\nf[one] = \{n:int} plik\nf[few] = \{n:int} pliki\n"
  sheet = """
    @worksheet pl
    # 6 to do, 0 done, 0 waiting for the source
    # Forms: one (1), few (2), many (0)

    # en [one] \{n:int} file
    # en [other] \{n:int} files
    # pl [one] \{n:int} plk
    # pl [few] \{n:int} pliki
    # pl.messages:1: f: missing form [many], needed for a count of 0
    f[one] = \{n:int} plk
    f[few] = \{n:int} pliki
    f[many] = \{n:int} plików

    # en Delete
    # pl.messages: b: not translated
    b = Usuń

    # en Save \{name:text}
    # pl Zapisz \{name:date}
    # pl.messages:3: save: wrong type in \{name:date}, as the source has \{name:text}
    # pl checked twice
    save = Zapisz \{name:text}

    # en Open \{name:text}
    # pl.messages: open: not translated
    open = Otwórz

    # en Help
    # pl.messages: help: not translated
    help =

    # en Quit
    # pl.messages: quit: not translated
    quit = Zakończ
    # added by hand
    new = Nowy

    """
  with_files(
    [("en.messages", original), ("pl.messages", plural + `save = Zapisz {name:date}`)],
    () => {
      write_file("w.txt", sheet)
      expect run_command("merge c w.txt") == CommandResult {
        exit_code: 1,
        stdout: """
          w.txt:10: f: changed since this sheet was printed
          w.txt:16: b: changed since this sheet was printed
          w.txt:26: open: changed since this sheet was printed
          pl: 3 taken, 3 refused, 1 skipped.

          """,
      }

      expect read_file("c/pl.messages")
        == plural + "save = Zapisz \{name:text}\nquit = Zakończ\nnew = Nowy\n"
    },
  )
}

test "right texts are refused if a # is left or they're out of date, and taken if typed by hand"
    with scenarios {
  original = """
    f[one] = \{n:int} file
    f[other] = \{n:int} files
    a = Hello there
    b = Yes
    g = Bye
    h = Help
    d[one] = \{n:int} day
    d[other] = \{n:int} days

    """
  russian = """
    f[one] = \{n:int} файл
    f[few] = \{n:int} файла
    f[many] = \{n:int} файлов
    f[other] = \{n:int} файла
    a = Привет
    a[one] = Привет
    b = Да
    b[one] = Да
    g = Пока
    g[one] = Пока
    d[one] = \{n:int} день
    d[few] = \{n:int} дня
    d[many] = \{n:int} дней

    """
  sheet = """
    @worksheet ru

    # en [one] \{n:int} file
    # en [other] \{n:int} files
    # ru [one] \{n:int} файл
    # ru [few] \{n:int} файла
    # ru [many] \{n:int} файлов
    # ru [other] \{n:int} файла
    # ru.messages:4: f: extra form [other], which no count uses
    # These are right already. Remove each # to drop the extra forms.
    f[one] = \{n:int} файл
    f[few] = \{n:int} файла
    #f[many] = \{n:int} файлов

    # en Hello
    # ru Привет
    # ru [one] Привет
    # ru.messages:6: a: extra form [one], as the source isn't plural
    # These are right already. Remove each # to drop the extra forms.
    a = Привет

    # en Yes
    # ru Да
    # ru [one] Да
    # ru.messages:8: b: extra form [one], as the source isn't plural
    # These are right already. Remove each # to drop the extra forms.
    #b = Да
    h = Справка

    g = Пока
    d[many] = \{n:int} дней
    d[one] = \{n:int} день
    d[few] = \{n:int} дня

    """
  with_files([("en.messages", original), ("ru.messages", russian)], () => {
    write_file("w.txt", sheet)
    expect run_command("merge c w.txt") == CommandResult {
      exit_code: 1,
      stdout: """
        w.txt:11: f: missing form [many], needed for a count of 0
        w.txt:20: a: changed since this sheet was printed
        w.txt:28: h: changed since this sheet was printed
        ru: 1 taken, 3 refused, 1 skipped.

        """,
    }

    expect read_file("c/ru.messages") == russian.replace("g[one] = Пока\n", "")
    expect run_command("check c") == CommandResult {
      exit_code: 1,
      stdout: """
        ru.messages:4: f: extra form [other], which no count uses
        ru.messages:6: a: extra form [one], as the source isn't plural
        ru.messages:8: b: extra form [one], as the source isn't plural
        ru.messages: h: not translated
        Checked 6 messages in en, ru: 2 valid, 4 with problems.

        """,
    }
  })
}

test "a sheet that was printed for another source is out of date" with scenarios {
  files = [("en.messages", "a = Hello"), ("de.messages", `a = Hallo {n:text}`), ("fr.messages", "")]
  with_files(files, () => {
    write_file("w.txt", run_command("todo c fr --source de").stdout.replace("a =", "a = Bonjour"))
    expect run_command("merge c w.txt") == CommandResult {
      exit_code: 1,
      stdout: "w.txt:7: a: changed since this sheet was printed\nfr: 0 taken, 1 refused, 0 skipped.\n",
    }

    expect read_file("c/fr.messages") == ""
  })
}

// Merges that can't be done

test "nothing is taken from a sheet that can't be read or understood" with scenarios {
  with_files([("en.messages", "a = A\nb = B\n"), ("ja.messages", "")], () => {
    expect run_command("merge c w.txt")
      == CommandResult { exit_code: 2, stderr: "msgcheck: \"w.txt\": no such file or folder\n" }

    write_file("w.txt", "@worksheet ja\na = あ\nb い\n")
    name = each("w.txt", "./w.txt", "c/..//w.txt")
    expect run_command("merge c {name}")
      == CommandResult { exit_code: 2, stderr: "{name}:3: expected KEY = TEXT\n" }
    expect read_file("c/ja.messages") == ""

    write_file("fixed.txt", "\u{feff}@worksheet ja\r\na = ア\r\nb = イ\r\n")
    expect run_command("merge c fixed.txt")
      == CommandResult { stdout: "ja: 2 taken, 0 refused, 0 skipped.\n" }
    expect read_file("c/ja.messages") == "a = ア\nb = イ\n"
  })
}

test "nothing is taken from a sheet that has a rule" with scenarios {
  with_files([("en.messages", "a = Save\n"), ("de.messages", "")], () => {
    write_file("w.txt", "@worksheet de\na = Speichern\n@plural other\n")
    expect run_command("merge c w.txt")
      == CommandResult { exit_code: 2, stderr: "w.txt:3: a worksheet may have no @plural line\n" }
    expect read_file("c/de.messages") == ""
  })
}

test "merge needs a translation, in a catalog that check would accept" with scenarios {
  with_files([("en.messages", "a ="), ("de.messages", "a = A")], () => {
    name = each("de", "xx", "../c/en")
    write_file("w.txt", "@worksheet {name}\na = B")
    expect run_command("merge c w.txt --source de")
      == CommandResult { exit_code: 2, stderr: "{name}: not a translation in this catalog\n" }

    write_file("w.txt", "@worksheet en\na = B")
    write_file("c/ja.messages", "junk")
    expect run_command("merge c w.txt --source de")
      == CommandResult { exit_code: 2, stderr: "ja.messages:1: expected KEY = TEXT\n" }
    expect read_file("c/en.messages") == "a =" and read_file("c/de.messages") == "a = A"

    remove_file("c/ja.messages")
    expect run_command("merge c w.txt --source de").exit_code == 0
    expect read_file("c/en.messages") == "a = B\n"
  })
}

test "merge refuses a link, which todo reads" with scenarios {
  with_files([("en.messages", "a = A"), ("de.messages", "")], () => {
    link("de.messages", "c/de-AT.messages")
    write_file("w.txt", run_command("todo c de-AT").stdout + each("", "a = Servus"))
    expect run_command("merge c w.txt") == CommandResult {
      exit_code: 2,
      stderr: "de-AT.messages: this is a link, which merge won't change; put the file itself here\n",
    }

    expect read_file("c/de.messages") == ""
  })
}

test "merge prints no results if the file can't be written" with scenarios {
  with_files([("en.messages", "a = A"), ("de.messages", "# Alt")], () => {
    write_file("w.txt", "@worksheet de\na = Neu\ngone = Weg")
    locked: Path = if each(true, false) { "c" } else { "c/de.messages" }
    scenarios.main_host().run_function(() => file_details.chmod(locked, 0o555))
    result = run_command("merge c w.txt")
    expect result.exit_code == 2 and result.stdout == "" and result.stderr.contains("de.messages")
    expect read_file("c/de.messages") == "# Alt"
  })
}

// Interruptions, and other writers

// With no reads the files are compared, and `todo` shows that a leftover draft does no harm. A
// second run that takes nothing doesn't touch the disk, so it can't make the first one's work last.
test "a merge that's interrupted leaves the file wholly old or wholly new" with scenarios {
  reads: List<Text> = if each(false, true) { ["todo c de"] } else { [] }
  with_files(unfinished_files, () => {
    write_two_sheets()
    scenarios.check_all_or_nothing("merge c one.txt", reads: reads, second_run_lasts: false)
  })
}

test "two merges at once both count, and neither alters what the other has done" with scenarios {
  with_files(unfinished_files, () => {
    write_two_sheets()
    scenarios.check_concurrent("merge c one.txt", "merge c two.txt")
  })
}

// An editor takes no turn, so its save is lost if it comes during the five quick calls that
// `replace_if_unchanged` makes from its last look at the file to its rename.
test "a message that's finished in an editor during a merge is kept" with scenarios {
  with_files(unfinished_files, () => {
    write_two_sheets()
    var outcomes = List<(Int, Text?)>()
    loop {
      write_file("c/de.messages", "a =")
      (result, some(_)) = sim.pause_at_file_operation(
        outcomes.size + 1,
        1m,
        () => run_command("merge c one.txt"),
        _ => write_file("c/de.messages", "a = Hand"),
      ) else break
      outcomes.push((result.exit_code, read_file("c/de.messages")))
    }

    lost: (Int, Text?) = (0, "a = Eins\nb = Eins\n")
    expect outcomes.count(outcome => outcome == lost) <= 5
    outcomes.dedup()
    expect outcomes == [(1, "a = Hand\nb = Eins\n"), lost, (0, "a = Hand")]
  })
}
