// `msgcheck todo`, from end to end.
import server/scenarios { CommandResult, read_file, run_command, write_file }
import ../main { misnamed, with_files }
import ../samples { polish_file, source_file }

test "todo prints a block for each message that the locale needs" with scenarios {
  files = [
    ("en.messages", source_file),
    ("pl.messages", polish_file),
    ("de.messages", "save = Speichern\n"),
  ]
  with_files(files, () => {
    expect run_command("todo c pl") == CommandResult {
      stdout: """
        @worksheet pl
        # 4 to do, 1 done, 1 waiting for the source
        # Forms: one (1), few (2), many (0)

        # en Save \{name:text}
        # pl.messages: save: not translated
        save =

        # en [one] \{n:int} file
        # en [other] \{n:int} files
        # pl [one] \{n:int} plik
        # pl [other] \{n:int} pliki
        # pl.messages:2: files: missing form [few], needed for a count of 2
        # pl.messages:2: files: missing form [many], needed for a count of 0
        # pl.messages:4: files: extra form [other], which no count uses
        files[one] = \{n:int} plik
        files[few] =
        files[many] =

        # en Close
        # pl
        # pl.messages:5: close: the text is empty
        close =

        # en Help
        # pl.messages: help: not translated
        help =

        """,
    }
  })
}

test "with nothing to do, todo prints just the heading" with scenarios {
  files = [
    ("en.messages", "a = Save\nn[other] = \{n:int} files\n"),
    ("ja.messages", "a = 保存\nold = 古い\n"),
  ]
  with_files(files, () => {
    expect run_command("todo c ja") == CommandResult {
      stdout: """
        @worksheet ja
        # 0 to do, 1 done, 1 waiting for the source
        # Forms: other (0)

        """,
    }
  })
}

test "todo takes another source, and shows its texts as browse does" with scenarios {
  german = """
    cats[one] = \u{2068}\{n:int}\u{2069} Katze
    cats[other] = \u{2068}\{n:int}\u{2069} Katzen
    warn = A\u{1b}[2Jb
    """
  with_files([("de.messages", german), ("fr.messages", "@plural one: n = 0, 1\n")], () => {
    expect run_command("--source de todo c fr") == CommandResult {
      stdout: """
        @worksheet fr
        # 2 to do, 0 done, 0 waiting for the source
        # Forms: one (0), other (2)

        # de [one] \{n:int} Katze
        # de [other] \{n:int} Katzen
        # fr.messages: cats: not translated
        cats[one] =
        cats[other] =

        # de A\u{fffd}[2Jb
        # fr.messages: warn: not translated
        warn =

        """,
    }
  })
}

test "todo needs a translation, in a catalog that check would accept" with scenarios {
  with_files([("en.messages", "a = A\n"), ("pl.messages", "")], () => {
    name = each("en", "xx", "../c/pl")
    expect run_command("todo c {name}")
      == CommandResult { exit_code: 2, stderr: "{name}: not a translation in this catalog\n" }

    write_file("c/de.messages.txt", "")
    expect run_command("todo c pl")
      == CommandResult { exit_code: 2, stderr: misnamed("de.messages.txt", "de.messages") }
  })
}

// Texts that are carried over

test "todo starts each line with the text that the locale has" with scenarios {
  original = """
    files[one] = \{n:int} file
    files[other] = \{n:int} files
    shared = \{who:text} shared an album on \{day:date}
    help = Help

    """
  arabic = """
    files[other] = \{n:int} ملف
    files[zero] = \{n:int} ملف
    files[one] = \{n:int} ملف
    files[few] = \{n:int} ملفات
    files[many] = \{n:int} ملفا
    shared = شارك \{who:text} ألبوما في \{day:text}

    """
  with_files([("en.messages", original), ("ar.messages", arabic)], () => {
    expect run_command("todo c ar") == CommandResult {
      stdout: """
        @worksheet ar
        # 3 to do, 0 done, 0 waiting for the source
        # Forms: zero (0), one (1), two (2), few (3), many (11), other (100)

        # en [one] \{n:int} file
        # en [other] \{n:int} files
        # ar [other] \{n:int} ملف
        # ar [zero] \{n:int} ملف
        # ar [one] \{n:int} ملف
        # ar [few] \{n:int} ملفات
        # ar [many] \{n:int} ملفا
        # ar.messages:1: files: missing form [two], needed for a count of 2
        files[zero] = \{n:int} ملف
        files[one] = \{n:int} ملف
        files[two] =
        files[few] = \{n:int} ملفات
        files[many] = \{n:int} ملفا
        files[other] = \{n:int} ملف

        # en \{who:text} shared an album on \{day:date}
        # ar شارك \{who:text} ألبوما في \{day:text}
        # ar.messages:6: shared: wrong type in \{day:text}, as the source has \{day:date}
        shared = شارك \{who:text} ألبوما في \{day:text}

        # en Help
        # ar.messages: help: not translated
        help =

        """,
    }
  })
}

test "only a form's one text is carried over, and the untouched sheet is skipped" with scenarios {
  original = """
    days[one] = \{n:int} day
    days[other] = \{n:int} days
    cats[one] = \{n:int} cat
    cats[other] = \{n:int} cats
    title = Title
    sum = Sum: \{x:int}

    """
  polish = """
    days[one] = \{n:int} dzień\r
    days[one] = \{n:int} doba\r
    days[few]=\{n:int} dni\r
    days[other] = \{n:int} dnia\r
    cats = \{n:int} kot\r
    cats[few] =\r
    title[one] = Tytuł\r
    sum =   Suma  \{\{x}} = \{x  # \\n  \r

    """
  sheet = """
    @worksheet pl
    # 4 to do, 0 done, 0 waiting for the source
    # Forms: one (1), few (2), many (0)

    # en [one] \{n:int} day
    # en [other] \{n:int} days
    # pl [one] \{n:int} dzień
    # pl [one] \{n:int} doba
    # pl [few] \{n:int} dni
    # pl [other] \{n:int} dnia
    # pl.messages:1: days: missing form [many], needed for a count of 0
    # pl.messages:2: days: already written on an earlier line
    # pl.messages:4: days: extra form [other], which no count uses
    days[one] =
    days[few] = \{n:int} dni
    days[many] =

    # en [one] \{n:int} cat
    # en [other] \{n:int} cats
    # pl \{n:int} kot
    # pl [few]
    # pl.messages:5: cats: missing form [one], needed for a count of 1
    # pl.messages:5: cats: missing form [many], needed for a count of 0
    # pl.messages:5: cats: extra plain text, as the source is plural
    # pl.messages:6: cats: the text is empty
    # pl.messages:6: cats: missing placeholder \{n:int}
    cats[one] =
    cats[few] =
    cats[many] =

    # en Title
    # pl [one] Tytuł
    # pl.messages:7: title: extra form [one], as the source isn't plural
    title =

    # en Sum: \{x:int}
    # pl Suma  \{\{x}} = \{x  # \\n
    # pl.messages:8: sum: a \{ isn't closed; write \{\{ for a brace
    sum = Suma  \{\{x}} = \{x  # \\n

    """
  with_files([("en.messages", original), ("pl.messages", polish)], () => {
    expect run_command("todo c pl") == CommandResult { stdout: sheet }

    write_file("w.txt", sheet)
    expect run_command("merge c w.txt")
      == CommandResult { stdout: "pl: 0 taken, 0 refused, 4 skipped.\n" }
    expect read_file("c/pl.messages") == polish
  })
}

test "right texts beside an extra form are printed as comments, and taken without the #"
    with scenarios {
  original = """
    f[one] = \{n:int} file
    f[other] = \{n:int} files
    a = Hello
    d[one] = \{n:int} day
    d[other] = \{n:int} days

    """
  russian = """
    f[one] = \{n:int} файл
    f[few] = \{n:int} файла
    f[many] = \{n:int} файлов
    f[other] = \{n:int} файла
    a = Привет
    a[one] =
    d[one] = \{n:int} день
    d[few] = \{n:int} дня
    d[many] = дней
    d[other] = \{n:int} дня

    """
  sheet = """
    @worksheet ru
    # 3 to do, 0 done, 0 waiting for the source
    # Forms: one (1), few (2), many (0)

    # en [one] \{n:int} file
    # en [other] \{n:int} files
    # ru [one] \{n:int} файл
    # ru [few] \{n:int} файла
    # ru [many] \{n:int} файлов
    # ru [other] \{n:int} файла
    # ru.messages:4: f: extra form [other], which no count uses
    # These are right already. Remove each # to drop the extra forms.
    #f[one] = \{n:int} файл
    #f[few] = \{n:int} файла
    #f[many] = \{n:int} файлов

    # en Hello
    # ru Привет
    # ru [one]
    # ru.messages:6: a: extra form [one], as the source isn't plural
    # These are right already. Remove each # to drop the extra forms.
    #a = Привет

    # en [one] \{n:int} day
    # en [other] \{n:int} days
    # ru [one] \{n:int} день
    # ru [few] \{n:int} дня
    # ru [many] дней
    # ru [other] \{n:int} дня
    # ru.messages:10: d: extra form [other], which no count uses
    # ru.messages:9: d: missing placeholder \{n:int}
    d[one] = \{n:int} день
    d[few] = \{n:int} дня
    d[many] = дней

    """
  with_files([("en.messages", original), ("ru.messages", russian)], () => {
    expect run_command("todo c ru") == CommandResult { stdout: sheet }

    write_file("w.txt", sheet)
    expect run_command("merge c w.txt")
      == CommandResult { stdout: "ru: 0 taken, 0 refused, 1 skipped.\n" }
    expect read_file("c/ru.messages") == russian

    filled =
      sheet.replace("#f", "f").replace("#a = Привет\n", "").replace("= дней", `= {n:int} дней`)
    write_file("filled.txt", "{filled}\na = Привет\n".replace("\n", "\r\n"))
    expect run_command("merge c filled.txt")
      == CommandResult { stdout: "ru: 3 taken, 0 refused, 0 skipped.\n" }
    expect run_command("check c")
      == CommandResult { stdout: "Checked 3 messages in en, ru: 3 valid, 0 with problems.\n" }
  })
}
