// These tests run the real main on a simulated machine.
import server/scenarios { CommandResult, run_command, write_file }

const english = """
  hello = Hello, \{user:text}
  files[one] = \{n:int} file
  files[other] = \{n:int} files
  """
const japanese = """
  hello = \{user:text}さん、こんにちは
  files[other] = \{n:int}件
  """

fn with_catalog(scene: fn()) {
  scenarios.run(
    main,
    autostart: false,
    files: [("app/en.messages", english), ("app/ja.messages", japanese), ("app/README", "Hi")],
    scene,
  )
}

test "check exits with 0 only if every message is valid" with scenarios {
  with_catalog(() => {
    expect run_command("check app")
      == CommandResult { stdout: "Checked 2 messages in en, ja: 2 valid, 0 with problems.\n" }

    write_file("app/de.messages", "hello = Hallo, \{user:text}\nfiles[one] = \{n:int} Datei")
    expect run_command("check app") == CommandResult {
      exit_code: 1,
      stdout: """
        de.messages:2: files: missing form [other], needed for a count of 0
        Checked 2 messages in en, de, ja: 1 valid, 1 with problems.

        """,
    }
  })
}

test "--source chooses the source" with scenarios {
  with_catalog(() => {
    expect run_command("check app --source ja").stdout.starts_with("Checked 2 messages in ja, en:")
    expect run_command("check app --source fr") == CommandResult {
      exit_code: 2,
      stderr: "fr.messages: the source's file is missing; --source names another\n",
    }
  })
}

test "nothing is called valid if a file can't be read or understood" with scenarios {
  with_catalog(() => {
    expect run_command("check gone")
      == CommandResult { exit_code: 2, stderr: "msgcheck: \"gone\": no such file or folder\n" }

    write_file("app/de.messages", "hello")
    expect run_command("check app")
      == CommandResult { exit_code: 2, stderr: "de.messages:1: expected KEY = TEXT\n" }

    write_file("app/fr.messages/inner", "")
    result = run_command("check app")
    expect result.exit_code == 2 and result.stdout == ""
    expect result.stderr.contains("app/fr.messages")
  })
}
