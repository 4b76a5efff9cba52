import ./samples { catalog_of }

fn results(texts: [(Str, Str)]) -> List<Text> {
  catalog = catalog_of(texts)
  check_results(catalog, check.findings(catalog)).lines().map(each_line => "{each_line}")
}

expect results([("en", "")]) == ["Checked 0 messages in en: 0 valid, 0 with problems."]

test "each kind of problem is put into words" {
  english = """
    ok = Fine
    files[one] = \{n:int} file
    files[other] = \{n:int} files
    hello = Hello, \{user:text}
    bye = Bye
    new = New
    """
  russian = """
    ok = Хорошо
    files[one] = \{n:text} файл
    files[few] = \{n} файла
    files[other] = \{n:int} файлов
    files = \{n:int}
    hello = Привет, \{имя:text}
    bye =
    bye = Пока
    bye[one] = Пока
    old = Старое
    """
  expect results([("en", english), ("ru", russian)]) == [
    "ru.messages:2: files: missing form [many], needed for a count of 0",
    "ru.messages:4: files: extra form [other], which no count uses",
    "ru.messages:5: files: extra plain text, as the source is plural",
    `ru.messages:2: files: wrong type in {n:text}, as the source has {n:int}`,
    `ru.messages:3: files: {n} should be {name:type}`,
    `ru.messages:6: hello: missing placeholder {user:text}`,
    `ru.messages:6: hello: extra placeholder {имя:text}`,
    "ru.messages:7: bye: the text is empty",
    "ru.messages:8: bye: already written on an earlier line",
    "ru.messages:9: bye: extra form [one], as the source isn't plural",
    "ru.messages: new: not translated",
    "ru.messages:10: old: the source has no such message",
    "Checked 6 messages in en, ru: 1 valid, 5 with problems.",
  ]
}

test "a catalog can't send the terminal an escape code" {
  expect results([("en", "a = \{\u{1b}[2J}")])[0]
    == "en.messages:1: a: \{\u{fffd}[2J} should be \{name:type}"
}

test "a file's name can't add a line of its own" {
  name = "x\nValid in every locale.\n"
  shown = "x\u{fffd}Valid in every locale.\u{fffd}"
  expect results([("en", "a = x"), (name, "@plural other")]) == [
    "{shown}.messages: a: not translated",
    "Checked 1 message in en, {shown}: 0 valid, 1 with problems.",
  ]
}
