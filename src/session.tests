import ./failures { BadInput }
import ./samples { files_of }

fn session_of(english: Str) -> Session { Session(files_of([("en", english)]), "en") }

fn shown(key: Str, text: Str) -> Text { "{key}\n  en  {text}\nValid in every locale.\n" }

test "search, and then pick as often as you like" {
  var session = session_of("save = Save\nsave.as = Save as\nopen = Open")
  expect session.answer(" sav ")
    == "   1  save     Save\n   2  save.as  Save as\nType a number to see that message.\n"
  expect session.answer("2") == shown("save.as", "Save as")
  expect session.answer(each("0", "3", "99999999999999999999", "zzz")) == "No message matches.\n"
  expect session.answer("1") == shown("save", "Save")
}

test "a whole key shows its message, unless it's given to :find" {
  var session = session_of("save = Save\nsave.as = Save as")
  expect session.answer("save") == shown("save", "Save")
  expect session.answer(":find save").contains("2  save.as")
}

test "a number that isn't in the list is searched for" {
  var session = session_of("gone = Error 404")
  expect session.answer("404").starts_with("   1  gone  Error 404\n")
}

test "only the matches that were listed can be picked" {
  var session = session_of(List.filled_by(12, n => "key.{Char(u8(97 + n))} = x").join("\n"))
  expect session.answer("key").lines()[9..]
    == ["  10  key.j  x", "The best 10 of 12. Type a number to see one, or search for more words."]
  expect session.answer("10") == shown("key.j", "x")
  expect session.answer("11") == "No message matches.\n"
}

test "the hint counts every match, and only when some weren't listed" {
  (count, hint) = each(
    (10, "Type a number to see that message."),
    (11, "The best 10 of 11. Type a number to see one, or search for more words."),
    (1200, "The best 10 of 1,200. Type a number to see one, or search for more words."),
  )

  var session = session_of(List.filled_by(count, n => "key.{n} = x").join("\n"))
  expect session.answer("key").lines()[10..] == [hint]
}

test "every word narrows a search, even after a key or a number" {
  var session = session_of("red = Car\nred.b = Bus 1\nblue = Bus\ngreen = Car 1")
  _ = session.answer("red")
  expect session.answer(each("red bus", "bus red", "1 bus", ":find red bus"))
    == "   1  red.b  Bus 1\nType a number to see that message.\n"
}

test "any kind of space separates the words that are typed" {
  gap = each("\u{3000}", "\u{a0}", "\u{202f}")
  var session = session_of("erase = 写真を削除\nopen = Open file")
  expect session.answer("写真{gap}削除").starts_with("   1  erase  写真を削除\n")
  expect session.answer("1{gap}") == shown("erase", "写真を削除")
  expect session.answer(":find{gap}open{gap}file").starts_with("   1  open  Open file\n")
  expect is_quit(":quit{gap}")
}

test "a command is completed from its start" {
  expect session_of("a = A").complete(":h") == [":help"]
  expect session_of("a = A").complete(":").size == Command.all.size
}

test "a pick keeps its meaning when the files change" {
  var session = session_of("key.a = A\nkey.b = B")
  _ = session.answer("key")
  session.refresh(files_of([("en", "key.b = New\nkey.c = C")]))
  expect session.answer("1") == "key.a is no longer in the catalog.\n"
  expect session.answer("2") == shown("key.b", "New")
}

test "a broken file is refused each time, until it's mended" {
  var session = session_of("a = A")
  expect session.refresh(files_of([("en", "a")])) fails BadInput { .. }
  expect session.refresh(files_of([("en", "a")])) fails BadInput { .. }
  session.refresh(files_of([("en", "a = B")]))
  expect session.answer("a") == shown("a", "B")
}

test "commands" {
  var session = session_of("a = A")
  expect session.answer(each("", " \t")) == ""
  expect session.answer(":check") == "Checked 1 message in en: 1 valid, 0 with problems.\n"
  expect session.answer(":rules") == "  en  one (1), other (0)\n"
  expect session.answer(":help").contains("  :find WORDS  search")
  expect session.answer(":chek") == "There's no command :chek. Try :help.\n"
  expect is_quit(" :quit ") and not is_quit("quit")
}

test "whatever is typed, the answer is whole lines that are safe to print" (typed: List<Text>) {
  var session = session_of("a = A\n1 = \u{1b}\nb[one] = \{")
  for line in typed {
    answer = session.answer(line)
    expect answer.is_empty() or answer.ends_with("\n")
    expect answer.chars.all(c => c == '\n' or not c.is_unsafe_to_print())
  }
}
