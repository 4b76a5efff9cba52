// One locale's messages and plural rule, and the reader of its file.
import ./failures { BadFile, Mistake }
import ./forms { Form }
import ./known_rules
import ./message_syntax { BadLine, RuleLine, has_line, is_as_written, is_entry }
import ./plural { Rule }
import ./rule_syntax
import ./text_file { Line, lines_of }
import ./visibility { hides_nothing }

// A message's forms are kept as they were written, even if one is repeated, for the check to judge.
pub data Locale { name: Text, rule: Rule, messages: Map<Text, List<Form>> }

pub fn Locale.forms(self, key: Str) -> [Form] {
  from self
  claim if @messages.get(key) is some(written) { result == written } else { result.is_empty() }

  if @messages.get(key) is some(forms) { forms } else { [] }
}

// Fails with all of the file's mistakes, so that they can be fixed together.
pub fn parse(name: Str, contents: [u8]) -> Locale fails BadFile {
  claim if succeeds { result.name == name and is_as_written(result.messages) }
  claim if succeeds {
    every key, _ in result.messages { hides_nothing(key) }
  }

  // No line is passed over: each one is understood, and each entry is kept.
  claim if succeeds {
    message_syntax.Draft.add_line never failed
      and rule_syntax.parse never failed
      and last message_syntax.read returned reading
      and reading.rule_lines.size <= 1
  }

  claim if succeeds {
    every at, bytes in lines_of(contents) {
      if is_entry(bytes) { has_line(result.messages, at + 1) }
    }
  }

  // Editors also start a line after a CR, so an entry could hide behind one.
  claim if succeeds {
    every bytes in lines_of(contents) { not bytes.trim().has('\r') }
  }

  // A catalog is only refused for its mistakes, so without one this locale would just be left out.
  claim if fails BadFile { mistakes } { not mistakes.is_empty() }

  reading = message_syntax.read(text_file.lines(contents))
  var mistakes = take reading.mistakes
  for at, extra in reading.rule_lines {
    if at > 0 {
      mistakes.push(Mistake { line: extra.line, reason: "the file already has a @plural line" })
    }
  }

  rule = find_rule(name, reading.rule_lines) catch mistake { fail BadFile(mistakes + [mistake]) }
  if not mistakes.is_empty() { fail BadFile(mistakes) }
  Locale { name, rule, messages: take reading.messages }
}

// The file's own rule replaces the one that's built in.
fn find_rule(name: Str, rule_lines: [RuleLine]) -> Rule fails Mistake {
  if rule_lines.first() is some(own) {
    return rule_syntax.parse(own.text) catch e {
      fail Mistake { line: own.line, reason: "bad plural rule: {e.reason}" }
    }
  }

  reason = "no plural rule is built in for {name}; add a line such as \"@plural one: n = 1\""
  built_in = known_rules.for_locale(name) else fail Mistake { line: none, reason }
  rule_syntax.parse(built_in) catch e { panic("a built-in rule is wrong: {e.reason}") }
}

// A worksheet that has come back from the translator of this locale. Each comment is kept under
// its line's number, without the spaces around it.
pub data Sheet { locale: Text, messages: Map<Text, List<Form>>, comments: Map<Int, Text> }

// The comment is in the unbroken run of them just above the line.
pub spec fn Sheet.has_above(self, line: Int, comment: Str) -> Bool {
  any at, text in @comments {
    text == comment and at < line and every between in at..line { @comments.has(between) }
  }
}

pub fn Sheet.comments_above(self, line: Int) -> Set<Text> {
  claim every comment: Text { result.has(comment) == @has_above(line, comment) }

  var run = Set<Text>(), top = line
  while @comments.get(top - 1) is some(comment) {
    run.add(comment)
    top -= 1
  }

  run
}

// Just the comments among the lines are kept, each as it's written.
spec fn are_comments_of(comments: Map<Int, Text>, lines: [[u8]]) -> Bool {
  (every at, bytes in lines {
    if bytes.trim().starts_with("#") { comments.has(at + 1) }
  })
    and every line, comment in comments {
      1 <= line <= lines.size
        and comment.bytes == lines[line - 1].trim()
        and comment.starts_with("#")
    }
}

// A sheet is read like a locale's file, after a first line that names the locale.
pub fn parse_sheet(contents: [u8]) -> Sheet fails BadFile {
  claim if succeeds { is_as_written(result.messages) }
  claim if succeeds { are_comments_of(result.comments, lines_of(contents)) }

  // No line is passed over: each one is understood, and each entry is kept.
  claim if succeeds {
    message_syntax.Draft.add_line never failed
      and last message_syntax.read returned reading
      and reading.rule_lines.is_empty()
  }

  claim if succeeds {
    every at, bytes in lines_of(contents) {
      if at > 0 and is_entry(bytes) { has_line(result.messages, at + 1) }
    }
  }

  lines = text_file.lines(contents)
  reading = message_syntax.read(lines[1..])
  var mistakes = take reading.mistakes
  for rule in reading.rule_lines {
    mistakes.push(Mistake { line: rule.line, reason: "a worksheet may have no @plural line" })
  }

  locale = parse_heading(lines[0].bytes) catch e {
    fail BadFile(mistakes + [Mistake { line: lines[0].number, reason: e.reason }])
  }

  if not mistakes.is_empty() { fail BadFile(mistakes) }
  Sheet { locale, messages: take reading.messages, comments: comments_in(lines) }
}

fn comments_in(lines: [Line]) -> Map<Int, Text> {
  proved require every at, line in lines { line.number == at + 1 }
  claim are_comments_of(result, lines.map(line => line.bytes))

  var comments = Map<Int, Text>()
  for at, line in lines {
    invariant are_comments_of(comments, lines[..at].map(done => done.bytes))

    comment = line.bytes.trim()
    if comment.starts_with("#") {
      comments[line.number] = comment.utf8() else panic("every line has been read as UTF-8")
    }
  }

  comments
}

// A locale's name comes from a file's, so it may have spaces in it.
fn parse_heading(bytes: [u8]) -> Text {
  text = message_syntax.line_text(bytes)
  if text.words().first() != "@worksheet" or text == "@worksheet" {
    fail BadLine { reason: "expected @worksheet LOCALE" }
  }

  text.trim_prefix("@worksheet").trim()
}
