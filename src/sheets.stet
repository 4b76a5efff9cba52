// Reads a worksheet that has come back from its translator. worksheet.stet writes one.
import ./failures { BadFile, Mistake }
import ./forms { Form }
import ./message_syntax { BadLine, has_line, is_as_written, is_entry }
import ./text_file { Line, lines_of }

// Each comment is kept under its line's number, without the spaces around it.
pub data Sheet { locale: Text, messages: Map<Text, List<Form>>, comments: Map<Int, Text> }

// The comment is in the unbroken run of them just above the form's line.
pub spec fn Sheet.has_above(self, form: Form, comment: Str) -> Bool {
  form.line is some(line) and any at, text in @comments {
    text == comment and at < line and every between in at..line { @comments.has(between) }
  }
}

pub fn Sheet.comments_above(self, form: Form) -> Set<Text> {
  claim every comment: Text { result.has(comment) == @has_above(form, comment) }

  var run = Set<Text>(), top = form.line else panic("a sheet's forms are on its lines")
  while @comments.get(top - 1) is some(comment) {
    run.add(comment)
    top -= 1
  }

  run
}

// Just the comments among the lines are kept, each as it's written.
spec fn are_comments_of(comments: Map<Int, Text>, lines: [[u8]]) -> Bool {
  (every at, bytes in lines {
    if bytes.trim().starts_with("#") { comments.has(at + 1) }
  })
    and every line, comment in comments {
      1 <= line <= lines.size
        and comment.bytes == lines[line - 1].trim()
        and comment.starts_with("#")
    }
}

// A sheet is read like a locale's file, after a first line that names the locale.
pub fn parse(contents: [u8]) -> Sheet fails BadFile {
  claim if succeeds { is_as_written(result.messages) }
  claim if succeeds { are_comments_of(result.comments, lines_of(contents)) }

  // No line is passed over: each one is understood, and each entry is kept.
  claim if succeeds {
    message_syntax.Draft.add_line never failed
      and last message_syntax.read returned reading
      and reading.rule_lines.is_empty()
  }

  claim if succeeds {
    every at, bytes in lines_of(contents) {
      if at > 0 and is_entry(bytes) { has_line(result.messages, at + 1) }
    }
  }

  lines = text_file.lines(contents)
  reading = message_syntax.read(lines[1..])
  var mistakes = take reading.mistakes
  for rule in reading.rule_lines {
    mistakes.push(Mistake { line: rule.line, reason: "a worksheet may have no @plural line" })
  }

  locale = parse_heading(lines[0].bytes) catch e {
    fail BadFile(mistakes + [Mistake { line: lines[0].number, reason: e.reason }])
  }

  if not mistakes.is_empty() { fail BadFile(mistakes) }
  Sheet { locale, messages: take reading.messages, comments: comments_in(lines) }
}

fn comments_in(lines: [Line]) -> Map<Int, Text> {
  proved require every at, line in lines { line.number == at + 1 }
  claim are_comments_of(result, lines.map(line => line.bytes))

  var comments = Map<Int, Text>()
  for at, line in lines {
    invariant are_comments_of(comments, lines[..at].map(done => done.bytes))

    comment = line.bytes.trim()
    if comment.starts_with("#") {
      comments[line.number] = comment.utf8() else panic("every line has been read as UTF-8")
    }
  }

  comments
}

// A locale's name comes from a file's, so it may have spaces in it.
fn parse_heading(bytes: [u8]) -> Text {
  text = message_syntax.line_text(bytes)
  if text.words().first() != "@worksheet" or text == "@worksheet" {
    fail BadLine { reason: "expected @worksheet LOCALE" }
  }

  text.trim_prefix("@worksheet").trim()
}
