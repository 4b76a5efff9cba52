// One locale's messages, and the reader of its file:
//
//     # A comment
//     @plural one: n = 1
//     app.title = Photo Album
//     inbox.unread[one] = {count:int} unread message
//     inbox.unread[other] = {count:int} unread messages
import ./failures { BadFile, Mistake }
import ./known_rules
import ./placeholders
import ./plural { Category, Rule }
import ./rule_syntax
import ./text_file { Line, lines_of }
import ./visibility { hidden_in, hides_nothing }

// One line of a message. It has no category unless it's a plural form.
pub data Form { category: Category?, text: Text, placeholders: placeholders.Reading, line: Int }

// A message's forms are kept as they were written, even if one is repeated, for the check to judge.
pub data Locale { name: Text, rule: Rule, messages: Map<Text, List<Form>> }

data BadLine { reason: Text }

pub fn Locale.forms(self, key: Str) -> [Form] {
  from self
  claim if @messages.get(key) is some(written) { result == written } else { result.is_empty() }

  if @messages.get(key) is some(forms) { forms } else { [] }
}

// What comes before the = in a line.
pub fn label_of(key: Str, category: Category?) -> Text {
  if category is some(plural) { "{key}[{plural.name}]" } else { key }
}

// Each key has a form, and the placeholders that are kept beside a text are the ones found in it.
pub spec fn is_as_written(messages: Map<Text, List<Form>>) -> Bool {
  every _, forms in messages {
    forms.size > 0 and every form in forms { form.placeholders == placeholders.find(form.text) }
  }
}

// The line isn't blank, a comment or a rule.
spec fn is_entry(line: [u8]) -> Bool {
  line.trim().first() is some(first) and first is not '#' | '@'
}

spec fn has_line(messages: Map<Text, List<Form>>, line: Int) -> Bool {
  any _, forms in messages {
    any form in forms { form.line == line }
  }
}

// Fails with all of the file's mistakes, so that they can be fixed together.
pub fn parse(name: Str, contents: [u8]) -> Locale fails BadFile {
  claim if succeeds { result.name == name and is_as_written(result.messages) }
  claim if succeeds {
    every key, _ in result.messages { hides_nothing(key) }
  }

  // No line is passed over: each one is understood, and each entry is kept.
  claim if succeeds { Draft.add_line never failed }
  claim if succeeds {
    every at, bytes in lines_of(contents) {
      if is_entry(bytes) { has_line(result.messages, at + 1) }
    }
  }

  // Editors also start a line after a CR, so an entry could hide behind one.
  claim if succeeds {
    every bytes in lines_of(contents) { not bytes.trim().has('\r') }
  }

  // A catalog is only refused for its mistakes, so without one this locale would just be left out.
  claim if fails BadFile { mistakes } { not mistakes.is_empty() }

  var draft = Draft {}, mistakes = List<Mistake>()
  spec lines = lines_of(contents)
  for done, Line { number: line, bytes } in text_file.lines(contents) {
    invariant not mistakes.is_empty() or every at in 0..done {
      if is_entry(lines[at]) { has_line(draft.messages, at + 1) }
    }

    invariant not mistakes.is_empty() or every at in 0..done { not lines[at].trim().has('\r') }

    draft.add_line(bytes, line) catch e { mistakes.push(Mistake { line, reason: e.reason }) }
  }

  rule = if draft.has_rule_line { take draft.rule } else { built_in_rule(name) }
  if rule is none and not draft.has_rule_line {
    reason = "no plural rule is built in for {name}; add a line such as \"@plural one: n = 1\""
    mistakes.push(Mistake { line: none, reason })
  }

  if mistakes.is_empty() and take rule is some(sound) {
    return Locale { name, rule: sound, messages: take draft.messages }
  }

  fail BadFile { mistakes }
}

// A worksheet that has come back from the translator of this locale. Each comment is kept under
// its line's number, without the spaces around it.
pub data Sheet { locale: Text, messages: Map<Text, List<Form>>, comments: Map<Int, Text> }

// The comment is in the unbroken run of them just above the line.
pub spec fn Sheet.has_above(self, line: Int, comment: Str) -> Bool {
  any at, text in @comments {
    text == comment and at < line and every between in at..line { @comments.has(between) }
  }
}

pub fn Sheet.comments_above(self, line: Int) -> Set<Text> {
  claim every comment: Text { result.has(comment) == @has_above(line, comment) }

  var run = Set<Text>(), top = line
  while @comments.get(top - 1) is some(comment) {
    run.add(comment)
    top -= 1
  }

  run
}

// Just the comments among the lines are kept, each as it's written.
spec fn are_comments_of(comments: Map<Int, Text>, lines: [[u8]]) -> Bool {
  (every at, bytes in lines {
    if bytes.trim().starts_with("#") { comments.has(at + 1) }
  })
    and every line, comment in comments {
      1 <= line <= lines.size
        and comment.bytes == lines[line - 1].trim()
        and comment.starts_with("#")
    }
}

// A sheet is read like a locale's file, after a first line that names the locale.
pub fn parse_sheet(contents: [u8]) -> Sheet fails BadFile {
  claim if succeeds { is_as_written(result.messages) }
  claim if succeeds { are_comments_of(result.comments, lines_of(contents)) }

  // No line is passed over: each one is understood, and each entry is kept.
  claim if succeeds { Draft.add_line never failed }
  claim if succeeds {
    every at, bytes in lines_of(contents) {
      if at > 0 and is_entry(bytes) { has_line(result.messages, at + 1) }
    }
  }

  var locale = "", draft = Draft { is_sheet: true }, mistakes = List<Mistake>()
  var comments = Map<Int, Text>()
  spec lines = lines_of(contents)
  for done, Line { number: line, bytes } in text_file.lines(contents) {
    invariant not mistakes.is_empty() or every at in 1..done {
      if is_entry(lines[at]) { has_line(draft.messages, at + 1) }
    }

    invariant not mistakes.is_empty() or are_comments_of(comments, lines[..done])

    {
      if line == 1 { locale = parse_heading(bytes) } else { draft.add_line(bytes, line) }
      if bytes.trim().starts_with("#") { comments[line] = line_text(bytes) }
    } catch e {
      mistakes.push(Mistake { line, reason: e.reason })
    }
  }

  if not mistakes.is_empty() { fail BadFile { mistakes } }
  Sheet { locale, messages: take draft.messages, comments }
}

// A locale's name comes from a file's, so it may have spaces in it.
fn parse_heading(bytes: [u8]) -> Text {
  text = line_text(bytes)
  if text.words().first() != "@worksheet" or text == "@worksheet" {
    fail BadLine { reason: "expected @worksheet LOCALE" }
  }

  text.trim_prefix("@worksheet").trim()
}

fn built_in_rule(locale: Str) -> Rule? {
  rule_syntax.parse(try known_rules.for_locale(locale)) catch e {
    panic("a built-in rule is wrong: {e.reason}")
  }
}

// What has been read so far. After a bad @plural line, `has_rule_line` is set but `rule` isn't.
type Draft {
  is_sheet: Bool = false,
  has_rule_line: Bool = false,
  rule: Rule? = none,
  messages: Map<Text, List<Form>> = Map(),
}
  claim is_as_written(@messages)
  claim every key, _ in @messages { hides_nothing(key) }

fn Draft.add_line(edit self, bytes: [u8], line: Int) {
  claim if succeeds { not bytes.trim().has('\r') }
  claim if succeeds and is_entry(bytes) { has_line(@messages, line) }
  claim every earlier: Int {
    if has_line(old @messages, earlier) { has_line(@messages, earlier) }
  }

  text = line_text(bytes)
  if text.is_empty() or text.starts_with("#") { return }
  if text.starts_with("@") { @add_rule(text) } else { @add_form(text, line) }
}

fn line_text(bytes: [u8]) -> Str {
  if bytes.trim().has('\r') {
    fail BadLine { reason: "this line has a CR inside it; end each line with LF or CR LF" }
  }

  bytes.trim().utf8() else fail BadLine { reason: "this line isn't UTF-8" }
}

fn Draft.add_rule(edit self, text: Str) {
  if text.words().first() != "@plural" { fail BadLine { reason: "only @plural may start with @" } }
  if @is_sheet {
    fail BadLine { reason: "a worksheet may have no @plural line" }
  }

  if @has_rule_line {
    fail BadLine { reason: "the file already has a @plural line" }
  }

  @has_rule_line = true
  @rule = rule_syntax.parse(text.trim_prefix("@plural")) catch e {
    fail BadLine { reason: "bad plural rule: {e.reason}" }
  }
}

fn Draft.add_form(edit self, entry: Str, line: Int) {
  (label, some(rest)) = entry.cut('=') else fail BadLine { reason: "expected KEY = TEXT" }
  (key, suffix) = label.trim().cut('[')
  if not is_key(key) {
    fail BadLine { reason: "expected a key, with no spaces or brackets" }
  }

  if hidden_in(key) is some(code) {
    fail BadLine { reason: "the key has an invisible character, {code}" }
  }

  category: Category? = if suffix is some(bracketed) { parse_category(bracketed) } else { none }
  text = rest.trim()
  form = Form { category, text, placeholders: placeholders.find(text), line }
  @messages.get_or_insert(key, []).push(form)
}

fn is_key(key: Str) -> Bool {
  not key.is_empty() and not key.chars.any(c => c == ']' or c.is_space())
}

// Reads what follows the opening bracket.
fn parse_category(text: Str) -> Category {
  if text.strip_suffix("]") is some(name) and Category.from_name(name) is some(category) {
    return category
  }

  fail BadLine { reason: "expected [zero], [one], [two], [few], [many] or [other] after the key" }
}
