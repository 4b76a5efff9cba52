// Reads the lines that both a locale's file and a sheet are made of:
//
//     # A comment
//     @plural one: n = 1
//     app.title = Photo Album
//     inbox.unread[one] = {count:int} unread message
//     inbox.unread[other] = {count:int} unread messages
import ./failures { Mistake }
import ./forms { Form }
import ./placeholders
import ./plural { Category }
import ./text_file { Line }
import ./visibility { hidden_in, hides_nothing }

// It's for the caller to say how many @plural lines are allowed, and to read their rules.
pub data Reading {
  messages: Map<Text, List<Form>>,
  rule_lines: List<RuleLine>,
  mistakes: List<Mistake>,
}

// `text` is what follows @plural.
pub data RuleLine { line: Int, text: Text }

pub data BadLine { reason: Text }

// Each key has a form, and the placeholders that are kept beside a text are the ones found in it.
pub spec fn is_as_written(messages: Map<Text, List<Form>>) -> Bool {
  every _, forms in messages {
    forms.size > 0 and every form in forms { form.placeholders == placeholders.find(form.text) }
  }
}

// The line isn't blank, a comment or a rule.
pub spec fn is_entry(line: [u8]) -> Bool {
  line.trim().first() is some(first) and first is not '#' | '@'
}

pub spec fn has_line(messages: Map<Text, List<Form>>, line: Int) -> Bool {
  any _, forms in messages {
    any form in forms { form.line == line }
  }
}

// Goes on after a mistake, so that all of them can be fixed together.
pub fn read(lines: [Line]) -> Reading {
  claim is_as_written(result.messages)
  claim every key, _ in result.messages { hides_nothing(key) }
  claim if result.mistakes.is_empty() { Draft.add_line never failed }
  claim if result.mistakes.is_empty() {
    every line in lines {
      not line.bytes.trim().has('\r')
        and if is_entry(line.bytes) { has_line(result.messages, line.number) }
    }
  }

  var draft = Draft {}, mistakes = List<Mistake>()
  for line in lines {
    draft.add_line(line.bytes, line.number) catch e {
      mistakes.push(Mistake { line: line.number, reason: e.reason })
    }
  }

  Reading { messages: take draft.messages, rule_lines: take draft.rule_lines, mistakes }
}

// Returns a line without the spaces around it.
pub fn line_text(bytes: [u8]) -> Str {
  trimmed = bytes.trim()
  if trimmed.has('\r') {
    fail BadLine { reason: "this line has a CR inside it; end each line with LF or CR LF" }
  }

  trimmed.utf8() else fail BadLine { reason: "this line isn't UTF-8" }
}

// What has been read so far.
type Draft { messages: Map<Text, List<Form>> = Map(), rule_lines: List<RuleLine> = [] }
  claim is_as_written(@messages)
  claim every key, _ in @messages { hides_nothing(key) }

fn Draft.add_line(edit self, bytes: [u8], line: Int) {
  claim if succeeds { not bytes.trim().has('\r') }
  claim if succeeds and is_entry(bytes) { has_line(@messages, line) }
  claim every earlier: Int {
    if has_line(old @messages, earlier) { has_line(@messages, earlier) }
  }

  text = line_text(bytes)
  if text.is_empty() or text.starts_with("#") { return }
  if text.starts_with("@") { @add_rule_line(text, line) } else { @add_form(text, line) }
}

fn Draft.add_rule_line(edit self, text: Str, line: Int) {
  if text.words().first() != "@plural" { fail BadLine { reason: "only @plural may start with @" } }
  @rule_lines.push(RuleLine { line, text: text.trim_prefix("@plural") })
}

fn Draft.add_form(edit self, entry: Str, line: Int) {
  (label, some(rest)) = entry.cut('=') else fail BadLine { reason: "expected KEY = TEXT" }
  (key, suffix) = label.trim().cut('[')
  if not is_key(key) {
    fail BadLine { reason: "expected a key, with no spaces or brackets" }
  }

  if hidden_in(key) is some(code) {
    fail BadLine { reason: "the key has an invisible character, {code}" }
  }

  category: Category? = if suffix is some(bracketed) { parse_category(bracketed) } else { none }
  @messages.get_or_insert(key, []).push(Form(category, rest.trim(), line))
}

fn is_key(key: Str) -> Bool {
  not key.is_empty() and not key.chars.any(c => c == ']' or c.is_space())
}

// Reads what follows the opening bracket.
fn parse_category(text: Str) -> Category {
  if text.strip_suffix("]") is some(name) and Category.from_name(name) is some(category) {
    return category
  }

  fail BadLine { reason: "expected [zero], [one], [two], [few], [many] or [other] after the key" }
}
