// One locale's messages and plural rule, and the reader of its file.
import ./failures { BadFile, Mistake }
import ./forms { Form }
import ./known_rules
import ./message_syntax { RuleLine, has_line, is_as_written, is_entry }
import ./plural { Rule }
import ./rule_syntax
import ./text_file { lines_of }
import ./visibility { hides_nothing }

// A message's forms are kept as they were written, even if one is repeated, for the check to judge.
pub data Locale { name: Text, rule: Rule, messages: Map<Text, List<Form>> }

pub fn Locale.forms(self, key: Str) -> [Form] {
  from self
  claim if @messages.get(key) is some(written) { result == written } else { result.is_empty() }

  if @messages.get(key) is some(forms) { forms } else { [] }
}

// Fails with all of the file's mistakes, so that they can be fixed together.
pub fn parse(name: Str, contents: [u8]) -> Locale fails BadFile {
  claim if succeeds { result.name == name and is_as_written(result.messages) }
  claim if succeeds {
    every key, _ in result.messages { hides_nothing(key) }
  }

  // No line is passed over: each one is understood, and each entry is kept.
  claim if succeeds {
    message_syntax.Draft.add_line never failed
      and rule_syntax.parse never failed
      and last message_syntax.read returned reading
      and reading.rule_lines.size <= 1
  }

  claim if succeeds {
    every at, bytes in lines_of(contents) {
      if is_entry(bytes) { has_line(result.messages, at + 1) }
    }
  }

  // Editors also start a line after a CR, so an entry could hide behind one.
  claim if succeeds {
    every bytes in lines_of(contents) { not bytes.trim().has('\r') }
  }

  // A catalog is only refused for its mistakes, so without one this locale would just be left out.
  claim if fails BadFile { mistakes } { not mistakes.is_empty() }

  reading = message_syntax.read(text_file.lines(contents))
  var mistakes = take reading.mistakes
  for at, extra in reading.rule_lines {
    invariant if at > 1 { not mistakes.is_empty() }

    if at > 0 {
      mistakes.push(Mistake { line: extra.line, reason: "the file already has a @plural line" })
    }
  }

  rule = find_rule(name, reading.rule_lines) catch mistake { fail BadFile(mistakes + [mistake]) }
  if not mistakes.is_empty() { fail BadFile(mistakes) }
  Locale { name, rule, messages: take reading.messages }
}

// The file's own rule replaces the one that's built in.
fn find_rule(name: Str, rule_lines: [RuleLine]) -> Rule fails Mistake {
  if rule_lines.first() is some(own) {
    return rule_syntax.parse(own.text) catch e {
      fail Mistake { line: own.line, reason: "bad plural rule: {e.reason}" }
    }
  }

  built_in = known_rules.for_locale(name) else {
    reason = "no plural rule is built in for {name}; add a line such as \"@plural one: n = 1\""
    fail Mistake { line: none, reason }
  }

  rule_syntax.parse(built_in) catch e { panic("a built-in rule is wrong: {e.reason}") }
}
