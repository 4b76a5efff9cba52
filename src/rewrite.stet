// Puts the messages that were taken into a locale's file, and leaves the rest of it as it is.
import ./locales { Locale }
import ./text_file { Line }
import ./verdicts { Judged }

// `locale` is what `contents` was read as, so it knows the lines that each message has there.
pub fn with_taken(contents: [u8], locale: Locale, messages: [Judged]) -> List<u8> {
  old_lines = text_file.lines(contents)
  ending = line_ending(old_lines)

  var replacements = Map<Int, Text>(), added = ""
  for message in messages {
    if message.verdict is not :taken { continue }

    lines = message.forms.map(form => form.entry(message.key) + ending)
    replaced = locale.forms(message.key)
    if replaced.is_empty() { added.add(lines.join("")) }
    for at, form in replaced {
      number = form.line else panic("a locale's forms are on its file's lines")
      replacements[number] = if at == 0 { lines.join("") } else { "" }
    }
  }

  var output = copy text_file.mark(contents)
  for line in old_lines {
    if replacements.get(line.number) is some(replacement) {
      output.extend(replacement)
    } else if line.number < old_lines.size {
      output.extend(line.bytes)
      output.push('\n')
    } else if not line.bytes.is_empty() {
      output.extend(line.bytes)
      output.extend(ending)
    }
  }

  output.extend(added)
  output
}

fn line_ending(lines: [Line]) -> Text {
  if lines is [first, _, ..] and first.bytes.ends_with("\r") { "\r\n" } else { "\n" }
}
