// Puts the messages that were taken into a locale's file, and leaves the rest of it as it is.
import ./locales { Locale, label_of }
import ./verdicts { Judged }

// `locale` is what `contents` was read as, so it knows the lines that each message has there.
pub fn with_taken(contents: [u8], locale: Locale, messages: [Judged]) -> List<u8> {
  body = contents.strip_prefix("\u{feff}") else contents
  ending = line_ending(body)

  var replacements = Map<Int, Text>(), added = ""
  for message in messages {
    if message.verdict is not :taken { continue }

    lines =
      message.forms.map(form => "{label_of(message.key, form.category)} = {form.text}{ending}")
    replaced = locale.forms(message.key)
    if replaced.is_empty() { added.add(lines.join("")) }
    for at, form in replaced {
      replacements[form.line] = if at == 0 { lines.join("") } else { "" }
    }
  }

  var output = copy contents[..contents.size - body.size], number = 0
  for line in body.split_inclusive('\n') {
    number += 1
    if replacements.get(number) is some(replacement) {
      output.extend(replacement)
    } else {
      output.extend(line)
      if not line.ends_with("\n") { output.extend(ending) }
    }
  }

  output.extend(added)
  output
}

fn line_ending(body: [u8]) -> Text {
  if body.cut('\n') is (first, some(_)) and first.ends_with("\r") { "\r\n" } else { "\n" }
}
