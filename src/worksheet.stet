// Writes the sheet that a translator fills in.
import ./check { Problem }
import ./forms { Form }
import ./locales
import ./report
import ./safe_text
import ./to_fill
import ./translations { Translation }
import ./views

pub fn write(translation: Translation) -> Text {
  claim result.ends_with(blocks(translation, keys_to_do(translation)))

  to_do = keys_to_do(translation)
  done = translation.source.messages.count((key, _) => translation.status(key) == :done)
  waiting = translation.source.messages.size - to_do.size - done
  safe_text.line("@worksheet {translation.locale.name}")
    + "# {to_do.size.with_commas()} to do, {done.with_commas()} done, "
    + "{waiting.with_commas()} waiting for the source\n"
    + "# Forms: {views.needed_forms(translation.locale.rule)}\n"
    + blocks(translation, to_do)
}

fn keys_to_do(translation: Translation) -> List<Text> {
  claim result == translation.source.messages.keys().filter(key => translation.needs(key))

  translation.source.messages.keys().filter(key => translation.status(key) == :to_do)
}

fn blocks(translation: Translation, keys: [Text]) -> Text {
  claim result.bytes == keys.flat_map(key => block(translation, key).bytes)

  var output = ""
  for key in keys { output.add(block(translation, key)) }
  output
}

fn block(translation: Translation, key: Str) -> Text {
  claim result.bytes.ends_with(
    "\n".bytes
      + entries(key, to_fill.lines(translation, key), to_fill.are_right(translation, key)).bytes
  )

  locale = translation.locale
  var lines = "\n"
  for comment in text_comments(translation, key) { lines.add("{comment}\n") }
  for fault in translation.faults(key, locale.forms(key)) {
    invariant lines.ends_with("\n")

    lines.add("# " + report.problem_line(key, Problem { locale: locale.name, fault }))
  }

  // A merge would take these, and a sheet that's left as printed must change nothing.
  are_right = to_fill.are_right(translation, key)
  if are_right {
    lines.add("# These are right already. Remove each # to drop the extra forms.\n")
  }

  lines + entries(key, to_fill.lines(translation, key), is_commented_out: are_right)
}

fn entries(key: Str, lines: [Form], is_commented_out: Bool) -> Text {
  claim result.bytes == lines.flat_map(line => entry(key, line, is_commented_out).bytes)

  var output = ""
  for line in lines { output.add(entry(key, line, is_commented_out)) }
  output
}

// Unlike a comment's, this text goes back into the file, so it's printed just as it is.
fn entry(key: Str, line: Form, is_commented_out: Bool) -> Text {
  claim result.bytes
    == (if is_commented_out { "#" } else { "" }).bytes
      + forms.label_of(key, line.category).bytes
      + (if line.text.is_empty() { " =".bytes } else { " = ".bytes + line.text.bytes })
      + "\n".bytes

  written = (if is_commented_out { "#" } else { "" }) + line.entry(key)
  if line.text.is_empty() { written.trim_suffix(" ") + "\n" } else { written + "\n" }
}

// The comments that show a message's texts. A merge looks for them, to tell what has changed since.
pub fn text_comments(translation: Translation, key: Str) -> List<Text> {
  texts(translation.source, key) + texts(translation.locale, key)
}

// A text is shown as `browse` shows it, and is safe already. `marked` is for the locale's name.
fn texts(locale: locales.Locale, key: Str) -> List<Text> {
  locale.forms(key)
    .map(form => safe_text.marked("# {locale.name} {views.labeled(form)}".trim_end()))
}

// How the comment for each of the locale's problems starts. Every block has at least one.
pub fn problem_start(translation: Translation) -> Text {
  "# " + report.problem_start(translation.locale.name)
}
