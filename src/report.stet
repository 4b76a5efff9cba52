// Puts problems, refusals and summaries into words. `check`, `browse` and a worksheet's comments
// all use the same line for a problem.
import ./catalogs { Catalog }
import ./check { Finding, Problem, are_findings }
import ./form_check
import ./placeholder_check
import ./safe_text { marked }
import ./text_file { place }
import ./validity { is_valid }
import ./verdicts { Judged, Refusal }

// How a truthful summary ends.
pub spec fn tally(catalog: Catalog) -> [u8] {
  valid = catalog.keys().count(key => is_valid(catalog, key))
  invalid = catalog.keys().count(key => not is_valid(catalog, key))
  ": ".bytes
    + decimal_with_commas(valid)
    + " valid, ".bytes
    + decimal_with_commas(invalid)
    + " with problems.\n".bytes
}

// Returns a line for each problem, and then a summary.
pub fn check_results(catalog: Catalog, findings: [Finding]) -> Text {
  proved require are_findings(findings, catalog)
  claim result.bytes
    == findings.flat_map(finding => problem_lines(finding.key, finding.problems).bytes)
      + "Checked ".bytes
      + marked(contents(catalog)).bytes
      + tally(catalog)

  var output = ""
  for finding in findings { output.add(problem_lines(finding.key, finding.problems)) }

  valid = (catalog.keys().size - findings.size).with_commas()
  invalid = findings.size.with_commas()
  output + "Checked {marked(contents(catalog))}: {valid} valid, {invalid} with problems.\n"
}

// Names the locales, so that one whose file wasn't found is noticed.
pub fn contents(catalog: Catalog) -> Text {
  names = catalog.locales.map(locale => locale.name).join(", ")
  "{catalog.keys().size.with_noun("message", "messages")} in {names}"
}

// The last line has a colon, which sets a problem apart from a verdict whatever a catalog holds.
pub spec fn ends_in_problem(text: [u8]) -> Bool {
  any colon in 0..text.size {
    text[colon] == ':' and every at in colon..text.size - 1 { text[at] != '\n' }
  }
}

pub fn problem_lines(key: Str, problems: [Problem]) -> Text {
  claim result.bytes == problems.flat_map(problem => problem_line(key, problem).bytes)
  claim problems.is_empty() or ends_in_problem(result.bytes)
  claim problems.is_empty() or result.ends_with("\n")

  var lines = ""
  for problem in problems { lines.add(problem_line(key, problem)) }
  lines
}

// How the line for each of a locale's problems starts, with or without a line number.
pub fn problem_start(locale: Str) -> Text { "{catalogs.file_name(locale)}:" }

pub fn problem_line(key: Str, problem: Problem) -> Text {
  spec file_name = catalogs.file_name(problem.locale)
  claim ends_in_problem(result.bytes)

  // A merge looks for this start in a sheet's comments, so without it none would be out of date.
  claim if marked(file_name) == file_name { result.starts_with(problem_start(problem.locale)) }

  (number, words) = describe(problem.fault)
  "{place(marked(catalogs.file_name(problem.locale)), number)}: {marked(key)}: {marked(words)}\n"
}

// Returns the lines of each refusal, and then a summary.
pub fn merge_results(sheet_name: Str, locale: Str, messages: [Judged]) -> Text {
  var output = ""
  for message in messages {
    :refused(refusal) = message.verdict else continue
    for (number, words) in describe_refusal(refusal) {
      at = place(sheet_name, number else message.forms[0].line)
      output.add(safe_text.line("{at}: {message.key}: {words}"))
    }
  }

  taken = messages.count(message => message.verdict is :taken).with_commas()
  refused = messages.count(message => message.verdict is :refused(_)).with_commas()
  skipped = messages.count(message => message.verdict is :skipped).with_commas()
  output + safe_text.line("{locale}: {taken} taken, {refused} refused, {skipped} skipped.")
}

// A reason with no line of its own is about the whole message.
fn describe_refusal(refusal: Refusal) -> List<(Int?, Text)> {
  match refusal {
    :already_done => [(none, "already done, with other texts")]
    :waiting => [(none, "waiting for the source")]
    :not_in_source => [(none, "the source has no such message")]
    :out_of_date => [(none, "changed since this sheet was printed")]
    :faulty(faults) => faults.map(fault => describe(fault))
  }
}

// Returns the line that's at fault, if there is one, and what's wrong.
fn describe(fault: check.Fault) -> (Int?, Text) {
  match fault {
    :untranslated => (none, "not translated")
    :not_in_source(at) => (at, "the source has no such message")
    :malformed(reason, at) => (at, reason)
    :form(inner) => describe_form(inner)
    :placeholder(inner, at) => (at, describe_placeholder(inner))
  }
}

fn describe_form(fault: form_check.Fault) -> (Int?, Text) {
  match fault {
    :missing(category, example, at) =>
      (at, "missing form [{category.name}], needed for a count of {example}")
    :never_used(category, at) => (at, "extra form [{category.name}], which no count uses")
    :not_plural(category, at) => (at, "extra form [{category.name}], as the source isn't plural")
    :not_plain(at) => (at, "extra plain text, as the source is plural")
    :repeated(at) => (at, "already written on an earlier line")
    :blank(at) => (at, "the text is empty")
  }
}

fn describe_placeholder(fault: placeholder_check.Fault) -> Text {
  match fault {
    :missing(wanted) => "missing placeholder {wanted}"
    :extra(found) => "extra placeholder {found}"
    :wrong_type(found, declared) => "wrong type in {found}, as the source has {declared}"
  }
}
