// Splits a locale's file or a sheet into numbered lines. Reading and rewriting a file both start
// here, so that they mean the same line by the same number.

const byte_order_mark = "\u{feff}"

// Lines are numbered from 1. `bytes` has all of the line but its LF.
pub data Line { number: Int, bytes: [u8] }

pub spec fn lines_of(contents: [u8]) -> [[u8]] {
  (contents.strip_prefix("\u{feff}") else contents).parts('\n')
}

// Returns what comes before the first line, which is a byte-order mark or nothing.
pub fn mark(contents: [u8]) -> [u8] {
  from contents

  contents[..if contents.starts_with(byte_order_mark) { byte_order_mark.size } else { 0 }]
}

// The last line is whatever follows the last LF, so there's always one, though it's usually empty.
pub fn lines(contents: [u8]) -> List<Line> {
  from contents
  claim result.size == lines_of(contents).size
  claim every at, line in result {
    line.number == at + 1 and line.bytes == lines_of(contents)[at]
  }

  var numbered = List<Line>()
  for bytes in contents[mark(contents).size..].split('\n') {
    numbered.push(Line { number: numbered.size + 1, bytes })
  }

  numbered
}

// Names a file, or a line of it, in the way that editors understand.
pub fn place(file_name: Str, line: Int?) -> Text {
  if line is some(number) { "{file_name}:{number}" } else { file_name }
}
