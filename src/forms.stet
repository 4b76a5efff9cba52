// A message is made of forms: one plain text, or a text for each plural category.
import ./placeholders
import ./plural { Category }

// One line of a message. It has no category unless it's a plural form, and no line number if it's
// in no file yet, like a worksheet's lines to fill.
pub data Form { category: Category?, text: Text, placeholders: placeholders.Reading, line: Int? }

pub fn Form.new(category: Category?, take text: Text, line: Int?) -> Form {
  Form { category, placeholders: placeholders.find(text), text, line }
}

// The form as a locale's file or a sheet has it, without a line ending.
pub fn Form.entry(self, key: Str) -> Text { "{label_of(key, @category)} = {@text}" }

// What comes before the = in a line.
pub fn label_of(key: Str, category: Category?) -> Text {
  if category is some(plural) { "{key}[{plural.name}]" } else { key }
}
