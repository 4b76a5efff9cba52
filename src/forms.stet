// A message is made of forms: one plain text, or a text for each plural category.
import ./placeholders
import ./plural { Category }

// One line of a message. It has no category unless it's a plural form.
pub data Form { category: Category?, text: Text, placeholders: placeholders.Reading, line: Int }

// What comes before the = in a line.
pub fn label_of(key: Str, category: Category?) -> Text {
  if category is some(plural) { "{key}[{plural.name}]" } else { key }
}
