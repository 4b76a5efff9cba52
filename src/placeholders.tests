fn shown(text: Str) -> Text {
  match find(text) {
    :found(placeholders) => placeholders.map(placeholder => "{placeholder}").join(" ")
    :malformed(reason) => reason
  }
}

expect shown(each("", "Hello", `{{not:one}}`)) == ""
expect shown(`{n:int} files for { user : text }`) == `{n:int} {user:text}`
expect shown(`{{{n:int}}}`) == `{n:int}`
expect shown(`{n:int} {n:int} {n:text}`) == `{n:int} {n:text}`
expect shown(`{n:int} {N:int} {n:Int}`) == `{n:int} {N:int} {n:Int}`
expect shown(`{имя:text}`) == `{имя:text}`
expect shown(each(`{n:int`, `{a {n:int}`, `{`)) == `a { isn't closed; write {{ for a brace`
expect shown(each(`n:int}`, `{n:int}}`)) == `a } closes nothing; write }} for a brace`

test "a placeholder needs one name and one type" {
  text = each(`{}`, `{n}`, `{n:}`, `{:int}`, `{n:int:x}`, `{first name:text}`)
  expect shown(text) == text + ` should be {name:type}`
}

test "an invisible character in a placeholder is named" {
  expect shown("\{n\u{200b}:int}") == "a placeholder has an invisible character, U+200B"
  expect shown("\{n:int\u{200f}}") == "a placeholder has an invisible character, U+200F"
}

test "the last of many placeholders is found, and so is a slip after them" {
  text = List.filled_by(300, n => "\{p{n}:int}").join(" ")
  expect shown(text) == text
  expect shown(text + ` {last}`) == `{last} should be {name:type}`
}

table Name | text: Str {
  a        | "a"
  b        | "b"
  accented | "é"
}

type Piece = words(Text) | placeholder(Name, Name)

test "the placeholders that were written are found, whatever is between them" (
  pieces: List<Piece>,
) {
  var text = "", expected = List<Placeholder>()
  for piece in pieces {
    match piece {
      :words(words) => text.add(words.replace(`{`, `{{`).replace(`}`, `}}`))
      :placeholder(name, type_name) => {
        text.add(`{` + name.text + ":" + type_name.text + `}`)
        _ = expected.push_unique(Placeholder { name: name.text, type_name: type_name.text })
      }
    }
  }

  expect find(text) == :found(expected)
}
