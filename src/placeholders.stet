// Finds the placeholders in a message's text. One is written {name:type}, and {{ and }} are braces.
import scan
import ./visibility { hidden_in, hides_nothing }

pub data Placeholder { name: Text, type_name: Text }

pub Placeholder is Shown {
  fn text(self) -> Text { "\{{@name}:{@type_name}}" }
}

pub type Reading = found(List<Placeholder>) | malformed(reason: Text)

const braces = ascii_set(`{}`)

// Lists each placeholder once, in the order that they first appear.
pub fn find(text: Str) -> Reading {
  claim if result is :found(all) {
    every placeholder in all {
      hides_nothing(placeholder.name) and hides_nothing(placeholder.type_name)
    }
  }

  var input = scan.new(text), found = Set<Placeholder>()
  loop {
    invariant every placeholder in found {
      hides_nothing(placeholder.name) and hides_nothing(placeholder.type_name)
    }

    _ = input.eat_until_one_of(braces)
    if input.is_at_end() { return :found(found.keys()) }
    if input.eat(`{{`) or input.eat(`}}`) { continue }
    if not input.eat(`{`) {
      return :malformed(`a } closes nothing; write }} for a brace`)
    }

    inside = input.eat_until_one_of(braces)
    if not input.eat(`}`) { return :malformed(`a { isn't closed; write {{ for a brace`) }

    placeholder = parse(inside) else return :malformed("\{{inside}} should be \{name:type}")
    if (hidden_in(placeholder.name) else hidden_in(placeholder.type_name)) is some(code) {
      return :malformed("a placeholder has an invisible character, {code}")
    }

    found.add(placeholder)
  }
}

fn parse(inside: Str) -> Placeholder? {
  (name, some(type_name)) = inside.cut(':') else return none
  if not is_name(name.trim()) or not is_name(type_name.trim()) { return none }
  Placeholder { name: name.trim(), type_name: type_name.trim() }
}

// Any script is allowed, so that a name that was translated by mistake is reported as just that.
fn is_name(word: Str) -> Bool {
  not word.is_empty() and not word.chars.any(c => c == ':' or c.is_space())
}
