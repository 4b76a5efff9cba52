// Answers the lines that are typed at the prompt.
import unicode
import ./catalogs { Catalog, File, is_read_from }
import ./check
import ./report
import ./safe_text
import ./search
import ./views

const list_size = 10

table Command | usage: Str    | summary: Str {
  check       | ":check"      | "list every problem"
  find        | ":find WORDS" | "search, even if WORDS is a key or a number"
  rules       | ":rules"      | "show the plural forms that each locale needs"
  help        | ":help"       | "show this"
  quit        | ":quit"       | "leave, as Ctrl-D does"
}

// `listed` has keys and not positions, so that a pick is still right after the files have changed.
pub type Session {
  pub readonly files: List<File>,
  pub readonly catalog: Catalog,
  index: search.Index,
  listed: List<Text> = [],
}
  // Neither the catalog nor the index can fall behind the files.
  claim is_read_from(@catalog, @files, @catalog.locales[0].name)
  claim every key: Text {
    @index.keys.has(key) == any locale in @catalog.locales { locale.messages.has(key) }
  }

pub fn Session.new(take files: List<File>, source: Str) -> Session {
  claim if succeeds {
    result.files == files and result.catalog.locales[0].name == source
  }

  catalog = catalogs.parse(files, source)
  Session { files, index: search.Index(catalog), catalog }
}

// Takes in the files as they are now. If they can't be understood, it fails and changes nothing.
pub fn Session.refresh(edit self, take files: List<File>) {
  claim if succeeds { @files == files } else { identical(self, old self) }
  claim @listed == old @listed and @catalog.locales[0].name == old @catalog.locales[0].name

  if files == @files { return }

  fresh = Session(files, @catalog.source().name)
  self = Session { ..fresh, listed: @listed }
}

pub fn Session.greeting(self) -> Text {
  safe_text.line("{report.contents(@catalog)}. Type a few words to search, or :help.")
}

// Returns the commands or keys that a word could become.
pub fn Session.complete(self, word: Str) -> List<Text> {
  if not word.starts_with(":") { return @index.complete(word) }

  Command.all.map(command => ":{command.name}").filter(name => name.starts_with(word))
}

pub fn is_quit(typed: Str) -> Bool {
  unicode.words(typed).first() is some(first) and command_in(first) == :quit
}

fn command_in(word: Str) -> Command? { Command.from_name(try word.strip_prefix(":")) }

// A number in the list means the key beside it, and any other word means itself.
spec fn Session.key_meant_by(self, word: Str) -> Text {
  if word.parse_digits(10) is some(number) and 1 <= number <= @listed.size {
    @listed[number - 1]
  } else {
    word
  }
}

pub fn Session.answer(edit self, typed: Str) -> Text {
  claim identical(self, Session { ..old self, listed: @listed })
  claim @listed == old @listed or result.starts_with(views.matches(@catalog, @listed))
  claim if unicode.words(typed) == [":check"] {
    result == report.check_results(@catalog, check.findings(@catalog))
  }

  claim if unicode.words(typed) is [word]
      and word[0] != ':'
      and @index.keys.has((old self).key_meant_by(word)) {
    result == views.message(@catalog, (old self).key_meant_by(word))
  }

  words = unicode.words(typed)
  [first, ..] = words else return ""
  if not first.starts_with(":") { return @answer_query(words.join(" ")) }

  command = command_in(first) else return safe_text.line("There's no command {first}. Try :help.")
  match command {
    :check => report.check_results(@catalog, check.findings(@catalog))
    :find => @list(words[1..].join(" "))
    :rules => views.rules(@catalog)
    :help => help()
    :quit => ""
  }
}

fn Session.answer_query(edit self, query: Str) -> Text {
  if query.parse_digits(10) is some(number) and 1 <= number <= @listed.size {
    key = @listed[Int(number) - 1]
    if not @index.has_key(key) { return safe_text.line("{key} is no longer in the catalog.") }
    return views.message(@catalog, key)
  }

  if @index.has_key(query) { views.message(@catalog, query) } else { @list(query) }
}

fn Session.list(edit self, fragments: Str) -> Text {
  // The numbers that can be picked are the ones that were last shown.
  claim (@listed == old @listed and result == safe_text.line("No message matches."))
    or result.starts_with(views.matches(@catalog, @listed))

  found = @index.find(fragments)
  if found.is_empty() { return safe_text.line("No message matches.") }

  @listed = copy found.first_items(list_size)
  hint = if found.size > list_size {
    "The best {list_size} of {found.size.with_commas()}. Type a number to see one, or search for more words."
  } else {
    "Type a number to see that message."
  }

  views.matches(@catalog, @listed) + safe_text.line(hint)
}

fn help() -> Text {
  "Type fragments of a key or its source text, and then the number of a match.\n"
    + "A whole key shows its message at once, and Tab completes one.\n"
    + Command.all.map(command => "  {command.usage.pad_end(13)}{command.summary}\n").join("")
}
