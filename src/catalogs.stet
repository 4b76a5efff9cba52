// A catalog is the same messages in several locales, with a file for each.
import ./failures { BadInput }
import ./locales { Locale }

const extension = ".messages"

pub data File { name: Text, contents: Contents }

// A file that wasn't read says why, so that it's listed with the catalog's other mistakes.
pub type Contents = bytes(List<u8>) | misnamed(proper_name: Text) | outside_link

// The source comes first.
pub data Catalog { locales: List<Locale> } where locales.size > 0

// Hidden files are left out, since editors keep their locks and drafts in them.
pub fn is_locale_file(name: Str) -> Bool {
  // A locale that this passed over would go unchecked, with every other claim still true.
  claim if name.ends_with(".messages") and name[0] != '.' { result }

  name.ends_with(extension) and not name.starts_with(".")
}

// The name looks meant for a locale, and that locale's own file isn't among the folder's names.
pub spec fn is_misnamed(name: Str, names: [Text]) -> Bool {
  lower = name.bytes.lower_ascii()
  name.bytes.first() is some('a'..='z' | 'A'..='Z')
    and not name.ends_with(".messages")
    and any at in 0..name.size {
      appears_at(lower, ".messages", at)
        and (every earlier in 0..at { not appears_at(lower, ".messages", earlier) })
        and every other in names { other.bytes != name.bytes[..at] + ".messages".bytes }
    }
}

// Returns the name that a misnamed file should have. One that's beside its locale's own file is a
// backup, and isn't misnamed.
pub fn proper_name(name: Str, names: [Text]) -> Text? {
  claim (result is not none) == is_misnamed(name, names)

  if is_locale_file(name) or not (try name.bytes.first()).is_letter() { return none }

  end = try name.bytes.lower_ascii().find_bytes(extension)
  proper = file_name(name[..end])
  if names.has(proper) { none } else { proper }
}

pub fn file_name(locale: Str) -> Text { "{locale}{extension}" }

// For claims: the locale that a file holds, or none if it isn't understood.
fn locale_in(file: File) -> Locale? {
  :bytes(contents) = file.contents else return none
  locales.parse(file.name.trim_suffix(extension), contents) catch _ { none }
}

// The catalog has a locale for each file and no other, and the one that was named is the source.
pub spec fn is_read_from(catalog: Catalog, files: [File], source: Str) -> Bool {
  catalog.locales[0].name == source
    and catalog.locales.size == files.size
    and (every file in files {
      locale_in(file) is some(locale) and catalog.locales.has(locale)
    })
    and (every locale in catalog.locales {
      any file in files { locale_in(file) == locale }
    })
}

// Fails unless every file is understood, since a locale that was left out couldn't be checked.
pub fn parse(files: [File], source: Str) -> Catalog fails BadInput {
  claim if succeeds { is_read_from(result, files, source) }
  claim succeeds
    == ((any file in files { file.name == file_name(source) })
      and every file in files { locale_in(file) is not none })
  claim if fails BadInput { mistakes } { not mistakes.is_empty() }

  var parsed = List<Locale>(), mistakes = List<Text>()
  if not files.any(file => file.name == file_name(source)) {
    mistakes.push("{file_name(source)}: the source's file is missing; --source names another")
  }

  for at, file in files {
    invariant not mistakes.is_empty() or parsed.size == at
    invariant not mistakes.is_empty()
      or every done in files[..at] { locale_in(done) is some(locale) and parsed.has(locale) }
    invariant every locale in parsed {
      any done in files[..at] { locale_in(done) == locale }
    }

    invariant if mistakes.is_empty()
        and any done in files[..at] { done.name == file_name(source) } {
      parsed.size > 0 and parsed[0].name == source
    }

    contents = match file.contents {
      :bytes(bytes) => bytes
      :misnamed(proper) => {
        mistakes.push("{file.name}: not checked, as a locale's file must be named {proper}")
        continue
      }
      :outside_link => {
        mistakes.push(
          "{file.name}: this is a link to somewhere outside the folder; put the file itself here"
        )
        continue
      }
    }

    name = file.name.trim_suffix(extension)
    locale = locales.parse(name, contents) catch e {
      mistakes.append(e.mistakes_in(file_name(name)))
      continue
    }

    if name == source { parsed.insert(0, locale) } else { parsed.push(locale) }
  }

  if not mistakes.is_empty() { fail BadInput { mistakes } }
  Catalog { locales: parsed }
}

pub fn Catalog.source(self) -> read Locale { @locales[0] }

// Returns the source's keys in order, and then those that only translations have.
pub fn Catalog.keys(self) -> List<Text> {
  claim result.all_distinct(key => key)
  claim every key: Text {
    result.has(key) == any locale in @locales { locale.messages.has(key) }
  }

  var keys = Set<Text>()
  for at, locale in @locales {
    invariant every key: Text {
      keys.has(key) == any done in @locales[..at] { done.messages.has(key) }
    }

    keys.extend(locale.messages.keys())
  }

  keys.keys()
}
