import ./catalogs { Catalog, File }

// Takes each locale's name, and the text of its file.
pub fn files_of(texts: [(Str, Str)]) -> List<File> {
  texts.map(((locale, text)) => File {
    name: "{locale}.messages",
    contents: :bytes(copy text.bytes),
  })
}

pub fn catalog_of(texts: [(Str, Str)]) -> Catalog { catalogs.parse(files_of(texts), "en") }
