// Reads a catalog's folder.
import io
import ./catalogs { File }

// Returns the locales' files in the order of their names.
pub fn read_files(folder: Path) -> List<File> {
  names = io.list_names(folder).filter(name => catalogs.is_locale_file(name))
  names.map(name => File { name, contents: io.read("{folder}/{name}") })
}
