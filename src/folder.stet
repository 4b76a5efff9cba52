// Reads a catalog's folder.
import io
import ./catalogs { File }

// Returns the locales' files in the order of their names.
pub fn read_files(folder: Path) -> List<File> {
  claim if succeeds {
    any io.list_names(listed) returned names {
      listed == folder
        and result.map(file => file.name) == names.filter(name => catalogs.is_locale_file(name))
    }
  }

  claim if succeeds {
    every file in result {
      any io.read(path, _) returned contents {
        path == path_in(folder, file.name) and contents == file.contents
      }
    }
  }

  names = io.list_names(folder).filter(name => catalogs.is_locale_file(name))
  names.map(name => File { name, contents: io.read(path_in(folder, name)) })
}

fn path_in(folder: Path, name: Str) -> Path { "{folder}/{name}" }
