// Reads a catalog's folder, and replaces a file in it.
import file_changes { Snapshot }
import io
import ./catalogs { Contents, File, is_locale_file, is_misnamed }
import ./links

// Returns the locales' files and the misnamed ones, in the order of their names.
pub fn read_files(folder: Path) -> List<File> {
  claim if succeeds {
    last io.list_names(listed) returned names
      and listed == folder
      and result.map(file => file.name)
        == names.filter(name => is_locale_file(name) or is_misnamed(name, names))
      and every file in result {
        (file.contents is :misnamed(_)) == is_misnamed(file.name, names)
      }
  }

  claim if succeeds {
    every file in result {
      if file.contents is :bytes(bytes) {
        any io.read(path, _) returned contents {
          path == path_in(folder, file.name) and contents == bytes
        }
      }
    }
  }

  claim if succeeds {
    every file in result {
      if file.contents is :outside_link {
        any links.leads_outside(from, name) returned true { from == folder and name == file.name }
      }
    }
  }

  // Contents are only read by a path that the runtime keeps inside the folder.
  claim never uses files except [io.list_names, io.read, links.leads_outside]
  claim before io.read(path, _) {
    last io.list_names(_) returned names and any name in names { path == path_in(folder, name) }
  }

  names = io.list_names(folder)
  var files = List<File>()
  for at, name in names {
    invariant files.map(file => file.name)
      == names[..at].filter(done => is_locale_file(done) or is_misnamed(done, names))
    invariant every file in files {
      (file.contents is :misnamed(_)) == is_misnamed(file.name, names)
    }

    if is_locale_file(name) {
      files.push(File { name, contents: read_locale(folder, name) })
    } else if catalogs.proper_name(name, names) is some(proper) {
      files.push(File { name, contents: :misnamed(proper) })
    }
  }

  files
}

fn read_locale(folder: Path, name: Str) -> Contents {
  if links.leads_outside(folder, name) { return :outside_link }
  :bytes(io.read(path_in(folder, name)))
}

pub fn is_link(folder: Path, name: Str) -> Bool {
  claim never uses files except [io.stat_no_follow]

  io.stat_no_follow(path_in(folder, name))?.kind == :link
}

// Replaces the whole file in one step. If it no longer holds `before`, it's left alone and the
// result is false. A program that still has the old file open goes on writing to that one, unseen.
pub fn replace_file(folder: Path, name: Str, before: [u8], after: [u8]) -> Bool {
  claim never uses files except [Snapshot.replace_if_unchanged]
  claim before Snapshot.replace_if_unchanged(seen, path, contents, _) {
    seen.bytes is some(bytes)
      and bytes == before
      and path == path_in(folder, name)
      and contents == after
  }

  claim if succeeds { result == (Snapshot.replace_if_unchanged returned _) }

  Snapshot { bytes: copy before }.replace_if_unchanged(
    path_in(folder, name),
    after,
  ) catch io.Error { reason: :changed, .. } {
    return false
  }

  true
}

fn path_in(folder: Path, name: Str) -> Path { "{folder}/{name}" }
