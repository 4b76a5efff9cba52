// Finds where a link leads without following it. The runtime won't follow one out of its folder,
// but any call that tries makes it print advice that only a programmer could use.
import file_details
import io
import system

// The system takes a longer chain for a loop.
const max_links = 40

// True if the way to the file leaves the folder at any point, even if it comes back. A way that's
// broken before that, as by a loop or a missing file, is left for a read to report.
pub fn leads_outside(folder: Path, name: Str) -> Bool {
  claim never uses files except [io.stat, io.stat_no_follow, io.real_path, file_details.link_target]

  // `reached` has no links in it, and the next step is the last of `ahead`.
  var reached = List<Text>(), ahead: List<Text> = [name], links = 0, is_guess = false
  while ahead.pop() is some(step) {
    if step == ".." {
      if reached.pop() is none { return true }
      continue
    }

    reached.push(step)
    path = folder.inside(reached.join("/")) else break
    kind = io.stat_no_follow(path)?.kind catch _ { break }
    if kind == :folder { continue }
    if kind == :file and is_guess { return is_denied(folder, name) }
    if kind != :link or links == max_links { break }

    links += 1
    target = system.decode_file_name(file_details.link_target(path))
    if target.starts_with("/") {
      below = path_below(folder, target) else return true
      is_guess = is_guess or below.is_guess
      reached.clear()
      ahead.append(steps_in(below.path).reversed())
    } else {
      _ = reached.pop()
      ahead.append(steps_in(target).reversed())
    }
  }

  // A guess that leads to no file was about some other folder of the same name.
  is_guess
}

data Below { path: Text, is_guess: Bool = false }

// An absolute target is in the folder if it starts with the folder's real path, or the one it was
// named by.
fn path_below(folder: Path, target: Str) -> Below? {
  (whole, real, named) = (tidy(target), tidy(io.real_path(folder)), tidy(folder.display()))
  if whole.strip_prefix(real) is some(path) { return Below { path } }
  if folder.display().starts_with("/") { return Below { path: try whole.strip_prefix(named) } }

  // If a relative name goes through a link, its absolute form starts with the working folder. The
  // limits in package.stet don't let us look that up, so any folder of that name may be this one.
  is_linked = not real.ends_with(named) or io.stat_no_follow(folder)?.kind == :link
  if not is_linked or not whole.contains(named) { return none }
  Below { path: try whole.split_text(named).last(), is_guess: true }
}

// The last resort, since it prints the advice if it's true.
fn is_denied(folder: Path, name: Str) -> Bool {
  _ = io.stat("{folder}/{name}") catch e { return e.reason == :denied }
  false
}

// Spells a path as /a/b/, so that only whole names match.
fn tidy(path: Str) -> Text { "/" + steps_in(path).map(step => step + "/").join("") }

fn steps_in(path: Str) -> List<Text> {
  path.split('/').filter(step => step != "" and step != ".").map(step => "{step}")
}
