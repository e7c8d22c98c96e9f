// Where a log's link leads. Following one out of the folder makes the runtime print advice that's
// meant for a programmer, so each link is read here, and none is followed.
pub module

import file_details
import io
import system

// Linux takes any more for a loop.
const max_links = 40

// Whether the way to a log steps outside the folder, even if it comes back. A way that ends inside,
// as at a missing file or in a loop, doesn't.
pub fn leaves_folder(folder: Path, log: Str) -> Bool {
  // The subfolders that have been entered, and the names still to come, with the next one last.
  var entered = List<Text>(), ahead: List<Text> = [log], links = 0
  while ahead.pop() is some(name) {
    if name is "" | "." { continue }
    if name == ".." {
      if entered.pop() is none { return true }
      continue
    }

    below = if entered.is_empty() { name } else { "{entered.join("/")}/{name}" }
    path = folder.inside(below) else return false
    match io.stat_no_follow(path)?.kind {
      some(:folder) => entered.push(name)
      some(:link) if links < max_links => {
        links += 1
        var target = system.decode_file_name(file_details.link_target(path))
        if target.starts_with("/") {
          target = relative_to(folder, target) else return true
          entered.clear()
        }

        for each in reverse target.split('/').list() { ahead.push(each) }
      }
      else => return false
    }
  }

  false
}

// Returns none if an absolute path doesn't begin with the folder's.
fn relative_to(folder: Path, absolute: Str) -> Text? {
  (target, real, given) = (tidy(absolute), tidy(io.real_path(folder)), tidy(folder.display()))
  if target.strip_prefix(real) is some(rest) { return rest }

  // If the captain gave the folder by way of a link, the runtime takes that spelling too. The
  // limits don't let the working folder be looked up, so any path may come before it.
  is_given_by_link = not real.ends_with(given) or io.stat_no_follow(folder)?.kind == :link
  if is_given_by_link { copy (try target.cut_text(given).1) } else { none }
}

// Has one slash before and after each name, so that only whole names match.
fn tidy(path: Str) -> Text {
  "/" + path.split('/').filter(name => name is not "" | ".").map(name => "{name}/").join("")
}

expect tidy("logs") == "/logs/" and tidy("//a/./../b/") == "/a/../b/" and tidy(".") == "/"
