// What the LOGs may be. No two are one file, and no link leads out of the folder. Both are checked
// only at startup.
import file_details
import io
import system
import ../watch/log_folder { log_path }

// One file under two names would have each of its contacts counted twice.
pub fn logs_clash(folder: Path, logs: [Text]) -> LogLine? {
  var found = List<(Text, io.Stat)>()
  for name in logs {
    stat = io.stat(log_path(folder, name)) else continue
    if found.first_where(((_, other)) => other.is_same_file(stat)) is some((earlier, _)) {
      return "the LOGs {earlier} and {name} are the same file"
    }

    found.push((name, stat))
  }

  none
}

// Linux takes any more for a loop.
const max_links = 40

// Whether the way to a log steps outside the folder, even if it comes back. A way that ends inside,
// as at a missing file or in a loop, doesn't. Following a link out of the folder makes the runtime
// print advice that's meant for a programmer, so each link is read here, and none is followed.
pub fn leaves_folder(folder: Path, log: Str) -> Bool {
  // The subfolders that have been entered, and the names still to come, with the next one last.
  var entered = List<Text>(), ahead: List<Text> = [log], links = 0
  while ahead.pop() is some(name) {
    if name is "" | "." { continue }
    if name == ".." {
      if entered.pop() is none { return true }
      continue
    }

    below = if entered.is_empty() { name } else { "{entered.join("/")}/{name}" }
    path = folder.inside(below) else return false
    match io.stat_no_follow(path)?.kind {
      some(:folder) => entered.push(name)
      some(:link) if links < max_links => {
        links += 1
        var target = system.decode_file_name(file_details.link_target(path))
        if target.starts_with("/") {
          target = relative_to(folder, target) else return true
          entered.clear()
        }

        for each in reverse target.split('/').list() { ahead.push(each) }
      }
      else => return false
    }
  }

  false
}

// Returns none if an absolute path doesn't begin with the folder's.
fn relative_to(folder: Path, absolute: Str) -> Text? {
  target = slash_delimited(absolute)
  real = slash_delimited(io.real_path(folder))
  given = slash_delimited(folder.display())
  if target.strip_prefix(real) is some(rest) { return rest }

  // If the captain gave the folder by way of a link, the runtime takes that spelling too. The
  // limits don't let the working folder be looked up, so any path may come before it.
  is_given_by_link = not real.ends_with(given) or io.stat_no_follow(folder)?.kind == :link
  if is_given_by_link { copy (try target.cut_text(given).1) } else { none }
}

// Returns the path with one slash before and after each name, so that only whole names match.
fn slash_delimited(path: Str) -> Text {
  "/" + path.split('/').filter(name => name is not "" | ".").map(name => "{name}/").join("")
}

expect slash_delimited("logs") == "/logs/"
expect slash_delimited("//a/./../b/") == "/a/../b/"
expect slash_delimited(".") == "/"
