// Whether writing to one path would change the file at another.
pub module

import file_details
import io

// A log that the captain didn't name is known by this alone.
pub fn has_log_ending(name: [u8]) -> Bool {
  lower = name.lower_ascii()
  lower.ends_with(".adi") or lower.ends_with(".adif")
}

pub fn is_named_like_log(path: Path) -> Bool {
  path.name() is some(name) and has_log_ending(name.bytes)
}

// This is so even if neither is there yet.
pub fn would_overwrite(output: Path, other: Path) -> Bool {
  claim if succeeds and not result {
    io.is_within(output, other) returned false and io.is_same_file(output, other) returned false
  }

  io.is_within(output, other) or io.is_same_file(output, other)
}

pub fn is_dangling_link(path: Path) -> Bool {
  io.stat(path) is none and io.stat_no_follow(path) is not none
}

// A log that links to a missing file could lead to any that's about to be created in its folder.
pub fn may_create_target(output: Path, log: Path, folder: Path) -> Bool {
  is_dangling_link(log) and not io.exists(output) and io.is_within(output, folder)
}

// A link that leaves the folder can't be followed, so the name that it ends in is all that's known.
pub fn links_to_name_of(output: Path, log: Path) -> Bool {
  target = file_details.link_target(log) catch _ { return false }
  output.name() is some(name) and target.split('/').last() == name.bytes[..]
}
