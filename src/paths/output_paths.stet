// What an output may be. It mustn't change a position's log or another output, under any name.
//
// `clash` and `entry_clash` find a mistake on the command line. A link may be made at any time, so
// `protect_logs` compares an output with the logs again before each write.
import file_details
import io
import system
import ../watch/log_folder { LogFolder, has_log_ending, log_path }

pub data Outputs { journal: Path, report: Path }

// An output, and the option that names it. `file` is none for standard output.
data Output { option: Text, file: Path? }

fn Outputs.list(self) -> List<Output> {
  [Output { option: "--report", file: @report }, Output { option: "--log", file: @journal }]
}

pub fn clash(outputs: Outputs, folder: Path, logs: [Text]) -> LogLine? {
  claim if succeeds and result is none {
    every name in logs {
      would_overwrite(outputs.report, log_path(folder, name)) returned false
        and would_overwrite(outputs.journal, log_path(folder, name)) returned false
    }
  }

  first_clash(outputs.list(), [], folder, logs)
}

// `entry` is none for standard output.
pub fn entry_clash(entry: Path?, outputs: Outputs, folder: Path, logs: [Text]) -> LogLine? {
  claim if succeeds and result is none and entry is some(output) {
    would_overwrite(output, outputs.report) returned false
      and would_overwrite(output, outputs.journal) returned false
      and every name in logs {
        would_overwrite(output, log_path(folder, name)) returned false
      }
  }

  claim if succeeds and result is none and entry is none {
    every name in logs { is_stdout(log_path(folder, name)) returned false }
  }

  first_clash([Output { option: "--cabrillo", file: entry }], outputs.list(), folder, logs)
}

// Returns the first mistake in `group`, whose outputs go through each check together. They're also
// compared with the `others`, which aren't checked themselves.
fn first_clash(group: [Output], others: [Output], folder: Path, logs: [Text]) -> LogLine? {
  // This comes first, so that a path which can't be looked up gets the same answer.
  for output in group {
    if output.file is some(file) and is_named_like_log(file) {
      is_log = logs.any(name => output.would_change(log_path(folder, name)) catch _ { false })
      return cant_be([output], if is_log { "one of the LOGs" } else { "an .adi or .adif file" })
    }
  }

  // Such a link could lead to a log that its position hasn't created yet.
  if group.any(output => output.file is some(file) and is_dangling_link(file)) {
    links = if group.size == 1 { "a link" } else { "links" }
    return cant_be(group, "{links} to a missing file")
  }

  for i, output in group {
    for other in group[i + 1..] + others {
      if other.file is some(file) and output.would_change(file) {
        return "{options_of([output, other])} have to differ"
      }
    }
  }

  for name in logs {
    log = log_path(folder, name)
    for output in group {
      if output.would_change(log) { return cant_be([output], "one of the LOGs") }
    }

    if group.any(output => output.file is some(file) and may_create_target(file, log, folder)) {
      new_files = if group.size == 1 { "a new file" } else { "new files" }
      return cant_be(group, "{new_files} in FOLDER while a LOG links to a missing file")
    }
  }

  none
}

fn Output.would_change(self, other: Path) -> Bool {
  if @file is some(file) { would_overwrite(file, other) } else { is_stdout(other) }
}

fn cant_be(outputs: [Output], what: Str) -> LogLine {
  "{options_of(outputs)} can't be {system.unquoted_line(what)}"
}

fn options_of(outputs: [Output]) -> LogLine {
  system.unquoted_line(outputs.map(output => output.option).join(" and "))
}

pub data LeadsToLog { output: Text }

pub LeadsToLog is Shown {
  fn text(self) -> LogLine {
    "\"{system.unquoted_line(@output)}\": it may lead to one of the LOGs"
  }
}

// Fails if writing to `output` now could change a log.
pub fn protect_logs(folder: LogFolder, output: Path) {
  claim if succeeds {
    every file in folder.files {
      would_overwrite(output, file.path_in(folder.path)) returned false
        or would_overwrite(output, file.path_in(folder.path)) failed
    }
  }

  // Nor may the output be a new file that a log's link could lead to.
  claim if succeeds {
    every file in folder.files {
      may_create_target(output, file.path_in(folder.path), folder.path) returned false
        or links_to_name_of(output, file.path_in(folder.path)) returned false
    }
  }

  // Nor may it be a link that could lead to a log which isn't there yet.
  claim if succeeds { is_dangling_link(output) returned false }

  refusal = LeadsToLog { output: output.display() }
  if is_dangling_link(output) { fail refusal }
  for file in folder.files {
    log = file.path_in(folder.path)

    // A log that can't be looked up has its own warning, and mustn't hold up an unrelated output.
    is_at_risk = (would_overwrite(output, log)
        or may_create_target(output, log, folder.path)) catch _ {
      links_to_name_of(output, log)
    }

    if is_at_risk { fail refusal }
  }
}

pub fn is_named_like_log(path: Path) -> Bool {
  path.name() is some(name) and has_log_ending(name.bytes)
}

// This is so even if neither is there yet.
fn would_overwrite(output: Path, other: Path) -> Bool {
  claim if succeeds and not result {
    io.is_within(output, other) returned false and io.is_same_file(output, other) returned false
  }

  io.is_within(output, other) or io.is_same_file(output, other)
}

// The shell may have sent standard output to a file, as with `>> run.adi`.
fn is_stdout(path: Path) -> Bool { io.is_same_file("/dev/stdout", path) }

fn is_dangling_link(path: Path) -> Bool {
  io.stat(path) is none and io.stat_no_follow(path) is not none
}

// A log that links to a missing file could lead to any that's about to be created in its folder.
fn may_create_target(output: Path, log: Path, folder: Path) -> Bool {
  is_dangling_link(log) and not io.exists(output) and io.is_within(output, folder)
}

// A link that leaves the folder can't be followed, so the name that it ends in is all that's known.
fn links_to_name_of(output: Path, log: Path) -> Bool {
  target = file_details.link_target(log) catch _ { return false }
  output.name() is some(name) and target.split('/').last() == name.bytes[..]
}
