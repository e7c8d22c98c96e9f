// What an output may be. It mustn't change a position's log or another output, under any name.
//
// `clash` and `entry_clash` find a mistake on the command line. A link may be made at any time, so
// `protect_logs` compares an output with the logs again before each write.
import file_details
import io
import system
import ../watch/log_folder { LogFolder, has_log_ending, log_path }

pub data Outputs { journal: Path, report: Path }

pub fn clash(outputs: Outputs, folder: Path, logs: [Text]) -> LogLine? {
  claim if succeeds and result is none {
    every name in logs {
      would_overwrite(outputs.report, log_path(folder, name)) returned false
        and would_overwrite(outputs.journal, log_path(folder, name)) returned false
    }
  }

  // These come first, so that a path which can't be looked up gets the same answer.
  if is_named_like_log(outputs.report) {
    return why_misnamed("--report", outputs.report, folder, logs)
  }

  if is_named_like_log(outputs.journal) {
    return why_misnamed("--log", outputs.journal, folder, logs)
  }

  // Such a link could lead to a log that its position hasn't created yet.
  if is_dangling_link(outputs.report) or is_dangling_link(outputs.journal) {
    return "--report and --log can't be links to a missing file"
  }

  if would_overwrite(outputs.report, outputs.journal) { return "--report and --log have to differ" }
  for name in logs {
    log = log_path(folder, name)
    if would_overwrite(outputs.report, log) { return "--report can't be one of the LOGs" }
    if would_overwrite(outputs.journal, log) { return "--log can't be one of the LOGs" }

    if may_create_target(outputs.report, log, folder)
        or may_create_target(outputs.journal, log, folder) {
      return "--report and --log can't be new files in FOLDER while a LOG links to a missing file"
    }
  }

  none
}

// `entry` is none for standard output.
pub fn entry_clash(entry: Path?, outputs: Outputs, folder: Path, logs: [Text]) -> LogLine? {
  claim if succeeds and result is none and entry is some(output) {
    would_overwrite(output, outputs.report) returned false
      and would_overwrite(output, outputs.journal) returned false
      and every name in logs {
        would_overwrite(output, log_path(folder, name)) returned false
      }
  }

  claim if succeeds and result is none and entry is none {
    every name in logs { is_stdout(log_path(folder, name)) returned false }
  }

  file = entry else return stdout_clash(outputs, folder, logs)
  if is_named_like_log(file) { return why_misnamed("--cabrillo", file, folder, logs) }
  if is_dangling_link(file) { return "--cabrillo can't be a link to a missing file" }
  if would_overwrite(file, outputs.report) { return "--cabrillo and --report have to differ" }
  if would_overwrite(file, outputs.journal) { return "--cabrillo and --log have to differ" }
  for name in logs {
    log = log_path(folder, name)
    if would_overwrite(file, log) { return "--cabrillo can't be one of the LOGs" }
    if may_create_target(file, log, folder) {
      return "--cabrillo can't be a new file in FOLDER while a LOG links to a missing file"
    }
  }

  none
}

// The shell may have sent standard output to a file, as with `>> run.adi`.
fn stdout_clash(outputs: Outputs, folder: Path, logs: [Text]) -> LogLine? {
  if is_stdout(outputs.report) { return "--cabrillo and --report have to differ" }
  if is_stdout(outputs.journal) { return "--cabrillo and --log have to differ" }
  if logs.any(name => is_stdout(log_path(folder, name))) {
    return "--cabrillo can't be one of the LOGs"
  }

  none
}

fn is_stdout(path: Path) -> Bool { io.is_same_file("/dev/stdout", path) }

fn why_misnamed(option: LogLine, output: Path, folder: Path, logs: [Text]) -> LogLine {
  is_log = logs.any(name => would_overwrite(output, log_path(folder, name)) catch _ { false })
  if is_log {
    "{option} can't be one of the LOGs"
  } else {
    "{option} can't be an .adi or .adif file"
  }
}

pub data LeadsToLog { output: Text }

pub LeadsToLog is Shown {
  fn text(self) -> LogLine {
    "\"{system.unquoted_line(@output)}\": it may lead to one of the LOGs"
  }
}

// Fails if writing to `output` now could change a log.
pub fn protect_logs(folder: LogFolder, output: Path) {
  claim if succeeds {
    every file in folder.files {
      would_overwrite(output, file.path_in(folder.path)) returned false
        or would_overwrite(output, file.path_in(folder.path)) failed
    }
  }

  // Nor may the output be a new file that a log's link could lead to.
  claim if succeeds {
    every file in folder.files {
      may_create_target(output, file.path_in(folder.path), folder.path) returned false
        or links_to_name_of(output, file.path_in(folder.path)) returned false
    }
  }

  // Nor may it be a link that could lead to a log which isn't there yet.
  claim if succeeds { is_dangling_link(output) returned false }

  refusal = LeadsToLog { output: output.display() }
  if is_dangling_link(output) { fail refusal }
  for file in folder.files {
    log = file.path_in(folder.path)

    // A log that can't be looked up has its own warning, and mustn't hold up an unrelated output.
    is_at_risk = (would_overwrite(output, log)
        or may_create_target(output, log, folder.path)) catch _ {
      links_to_name_of(output, log)
    }

    if is_at_risk { fail refusal }
  }
}

fn is_named_like_log(path: Path) -> Bool {
  path.name() is some(name) and has_log_ending(name.bytes)
}

// This is so even if neither is there yet.
fn would_overwrite(output: Path, other: Path) -> Bool {
  claim if succeeds and not result {
    io.is_within(output, other) returned false and io.is_same_file(output, other) returned false
  }

  io.is_within(output, other) or io.is_same_file(output, other)
}

fn is_dangling_link(path: Path) -> Bool {
  io.stat(path) is none and io.stat_no_follow(path) is not none
}

// A log that links to a missing file could lead to any that's about to be created in its folder.
fn may_create_target(output: Path, log: Path, folder: Path) -> Bool {
  is_dangling_link(log) and not io.exists(output) and io.is_within(output, folder)
}

// A link that leaves the folder can't be followed, so the name that it ends in is all that's known.
fn links_to_name_of(output: Path, log: Path) -> Bool {
  target = file_details.link_target(log) catch _ { return false }
  output.name() is some(name) and target.split('/').last() == name.bytes[..]
}
