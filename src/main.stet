// bandwatch FOLDER LOG... [--fast LOG=DURATION] [--slow LOG=DURATION] [--once]
import cli
import file_details
import file_watch
import io
import sockets
import ./options { Options }
import ./output/report
import ./rules/board { Board }
import ./session { Outputs }
import ./watch/log_folder { LogFolder, log_path }
import ./watch/overlap { is_dangling_link, is_named_like_log, may_create_target, would_overwrite }
import ./watch/position_log { Position }

// Enough for the last saves to settle, and for the report to be written.
const time_to_stop = 1m

// Of these, only the first three reach what's in a file.
claim never uses files except [
  io.read,
  io.save,
  io.append_lines,
  io.exists,
  io.stat,
  io.stat_no_follow,
  io.is_within,
  io.is_same_file,
  io.list_names,
  file_details.link_target,
  file_watch.watch_tree_filtered,
  file_watch.TreeWatch.next_skipping,
]

// No file is read but the logs that the captain named, so a temporary copy never is.
claim before io.read(path, _) {
  any Options.positions(options) returned _ {
    any name in options.logs { identical(path, log_path(options.folder.path(), name)) }
  }
}

// The report and the journal are all that's ever written, and only once `clash` has passed them.

claim before io.save(path, _, _) {
  any clash(outputs, _, _) returned none { identical(path, outputs.report) }
}

claim before io.append_lines(path, _, _, _) {
  any clash(outputs, _, _) returned none { identical(path, outputs.journal) }
}

// Nothing that's named like a log is ever written, whether or not it's one of the LOGs.

claim before io.save(path, _, _) {
  any is_named_like_log(output) returned false { identical(path, output) }
}

claim before io.append_lines(path, _, _, _) {
  any is_named_like_log(output) returned false { identical(path, output) }
}

// A link may be made at any time, so each save compares its output with the logs afresh.

claim before io.save(path, _, _) inside session.Session.save, check_once {
  any LogFolder.protect_from(_, output) returned _ { identical(path, output) }
}

claim before io.append_lines(path, _, _, _) inside session.Session.save {
  any LogFolder.protect_from(_, output) returned _ { identical(path, output) }
}

fn clash(outputs: Outputs, folder: Path, logs: [Text]) -> LogLine? {
  claim if succeeds and result is none {
    every name in logs {
      would_overwrite(outputs.report, log_path(folder, name)) returned false
        and would_overwrite(outputs.journal, log_path(folder, name)) returned false
    }
  }

  // These come first, so that a path which can't be looked up gets the same answer.
  if is_named_like_log(outputs.report) {
    return why_misnamed("--report", outputs.report, folder, logs)
  }

  if is_named_like_log(outputs.journal) {
    return why_misnamed("--log", outputs.journal, folder, logs)
  }

  // Such a link could lead to a log that its position hasn't created yet.
  if is_dangling_link(outputs.report) or is_dangling_link(outputs.journal) {
    return "--report and --log can't be links to a missing file"
  }

  if would_overwrite(outputs.report, outputs.journal) { return "--report and --log have to differ" }
  for name in logs {
    log = log_path(folder, name)
    if would_overwrite(outputs.report, log) { return "--report can't be one of the LOGs" }
    if would_overwrite(outputs.journal, log) { return "--log can't be one of the LOGs" }

    if may_create_target(outputs.report, log, folder)
        or may_create_target(outputs.journal, log, folder) {
      return "--report and --log can't be new files in FOLDER while a LOG links to a missing file"
    }
  }

  none
}

fn why_misnamed(option: LogLine, output: Path, folder: Path, logs: [Text]) -> LogLine {
  is_log = logs.any(name => would_overwrite(output, log_path(folder, name)) catch _ { false })
  if is_log {
    "{option} can't be one of the LOGs"
  } else {
    "{option} can't be an .adi or .adif file"
  }
}

fn check_once(path: Path, positions: [Position], report_file: Path) {
  folder = LogFolder.open(path, positions)
  var board = Board.new()
  _ = board.update(folder.flags())
  text = report.render(:final, folder, board, Clock.now())
  folder.protect_from(report_file)
  io.save(report_file, text)
}

fn run(options: Options) -> u8 {
  claim before clash(_, checked, logs) {
    identical(checked, options.folder.path()) and logs == options.logs
  }

  folder = options.folder.path()
  outputs = Outputs {
    journal: options.log?.path() else "bandwatch.log",
    report: options.report?.path() else "bandwatch-report.txt",
  }

  if clash(outputs, folder, options.logs) is some(mistake) {
    return cli.report(cli.invalid("bandwatch", mistake))
  }

  if options.once {
    check_once(folder, options.positions(), outputs.report)
    return 0
  }

  // A signal is how the contest ends, so it isn't passed on as the exit status.
  (exit_code, _) = sockets.until_signal([:int, :term, :hup], time_to_stop, () => {
    session.run(folder, options.positions(), outputs) catch e { return report_failure("{e}") }
    0
  })

  exit_code
}

fn report_failure(failure: LogLine) -> u8 { io.report(1, "bandwatch: {failure}") }

fn main() -> u8 {
  options = cli.read<Options>("bandwatch") catch e { return cli.report(e) }
  run(options) catch e { report_failure("{e}") }
}
