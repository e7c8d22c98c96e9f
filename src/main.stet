// bandwatch FOLDER LOG... [--fast LOG=DURATION] [--slow LOG=DURATION] [--once]
//   [--cabrillo FILE --call CALL [--header LINE] [--sent FIELDS] [--received FIELDS]
//     [--start TIME] [--end TIME]]
import cli
import file_details
import file_watch
import io
import sockets
import ./once
import ./options { Options }
import ./output/errors { report_failure }
import ./paths/output_paths { clash, entry_clash, is_named_like_log, protect_logs }
import ./paths/startup
import ./session
import ./watch/log_folder { log_path }

// Enough for the last saves to settle, and for the report to be written.
const time_to_stop = 1m

// Of these, only the first three reach what's in a file.
claim never uses files except [
  io.read,
  io.save,
  io.append_lines,
  io.exists,
  io.stat,
  io.stat_no_follow,
  io.is_within,
  io.is_same_file,
  io.real_path,
  io.list_names,
  file_details.link_target,
  file_watch.watch_tree_filtered,
  file_watch.TreeWatch.next_skipping,
]

// No file is read but the logs that the captain named, so a temporary copy never is.
claim before io.read(path, _) {
  any Options.positions(options) returned _ {
    any name in options.logs { identical(path, log_path(options.folder.path(), name)) }
  }
}

// The report, the journal and the entry are all that's ever written, and only once `clash` or
// `entry_clash` has passed them.

claim before io.save(path, _, _) {
  any clash(outputs, _, _) returned none { identical(path, outputs.report) }
    or any entry_clash(entry, _, _, _) returned none {
      entry is some(file) and identical(path, file)
    }
}

claim before io.append_lines(path, _, _, _) {
  any clash(outputs, _, _) returned none { identical(path, outputs.journal) }
}

// Nothing that's named like a log is ever written, whether or not it's one of the LOGs.

claim before io.save(path, _, _) {
  any is_named_like_log(output) returned false { identical(path, output) }
}

claim before io.append_lines(path, _, _, _) {
  any is_named_like_log(output) returned false { identical(path, output) }
}

// A link may be made at any time, so each save compares its output with the logs afresh.

claim before io.save(path, _, _) inside session.Session.save, once.run {
  any protect_logs(_, output) returned _ { identical(path, output) }
}

claim before io.append_lines(path, _, _, _) inside session.Session.save {
  any protect_logs(_, output) returned _ { identical(path, output) }
}

fn run(options: Options) -> u8 {
  claim before clash(_, checked, logs) {
    identical(checked, options.folder.path()) and logs == options.logs
  }

  outputs = options.outputs()
  if startup.refuse_paths(options, outputs) is some(exit_code) { return exit_code }
  if options.once { return once.run(options, outputs) }

  // A signal is how the contest ends, so it isn't passed on as the exit status.
  (exit_code, _) = sockets.until_signal([:int, :term, :hup], time_to_stop, () => {
    folder = options.folder.path()
    session.run(folder, options.positions(), outputs) catch e { return report_failure("{e}") }
    0
  })

  exit_code
}

// The library describes every - as input or output.
fn print_help(lines: [LogLine]) -> u8 {
  for line in lines {
    Console.print(line.unquoted().replace("standard input or output", "standard output"))
  }

  0
}

fn main() -> u8 {
  options = cli.read<Options>("bandwatch", reject_repeats: true, prints_help: false) catch e {
    return if e.reason is :help { print_help(e.help) } else { cli.report(e) }
  }

  run(options) catch e { report_failure("{e}") }
}
