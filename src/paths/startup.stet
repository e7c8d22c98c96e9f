// The checks on the LOGs and the outputs before anything is read or written, in their order.
import cli
import system
import ../options { Options }
import ../output/errors { report_failure, usage_error }
import ./log_paths { leaves_folder, logs_clash }
import ./output_paths { Outputs, clash, entry_clash }

// If the paths can't be used, says why and returns the exit code.
pub fn refuse_paths(options: Options, outputs: Outputs) -> u8? {
  // This has to come before any log's link is followed. Other failures are left to `clash`.
  folder = options.folder.path()
  strays = options.logs.filter(name => leaves_folder(folder, name) catch _ { false })
  for name in strays {
    _ = report_failure("{system.unquoted_line(name)}: its link leaves the folder")
  }

  if not strays.is_empty() { return 1 }
  cli.report(usage_error(try first_mistake(options, outputs)))
}

fn first_mistake(options: Options, outputs: Outputs) -> LogLine? {
  folder = options.folder.path()

  // A path that can't be looked up is tried again with the entry, so that the report can say why.
  in_entry = if options.cabrillo is some(entry) {
    entry_clash(entry.path(), outputs, folder, options.logs) catch _ { none }
  } else {
    none
  }

  in_entry else clash(outputs, folder, options.logs) else logs_clash(folder, options.logs)
}
