// `--once`, which checks the logs as they stand, and writes the report and any entry.
import io
import system
import ./options { Options }
import ./output/cabrillo { Draft, Form, NoEntry }
import ./output/errors { report_failure, usage_error }
import ./output/report
import ./paths/output_paths { Outputs, entry_clash, protect_logs }
import ./rules/board { Board }
import ./watch/log_folder { LogFolder }

// Returns the exit code.
pub fn run(options: Options, outputs: Outputs) -> u8 {
  claim if succeeds and write_entry failed { result == 1 }

  // The flags are those of every contact that was read, whatever the contest's hours.
  claim before Board.update(_, flags) {
    any LogFolder.open(_, _, _) returned opened { flags == opened.flags() }
  }

  form = options.form()
  fields = if form is some(asked) { asked.extra_fields() } else { List<Text>() }
  folder = LogFolder.open(options.folder.path(), options.positions(), fields)
  var board = Board.new(), exit_code: u8 = 0
  _ = board.update(folder.flags())
  var text = report.render(:final, folder, board, Clock.now())

  // The entry comes first, so that the report can say what became of it.
  if form is some(asked) {
    text.add(
      report.entry_sections(write_entry(options, outputs, folder, asked), asked.hours) catch e {
        for reason in e.reasons { _ = report_failure(system.unquoted_line(reason)) }
        exit_code = report_failure("no entry was written")
        report.no_entry_section(e.reasons)
      }
    )
  }

  protect_logs(folder, outputs.report)
  io.save(outputs.report, text)
  exit_code
}

fn write_entry(options: Options, outputs: Outputs, folder: LogFolder, form: Form) -> Draft {
  // Nothing is written but a whole entry.
  claim before io.save(_, data, _) {
    any cabrillo.compose(_, _) returned whole { data == whole.text().bytes }
  }

  claim before io.write_stdout(data) {
    any cabrillo.compose(_, _) returned whole { data == whole.text().bytes }
      and any entry_clash(checked, _, _, _) returned none { checked is none }
  }

  claim before entry_clash(_, _, path, logs) {
    identical(path, options.folder.path()) and logs == options.logs
  }

  claim if succeeds { io.save returned _ or io.write_stdout returned _ }

  draft = cabrillo.compose(folder, form)
  text = draft.text()
  entry = options.cabrillo?.path()
  {
    if entry_clash(entry, outputs, options.folder.path(), options.logs) is some(mistake) {
      fail usage_error(mistake)
    }

    if entry is some(file) {
      protect_logs(folder, file)
      io.save(file, text)
    } else {
      io.write_stdout(text)
    }
  } catch e {
    fail NoEntry { reasons: ["can't write the entry: {e}"] }
  }

  draft
}
