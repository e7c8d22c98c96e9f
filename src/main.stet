// bandwatch FOLDER LOG... [--fast LOG=DURATION] [--slow LOG=DURATION] [--once]
import cli
import io
import sockets
import ./options { Options }
import ./output/report
import ./rules/board { Board }
import ./session
import ./watch/log_folder { LogFolder }
import ./watch/position_log { Position }

// Enough for the last saves to settle, and for the report to be written.
const time_to_stop = 1m

// Whether writing to `output` would change `other`, even if neither is there yet.
fn would_overwrite(output: Path, other: Path) -> Bool {
  io.is_within(output, other) or io.is_same_file(output, other)
}

fn check_once(path: Path, positions: [Position], report_file: Path) {
  folder = LogFolder.open(path, positions)
  var board = Board.new()
  _ = board.update(folder.flags())
  io.save(report_file, report.render(:final, folder, board, Clock.now()))
}

fn run(options: Options) -> u8 {
  folder = options.folder.path()
  report_file: Path = options.report?.path() else "bandwatch-report.txt"
  for name in options.logs {
    if would_overwrite(report_file, "{folder}/{name}") {
      return cli.report(cli.invalid("bandwatch", "--report can't be one of the LOGs"))
    }
  }

  if options.once {
    check_once(folder, options.positions(), report_file)
  } else {
    // A signal is how the contest ends, so it isn't passed on as the exit status.
    _ = sockets.until_signal([:int, :term, :hup], time_to_stop, () => {
      session.run(folder, options.positions(), report_file)
    })
  }

  0
}

fn main() -> u8 {
  options = cli.read<Options>("bandwatch") catch e { return cli.report(e) }
  run(options) catch e { io.report(1, "bandwatch: {e}") }
}
