// The loop that runs for the whole contest.
import io
import tasks
import ./output/report { Stage }
import ./rules/board { Board }
import ./watch/log_folder { LogFolder }
import ./watch/position_log { Position }

type Session { folder: LogFolder, board: Board, report_file: Path }

// Watches until the task is canceled, and then writes the final report. Only the waits can be
// canceled, so that stopping never looks like a file that can't be read or written.
pub fn run(folder: Path, positions: [Position], report_file: Path) {
  var session = tasks.uncanceled(forever, () => Session.start(folder, positions, report_file))
  while not tasks.is_canceled() {
    session.folder.wait()
    tasks.uncanceled(forever, () => session.step())
  }

  tasks.uncanceled(forever, () => session.finish())
}

fn Session.start(folder: Path, positions: [Position], report_file: Path) -> Session {
  var session = Session {
    folder: LogFolder.open(folder, positions),
    board: Board.new(),
    report_file,
  }

  session.check(:interim)
  session
}

fn Session.step(edit self) {
  if @folder.refresh() { @check(:interim) }
}

fn Session.finish(edit self) {
  @folder.stop()
  @check(:final)
}

fn Session.check(edit self, stage: Stage) {
  _ = @board.update(@folder.flags())
  io.save(@report_file, report.render(stage, @folder, @board, Clock.now()))
}
