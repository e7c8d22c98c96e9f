// The loop that runs for the whole contest.
import io
import logging
import tasks
import ./output/journal { Journal }
import ./output/report { Stage }
import ./rules/board { Board }
import ./watch/log_folder { LogFolder }
import ./watch/position_log { Position }

pub data Outputs { journal: Path, report: Path }

type Session {
  folder: LogFolder,
  outputs: Outputs,
  board: Board = Board.new(),
  journal: Journal = Journal.new(),
  logged_warnings: Set<Text> = Set(),
  // Why the journal or the report is out of date, if one is.
  save_failure: Text? = none,
}

// Watches until the task is canceled, and then writes the final report. Only the waits can be
// canceled, so that stopping never looks like a file that can't be read or written.
pub fn run(folder: Path, positions: [Position], outputs: Outputs) {
  var session = tasks.uncanceled(forever, () => Session.start(folder, positions, outputs))
  while not tasks.is_canceled() {
    session.folder.wait()
    tasks.uncanceled(forever, () => session.step())
  }

  tasks.uncanceled(forever, () => session.finish())
}

// Fails if an output can't be written, since now is the time for the captain to find that out.
fn Session.start(folder: Path, positions: [Position], outputs: Outputs) -> Session {
  var session = Session { folder: LogFolder.open(folder, positions), outputs }
  with Log = edit session.journal {
    for position in positions {
      logging.info("watching", [("position", "{position.name}"), ("fast_by", "{position.fast_by}")])
    }
  }

  session.check()
  session.save(:interim)
  session
}

// During the contest, a failed save doesn't stop the watch. It's tried again at each step.
fn Session.step(edit self) {
  has_news = @folder.refresh()
  if has_news { @check() }
  if has_news or @save_failure is not none {
    @save_failure = none
    @save(:interim) catch e { @save_failure = "can't write {e}" }
  }
}

fn Session.finish(edit self) {
  @folder.stop()
  @check()
  with Log = edit @journal { logging.info("stopped", [("flags", "{@board.live.size}")]) }
  @save(:final)
}

fn Session.check(edit self) {
  events = @board.update(@folder.flags())
  warnings = Set.of(@folder.warnings())
  with Log = edit @journal {
    for warning in warnings {
      if not @logged_warnings.has(warning) { logging.warn("not checked", [("why", "{warning}")]) }
    }

    for event in events { journal.log_event(event, @board.number_of(event.flag)) }
  }

  @logged_warnings = warnings
}

// Each output is tried, even if the other fails.
fn Session.save(edit self, stage: Stage) {
  text = report.render(stage, @folder, @board, Clock.now())
  @journal.save(@outputs.journal) catch e {
    io.save(@outputs.report, text)
    fail e
  }

  io.save(@outputs.report, text)
}
