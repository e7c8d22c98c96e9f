// The loop that runs for the whole contest.
import io
import logging
import tasks
import ./output/journal { Journal }
import ./output/report { Stage }
import ./output/screen { Screen }
import ./paths/output_paths { Outputs, protect_logs }
import ./rules/board { Board }
import ./rules/contact { Flag }
import ./watch/log_folder { LogFolder, is_log }
import ./watch/position_log { Position }

// A screen that nobody is reading mustn't keep the program from ending.
const screen_timeout = 2s

// How soon a screen that's catching up gets its next turn.
const screen_pause = 10ms

type Session {
  folder: LogFolder,
  outputs: Outputs,
  screen: Screen,
  board: Board = Board.new(),
  journal: Journal = Journal.new(),
  warnings: Set<Text> = Set(),
  // Why the journal or the report is out of date, if one is.
  save_failure: Text? = none,
}

// Watches until the task is canceled, and then writes the final report. Only the waits and the
// screen can be canceled, so that stopping never looks like a file that can't be read or written.
pub fn run(folder: Path, positions: [Position], outputs: Outputs) {
  claim before io.read(path, _) { is_log(path, folder, positions) }

  var session = tasks.uncanceled(forever, () => Session.start(folder, positions, outputs))
  while not tasks.is_canceled() {
    // So each step reads only the logs that were named.
    invariant session.folder.watches(folder, positions)

    session.show()
    if session.screen.is_catching_up {
      tasks.limit_waits(screen_pause, () => session.folder.wait())
    } else {
      session.folder.wait()
    }

    tasks.uncanceled(forever, () => session.step())
  }

  tasks.uncanceled(screen_timeout, () => session.screen.say("Reading the logs a last time…"))
  tasks.uncanceled(forever, () => session.finish())
  tasks.uncanceled(screen_timeout, () => {
    session.show()
    session.screen.say("The final report is in {outputs.report.display()}")
  })
}

// Fails if an output can't be written, since now is the time for the captain to find that out.
fn Session.start(folder: Path, positions: [Position], outputs: Outputs) -> Session {
  var session = Session { folder: LogFolder.open(folder, positions), outputs, screen: Screen.new() }
  with Log = edit session.journal {
    for position in positions {
      logging.info("watching", [("position", "{position.name}"), ("fast_by", "{position.fast_by}")])
    }
  }

  session.check()
  session.save(:interim)
  session
}

// During the contest, a failed save doesn't stop the watch. It's tried again at each step.
fn Session.step(edit self) {
  claim after LogFolder.refresh returned true { Session.check called }

  has_news = @folder.refresh()
  if has_news { @check() }
  if has_news or @save_failure is not none {
    last_failure = @save_failure.take()
    @save(:interim) catch e {
      failure = "can't write {e}"
      if last_failure != failure { @screen.warn(failure) }
      @save_failure = failure
    }
  }
}

fn Session.show(edit self) {
  var warnings = @warnings.keys()
  if @save_failure is some(failure) { warnings.insert(0, failure) }
  @screen.show(@folder, @board, warnings)
}

fn Session.finish(edit self) {
  // The final report is of the logs' last reading.
  claim before Session.save(_, _) { Session.check called }
  claim before Session.check(_) { LogFolder.stop called }

  @folder.stop()
  @check()
  with Log = edit @journal { logging.info("stopped", [("flags", "{@board.live.size}")]) }
  @save(:final)
  @save_failure = none
}

fn Session.check(edit self) {
  claim every flag: Flag { @board.live.has(flag) == @folder.flags().has(flag) }

  // Each change to the live list is logged, and nothing else is.
  claim any Board.update returned events {
    journal.log_event.calls.size == events.size
      and every event in events { journal.log_event(event, _) called }
  }

  events = @board.update(@folder.flags())
  warnings = Set.of(@folder.warnings())
  with Log = edit @journal {
    for warning in warnings {
      if @warnings.has(warning) { continue }
      logging.warn("not checked", [("why", "{warning}")])
      @screen.warn(warning)
    }

    for event in events {
      invariant journal.log_event.calls.size == events.size - _rest.size()
      invariant every done in events { _rest.has(done) or journal.log_event(done, _) called }

      number = @board.number_of(event.flag)
      journal.log_event(event, number)
      @screen.announce(event, number)
    }
  }

  @warnings = warnings
}

// Each output is tried, even if the other fails.
fn Session.save(edit self, stage: Stage) {
  @save_journal() catch e {
    @save_report(stage)
    fail e
  }

  @save_report(stage)
}

fn Session.save_journal(edit self) {
  protect_logs(@folder, @outputs.journal)
  @journal.save(@outputs.journal)
}

fn Session.save_report(self, stage: Stage) {
  text = report.render(stage, @folder, @board, Clock.now())
  protect_logs(@folder, @outputs.report)
  io.save(@outputs.report, text)
}
