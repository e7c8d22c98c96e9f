// The command line.
import cli
import time
import ./watch/position_log { Position }

// Watches a station's ADIF logs, and flags the contacts that break the ten-minute band-change rule
// or repeat one at another position. After the contest, press Ctrl-C for the final report.
pub data Options {
  folder: cli.File,    // the shared folder
  logs: LogNames,      // the file name of each position's log in that folder
  fast: List<Offset>,  // how far ahead a position's clock is, as in mult.adi=90s
  slow: List<Offset>,  // how far behind a position's clock is, as in run.adi=2m
  log: cli.File?,      // where to record each flag raised or withdrawn (default: bandwatch.log)
  report: cli.File?,   // where to write the report (default: bandwatch-report.txt)
  once: Bool,          // write the report now, without watching
}
  where fast.all(is_pair), "--fast takes NAME=VALUE",
    slow.all(is_pair), "--slow takes NAME=VALUE",
    fast.all(has_length), "--fast has to be a length of time, such as 250ms, 30s or 1h30m",
    slow.all(has_length), "--slow has to be a length of time, such as 250ms, 30s or 1h30m",
    every_offset_names_a_log(logs, fast + slow), "--fast and --slow have to name one of the LOGs",
    are_distinct((fast + slow).map(offset => log_of(offset))),
    "a LOG can have only one --fast or --slow"

pub Options is cli.Cli {
  folder as "FOLDER"
  logs as "LOG"
  fast as "--fast LOG=DURATION"
  slow as "--slow LOG=DURATION"
}

pub type LogNames = List<Text>
  where it.size > 0,
    it.all(name => is_file_name(name)), "has to be a file's name, without its folder",
    are_distinct(it), "can't be given twice"

// LOG=DURATION. A log's name may have `=` in it, so the length of time is what follows the last.
pub type Offset = Text

fn log_of(offset: Str) -> Str { offset.cut_last('=').0 }

fn length_of(offset: Str) -> Duration? { time.parse_duration(try offset.cut_last('=').1) }

fn is_pair(offset: Str) -> Bool { offset.contains("=") and not log_of(offset).is_empty() }

fn has_length(offset: Str) -> Bool { length_of(offset) is some(length) and length >= 0s }

fn is_file_name(name: Str) -> Bool { not (name is "" | "." | ".." or name.contains("/")) }

fn are_distinct(names: [Text]) -> Bool { Set.of(names).size == names.size }

fn every_offset_names_a_log(logs: [Text], offsets: [Offset]) -> Bool {
  offsets.all(offset => logs.has(log_of(offset)))
}

pub fn Options.positions(self) -> List<Position> {
  claim result.map(position => position.name) == @logs

  @logs.map(name => Position { name, fast_by: length_for(name, @fast) - length_for(name, @slow) })
}

fn length_for(log: Str, offsets: [Offset]) -> Duration {
  offset = offsets.first_where(offset => log_of(offset) == log) else return 0s
  length_of(offset) else panic("Options checks each length")
}
