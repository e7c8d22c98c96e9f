// The command line.
import cli
import ./watch/position_log { Position }

// Watches a station's ADIF logs, and flags the contacts that break the ten-minute band-change rule
// or repeat one at another position. After the contest, press Ctrl-C for the final report.
pub data Options {
  folder: cli.File,  // the shared folder
  logs: LogNames,  // the file name of each position's log in that folder
  fast: List<(Text, Offset)>,  // how far ahead a position's clock is, as in mult.adi=90s
  slow: List<(Text, Offset)>,  // how far behind a position's clock is, as in run.adi=2m
  log: cli.File?,  // where to record each flag raised or withdrawn (default: bandwatch.log)
  report: cli.File?,  // where to write the report (default: bandwatch-report.txt)
  once: Bool,  // write the report now, without watching
}
  where every_offset_names_a_log(logs, fast + slow),
    "--fast and --slow have to name one of the LOGs",
    are_distinct((fast + slow).map(offset => offset.0)), "a LOG can have only one --fast or --slow"

pub Options is cli.Cli {
  folder as "FOLDER"
  logs as "LOG"
  fast as "--fast LOG=DURATION"
  slow as "--slow LOG=DURATION"
}

pub type LogNames = List<Text>
  where it.size > 0,
    it.all(name => is_file_name(name)), "has to be a file's name, without its folder",
    are_distinct(it), "can't be given twice"

pub type Offset = Duration where it >= 0s, "can't be negative"

fn is_file_name(name: Str) -> Bool { not (name is "" | "." | ".." or name.contains("/")) }

fn are_distinct(names: [Text]) -> Bool { Set.of(names).size == names.size }

fn every_offset_names_a_log(logs: [Text], offsets: [(Text, Offset)]) -> Bool {
  offsets.all(offset => logs.has(offset.0))
}

pub fn Options.positions(self) -> List<Position> {
  claim result.map(position => position.name) == @logs

  fast = Map.of_pairs(@fast)
  slow = Map.of_pairs(@slow)
  @logs.map(name => Position { name, fast_by: (fast.get(name) else 0s) - (slow.get(name) else 0s) })
}
