// The command line.
import cli
import time
import unicode
import ./output/cabrillo { Form }
import ./paths/output_paths { Outputs }
import ./rules/hours { Hours }
import ./watch/position_log { Position }

// Watches a station's ADIF logs, and flags the contacts that break the ten-minute band-change rule
// or repeat one at another position. After the contest, press Ctrl-C for the final report.
pub data Options {
  folder: cli.File,  // the shared folder
  logs: LogNames,  // the file name of each position's log in that folder
  fast: List<Offset>,  // how far ahead a position's clock is, as in mult.adi=90s
  slow: List<Offset>,  // how far behind a position's clock is, as in run.adi=2m
  log: cli.File?,  // where to record each flag raised or withdrawn (default: bandwatch.log)
  report: cli.File?,  // where to write the report (default: bandwatch-report.txt)
  once: Bool,  // write the report now, without watching
  cabrillo: cli.FileOrDash?,  // with --once, where to write the entry
  call: Callsign?,  // the station's callsign, for the entry
  header: List<Header>,  // a line for the entry, as in "CONTEST: CQ-WW-CW"
  sent: FieldNames?,  // the ADIF fields that were sent (default: RST_SENT,STX_STRING)
  received: FieldNames?,  // the ADIF fields that were received (default: RST_RCVD,SRX_STRING)
  start: Minute?,  // the contest's first minute in UTC, for the entry, as in 2027-01-09T12:00
  end: Minute?,  // the contest's last minute in UTC, for the entry, as in 2027-01-10T11:59
}
  where fast.all(is_pair), "--fast takes NAME=VALUE",
    slow.all(is_pair), "--slow takes NAME=VALUE",
    fast.all(has_length), "--fast has to be a length of time, such as 250ms, 30s or 1h30m",
    slow.all(has_length), "--slow has to be a length of time, such as 250ms, 30s or 1h30m",
    every_offset_names_a_log(logs, fast + slow), "--fast and --slow have to name one of the LOGs",
    are_distinct((fast + slow).map(offset => log_of(offset))),
    "a LOG can have only one --fast or --slow",
    cabrillo is none or once, "--cabrillo needs --once",
    cabrillo is none or call is not none, "--cabrillo needs --call",
    cabrillo is not none or (start is none and end is none), "--start and --end need --cabrillo",
    are_in_order(start, end), "--end can't be before --start",
    cabrillo is not none
      or (call is none and header.is_empty() and sent is none and received is none),
    "--call, --header, --sent and --received need --cabrillo"

pub Options is cli.Cli {
  folder as "FOLDER"
  logs as "LOG"
  fast as "--fast LOG=DURATION"
  slow as "--slow LOG=DURATION"
  cabrillo as "--cabrillo FILE"
  call as "--call CALL"
  header as "--header LINE"
  sent as "--sent FIELDS"
  received as "--received FIELDS"
  start as "--start TIME"
  end as "--end TIME"
}

pub type LogNames = List<Text>
  where it.size > 0,
    it.all(name => is_file_name(name)), "has to be a file's name, without its folder",
    are_distinct(it), "can't be given twice"

// LOG=DURATION. A log's name may have `=` in it, so the length of time is what follows the last.
pub type Offset = Text

fn log_of(offset: Str) -> Str { offset.cut_last('=').0 }

fn length_of(offset: Str) -> Duration? { time.parse_duration(try offset.cut_last('=').1) }

fn is_pair(offset: Str) -> Bool { offset.contains("=") and not log_of(offset).is_empty() }

fn has_length(offset: Str) -> Bool { length_of(offset) is some(length) and length >= 0s }

fn is_file_name(name: Str) -> Bool { not (name is "" | "." | ".." or name.contains("/")) }

fn are_distinct(names: [Text]) -> Bool { Set.of(names).size == names.size }

fn every_offset_names_a_log(logs: [Text], offsets: [Offset]) -> Bool {
  offsets.all(offset => logs.has(log_of(offset)))
}

pub fn Options.positions(self) -> List<Position> {
  claim result.map(position => position.name) == @logs

  @logs.map(name => Position { name, fast_by: length_for(name, @fast) - length_for(name, @slow) })
}

fn length_for(log: Str, offsets: [Offset]) -> Duration {
  offset = offsets.first_where(offset => log_of(offset) == log) else return 0s
  length_of(offset) else panic("Options checks each length")
}

pub fn Options.outputs(self) -> Outputs {
  Outputs {
    journal: @log?.path() else "bandwatch.log",
    report: @report?.path() else "bandwatch-report.txt",
  }
}

pub type Callsign = Text where is_callsign(it), "has to be letters, digits and /"

fn is_callsign(text: Str) -> Bool {
  not text.is_empty() and text.bytes.all(byte => byte.is_letter() or byte.is_digit() or byte == '/')
}

pub type Header = Text
  where is_tagged(it), "has to be \"TAG: text\", with a TAG of capitals, digits and hyphens",
    is_one_line(it), "has to be one line of text, with no control characters",
    not cabrillo.own_tags.has(it.cut(':').0), "can't have a tag that the watcher writes itself"

fn is_tagged(line: Str) -> Bool {
  (tag, some(text)) = line.cut(':') else return false
  is_tag = not tag.is_empty() and tag.bytes.all(byte => byte is 'A'..='Z' | '0'..='9' | '-')
  is_tag and (text.is_empty() or text.starts_with(" "))
}

fn is_one_line(text: Str) -> Bool {
  text.chars.all(char => char == '\t' or not char.is_unsafe_to_print())
}

pub type FieldNames = Text
  where not names_in(it).has(""), "has to be ADIF fields, with commas between and none empty"

fn names_in(list: Str) -> List<Text> {
  list.split(',').map(name => unicode.trim(name).upper_ascii())
}

pub type Minute = Text
  where parse_minute(it) is not none,
    "has to be a date and time that exist, in the form 2027-01-09T12:00"

fn parse_minute(text: Str) -> Moment? {
  (date, some(time_of_day)) = text.cut('T') else return none
  if time_of_day.size != "12:00".size { return none }
  (try time.Date.parse(date)).at(try time.TimeOfDay.parse(time_of_day))
}

fn start_of(minute: Minute) -> Moment { parse_minute(minute) else panic("a Minute is valid") }

fn are_in_order(start: Minute?, end: Minute?) -> Bool {
  (some(first), some(last)) = (start, end) else return true
  start_of(first) <= start_of(last)
}

// Returns none if no entry was asked for.
pub fn Options.form(self) -> Form? {
  Form {
    call: (try @call).upper_ascii(),
    headers: @header.map(line => copy line),
    sent: names_in(@sent else "RST_SENT,STX_STRING"),
    received: names_in(@received else "RST_RCVD,SRX_STRING"),
    hours: Hours {
      first_minute: @start.map(minute => start_of(minute)),
      last_minute: @end.map(minute => start_of(minute)),
    },
  }
}
