// The shared folder. Only the logs that the captain named are ever read from it, so a temporary
// copy can't be taken for one, whatever it's called.
pub module

import file_watch { TreeWatch }
import io
import system
import tasks
import unix
import ../logs/adif
import ../rules/contact { Contact, Flag }
import ../rules/station
import ./position_log { Position, PositionLog, Reading }
import ./saving { Writer }

// A save is a burst of events. This lets most of them end before the file is read.
const read_delay = 200ms

// Linux doesn't report what another machine writes to a network share, so each log's size and time
// are also compared this often.
const sweep_interval = 2s

// How long the last saves of the contest have to settle.
const closing_time = position_log.long_patience + 5s

pub type LogFile {
  pub readonly log: PositionLog,
  read_at: MonotonicTime?,  // when it next has to be read, if it does
  writer: Writer = Writer.new(),
}

pub type LogFolder {
  pub readonly path: Path,
  extra_fields: List<Text>,  // what's read from each record for the Cabrillo entry
  pub readonly files: List<LogFile>,
  // The other files that are named like ADIF logs. Most are temporary copies, but the captain needs
  // to see if one is a position that was left off the command line.
  pub readonly ignored: List<Text> = [],
  watch: TreeWatch?,
  sweep_at: MonotonicTime,
  stopped_at: MonotonicTime? = none,
}
  // No file joins or leaves the logs that were named at startup.
  claim every method { @watches(old @path, (old self).positions()) }

// Starts watching, and reads every log. Only the folder itself has to be there.
pub fn LogFolder.open(path: Path, positions: [Position], extra_fields: [Text] = []) -> LogFolder {
  claim before io.read(read, _) { is_log(read, path, positions) }
  claim if succeeds { result.watches(path, positions) }

  _ = io.list_names(path)

  now = Clock.monotonic()
  files = positions.map(position => LogFile { log: PositionLog.new(position), read_at: now })
  var folder = LogFolder { path, extra_fields, files, watch: none, sweep_at: now }
  _ = folder.refresh()
  folder
}

pub spec fn is_log(path: Path, folder: Path, positions: [Position]) -> Bool {
  any position in positions { identical(path, log_path(folder, position.name)) }
}

spec fn LogFolder.positions(self) -> [Position] { @files.map(file => file.log.position) }

pub spec fn LogFolder.watches(self, path: Path, positions: [Position]) -> Bool {
  identical(@path, path) and @positions() == positions
}

pub fn LogFolder.contacts(self) -> List<Contact> { @files.flat_map(file => file.log.contacts) }

pub fn LogFolder.flags(self) -> List<Flag> { station.check(@contacts()) }

pub fn LogFolder.warnings(self) -> List<Text> {
  claim every file in @files {
    every warning in file.log.warnings { result.has(warning) }
  }

  var warnings = List<Text>()
  for file in @files {
    warnings.extend(file.log.warnings)
    if @stopped_at is some(time) and file.is_being_saved(time) {
      outcome = if file.log.is_in_doubt() {
        "an earlier version is checked"
      } else {
        "its newest contacts may not be checked"
      }

      warnings.push("{file.log.position.name} was still changing, so {outcome}")
    }
  }

  warnings
}

// Waits until there may be something for `refresh` to do, or the task is canceled.
pub fn LogFolder.wait(edit self) {
  var wake_at = @sweep_at
  for file in @files { wake_at = min(wake_at, file.read_at else wake_at) }
  time_left = max(wake_at - Clock.monotonic(), 0s)

  if edit @watch is some(watch) {
    changes = tasks.limit_waits(time_left, () => {
      watch.next_skipping((name, _) => not has_log(@files, name))
    }) catch _ {
      // The sweeps find every change meanwhile, and start a new watch when they can.
      @watch = none
      return
    }

    for change in changes else [] { @note(change) }
  } else {
    _ = tasks.sleep(time_left)
  }
}

fn has_log(files: [LogFile], name: [u8]) -> Bool { files.any(file => file.is_named(name)) }

fn LogFolder.note(edit self, change: unix.Change) {
  now = Clock.monotonic()
  if change.kind is :watch_ended { @watch = none }

  for edit file in @files {
    is_this_file = file.is_named(change.name)
    match change.kind {
      :events_lost | :watch_ended => file.note_change(now, is_closed: false)
      :closed_after_write | :moved_here => if is_this_file {
        file.note_change(now, is_closed: true)
      }
      :created | :written | :removed | :moved_away => if is_this_file {
        file.note_change(now, is_closed: false)
      }
      :metadata_changed | :unreadable => if is_this_file {
        file.note_change(now, file.writer.is_closed)
      }
    }
  }
}

// Reads the logs that have changed. Returns true if the contacts, the warnings or the ignored files
// now differ.
pub fn LogFolder.refresh(edit self) -> Bool {
  claim before io.read(read, _) { is_log(read, old @path, (old self).positions()) }

  // No change to a log goes unannounced.
  claim result or every i in 0..@files.size {
    @files[i].log.contacts == (old @files)[i].log.contacts
      and @files[i].log.warnings == (old @files)[i].log.warnings
  }

  var has_news = false
  if Clock.monotonic() >= @sweep_at {
    @sweep()
    has_news = @list_ignored()
  }

  for edit file in @files {
    if file.read_at is some(time) and time <= Clock.monotonic() {
      if file.reread(@path, @extra_fields) { has_news = true }
    }
  }

  has_news
}

fn LogFolder.sweep(edit self) {
  now = Clock.monotonic()
  @sweep_at = now + sweep_interval
  if @watch is none {
    @watch = file_watch.watch_tree_filtered(
      @path,
      [],
      (name, _) => not has_log(@files, name),
    ) catch _ {
      none
    }
  }

  for edit file in @files {
    // A log in doubt may not be due for ten seconds, and its save could end long before that.
    if file.read_at is some(time) and time <= now + read_delay { continue }

    // A log that's missing or failing is tried again each time, and the read reports why.
    stat = io.stat(file.path_in(@path)) catch _ { none }
    if stat is none or stat != file.writer.last_stat { file.note_change(now, is_closed: false) }
  }
}

// Returns true if the list has changed.
fn LogFolder.list_ignored(edit self) -> Bool {
  // If the folder can't be listed, the last list stands.
  names = io.list_names(@path) catch _ { return false }
  ignored = names.filter(name => {
    has_log_ending(name) and not @files.any(file => file.log.position.name == name)
  })

  replace(edit @ignored, ignored) != @ignored
}

// Reads every log a last time, and waits for any save that's under way.
pub fn LogFolder.stop(edit self) {
  claim before io.read(read, _) { is_log(read, old @path, (old self).positions()) }

  began = Clock.monotonic()

  // The sweep comes first, so that a log which has changed unreported doesn't count as closed.
  @sweep()
  _ = @list_ignored()
  for edit file in @files { file.read_at = began }

  loop {
    now = Clock.monotonic()
    _ = @refresh()
    if now >= began + closing_time or not @files.any(file => file.is_being_saved(now)) {
      @stopped_at = now
      return
    }

    // A save may go on at the last moment, so each log is read again when its time is up.
    for edit file in @files {
      if file.writer.may_resume_until(file.log) is some(time) and now < time { file.read_by(time) }
    }

    @wait()
  }
}

fn LogFile.is_being_saved(self, now: MonotonicTime) -> Bool { @writer.is_saving(@log, now) }

fn LogFile.is_named(self, name: [u8]) -> Bool {
  system.decode_file_name(name) == @log.position.name
}

// A log that the captain didn't name is known by this alone.
pub fn has_log_ending(name: [u8]) -> Bool {
  lower = name.lower_ascii()
  lower.ends_with(".adi") or lower.ends_with(".adif")
}

pub fn log_path(folder: Path, name: Str) -> Path { "{folder}/{name}" }

pub fn LogFile.path_in(self, folder: Path) -> Path { log_path(folder, @log.position.name) }

// Later changes don't put the read off, so a log that never rests is still checked.
fn LogFile.note_change(edit self, now: MonotonicTime, is_closed: Bool) {
  @writer.note_change(is_closed)
  @read_by(now + read_delay)
}

fn LogFile.read_by(edit self, time: MonotonicTime) { @read_at = min(@read_at else time, time) }

// Returns true if the log now has different contacts or warnings.
fn LogFile.reread(edit self, folder: Path, extra_fields: [Text]) -> Bool {
  (reading, stat) = read_log(@path_in(folder), extra_fields)
  now = Clock.monotonic()
  @writer.note_reading(reading, stat, now)
  outcome = @log.offer(reading, @writer.is_closed, now)
  @read_at = if outcome is :read_again_at(time) { time } else { none }
  outcome == :believed
}

fn read_log(file: Path, extra_fields: [Text]) -> (Reading, io.Stat?) {
  {
    stat = io.stat(file) else return (:missing, none)

    // Reading a named pipe could wait forever.
    if stat.kind is not :file { return (:unreadable("not a file"), stat) }
    (:parsed(adif.parse(io.read(file), extra_fields)), stat)
  } catch e {
    (if e.reason is :missing { :missing } else { :unreadable("{e.reason}") }, none)
  }
}
