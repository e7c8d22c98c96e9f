// The watcher's own log. It's called the journal here, to tell it from the positions' logs.
import io
import logging
import system
import ../rules/board { Action, Event }
import ./wording

// Keeps each line until it has been saved, so that none is lost while the disk is full.
pub type Journal { unsaved: Text = "" }

pub Journal is Log {
  fn is_enabled(self, _level: system.LogLevel) -> Bool { true }
  fn record(edit self, record: system.LogRecord) { @line(record.text()) }
  fn line(edit self, line: LogLine) { @unsaved.add("{Clock.now()} {line}\n") }
}

pub fn Journal.new() -> Journal { Journal {} }

pub fn Journal.save(edit self, file: Path) {
  if @unsaved.is_empty() { return }
  io.append_lines(file, @unsaved, wait: 1s)
  @unsaved = ""
}

table level_of(action: Action) -> logging.Level {
  :raised or :restored => :warn
  :withdrawn           => :info
}

pub fn log_event(event: Event, number: Int) {
  flag = event.flag
  logging.log(level_of(event.action), "flag {number} {event.action.name}", [
    ("rule", "{flag.rule.name}"),
    ("position", "{flag.contact.position}"),
    ("at", "{wording.date_and_time(flag.contact.at)}"),
    ("call", "{wording.call(flag.contact)}"),
    ("band", "{flag.contact.qso.band.label}"),
    ("mode", "{flag.contact.qso.mode}"),
    ("cause_position", "{flag.cause.position}"),
    ("cause_at", "{wording.date_and_time(flag.cause.at)}"),
    ("cause_call", "{wording.call(flag.cause)}"),
    ("cause_band", "{flag.cause.qso.band.label}"),
    ("cause_mode", "{flag.cause.qso.mode}"),
  ])
}
