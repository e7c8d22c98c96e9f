// How times, contacts and flags are put to the captain.
import time
import ../rules/contact { Contact, Flag, Rule }

internal fn time_of_day(at: Moment) -> Text {
  time.TimeOfDay { hour, minute, second, .. } = time.time_of_day(at)
  "{hour.zero_pad(2)}:{minute.zero_pad(2)}:{second.zero_pad(2)}"
}

internal fn date_and_time(at: Moment) -> Text { "{time.date(at)} {time_of_day(at)}" }

// As Cabrillo has it, with the seconds dropped.
internal fn date_and_minute(at: Moment) -> Text {
  time.TimeOfDay { hour, minute, .. } = time.time_of_day(at)
  "{time.date(at)} {hour.zero_pad(2)}{minute.zero_pad(2)}"
}

internal fn clock(fast_by: Duration) -> Text {
  if fast_by == 0s { return "correct" }
  if fast_by > 0s { "{fast_by} fast" } else { "{-fast_by} slow" }
}

internal fn call(contact: Contact) -> Text {
  if contact.occurrence == 1 { return contact.qso.call }
  "{contact.qso.call} (copy {contact.occurrence})"
}

// What finds a contact in its logging program.
internal fn as_logged(contact: Contact) -> Text {
  "{contact.position}, {date_and_time(contact.qso.logged_at)}, {call(contact)}"
}

// `write_time` is for the time of the flag's cause.
internal fn problem(flag: Flag, write_time: fn(Moment) -> Text) -> Text {
  cause = flag.cause
  match flag.rule {
    :band_change => {
      seconds = (flag.contact.at - cause.at).seconds()
      stay = "{seconds / 60}:{(seconds % 60).zero_pad(2)}"
      "left {cause.qso.band.label} after {stay}, arrived {write_time(cause.at)}"
    }
    :duplicate => "duplicate of {cause.position} at {write_time(cause.at)}"
  }
}

internal fn totals(flags: Set<Flag>) -> Text {
  changes = flags.count(flag => flag.rule == :band_change)
  duplicates = flags.count(flag => flag.rule == :duplicate)
  changes.with_noun("early band change", "early band changes")
    + ", "
    + duplicates.with_noun("duplicate", "duplicates")
}

internal fn ignored_files(names: [Text]) -> Text {
  "Ignored, as not named at startup: {names.join(", ")}"
}
