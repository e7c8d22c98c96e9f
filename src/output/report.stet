// The report that the captain reviews before submitting the logs.
import printf
import unicode
import ../rules/board { Board }
import ../rules/contact { Contact, Ruling }
import ../rules/hours { Hours }
import ../watch/log_folder { LogFolder }
import ./cabrillo { Draft }
import ./wording

pub table Stage | title: Str {
  interim       | "Interim report"
  final         | "Final report"
}

pub fn render(stage: Stage, folder: LogFolder, board: Board, now: Moment) -> Text {
  var text = "{stage.title}, {wording.date_and_time(now)} UTC\n{wording.totals(board.live)}\n\n"
  text.add(positions_table(folder, board))
  if not folder.ignored.is_empty() {
    text.add("\n{printf.replace_control_chars(wording.ignored_files(folder.ignored))}\n")
  }

  warnings = folder.warnings()
  if not warnings.is_empty() { text.add("\n") }
  for warning in warnings {
    text.add("Warning: {printf.replace_control_chars(warning)}\n")
  }

  if not board.live.is_empty() { text.add("\n{flags_table(board)}") }
  text
}

fn positions_table(folder: LogFolder, board: Board) -> Text {
  var rows: List<List<Text>> = [["Position", "Clock", "Contacts", "Flags"]]
  for file in folder.files {
    log = file.log
    name = log.position.name
    flags = board.live.count(flag => flag.contact.position == name)
    rows.push([name, wording.clock(log.position.fast_by), "{log.contacts.size}", "{flags}"])
  }

  unicode.format_table(rows, [:left, :left, :right, :right])
}

// The time as it was logged is there for finding the contact in the logging program.
fn flags_table(board: Board) -> Text {
  var rows: List<List<Text>> = [
    ["Flag", "Corrected time", "Logged as", "Position", "Call", "Band", "Mode", "Problem"],
  ]
  for flag in board.live {
    contact = flag.contact
    rows.push([
      "{board.number_of(flag)}",
      wording.date_and_time(contact.at),
      wording.time_of_day(contact.qso.logged_at),
      contact.position,
      wording.call(contact),
      contact.qso.band.label,
      contact.qso.mode,
      wording.problem(flag, wording.date_and_time),
    ])
  }

  unicode.format_table(rows, [:right])
}

// When an entry was asked for, the report ends with one of these two.

pub fn entry_sections(draft: Draft, hours: Hours) -> Text {
  struck = struck_section(draft.struck)
  if hours.is_limited() { struck + outside_section(draft.outside) } else { struck }
}

pub fn no_entry_section(reasons: [Text]) -> Text {
  var text = "\nNo entry was written\n"
  for reason in reasons { text.add("{printf.replace_control_chars(reason)}\n") }
  text
}

fn struck_section(struck: [Ruling]) -> Text {
  heading = "\nStruck from the entry: {struck.size}\n"
  if struck.is_empty() { return heading }

  var rows: List<List<Text>> = [contact_columns + ["Could change band from"]]
  for Ruling { contact, verdict } in struck {
    :struck(held_until) = verdict else panic("the contact is struck")
    rows.push(contact_cells(contact) + [wording.date_and_time(held_until)])
  }

  heading + unicode.format_table(rows, [])
}

fn outside_section(outside: [Ruling]) -> Text {
  heading = "\nOutside the contest: {outside.size}\n"
  if outside.is_empty() { return heading }

  var rows: List<List<Text>> = [contact_columns]
  for ruling in outside { rows.push(contact_cells(ruling.contact)) }
  heading + unicode.format_table(rows, [])
}

const contact_columns: List<Text> = ["Corrected time", "Logged as", "Position", "Call", "Band"]

fn contact_cells(contact: Contact) -> List<Text> {
  [
    wording.date_and_time(contact.at),
    wording.time_of_day(contact.qso.logged_at),
    contact.position,
    wording.call(contact),
    contact.qso.band.label,
  ]
}
