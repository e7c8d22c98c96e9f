// The report that the captain reviews before submitting the logs.
import printf
import unicode
import ../rules/board { Board }
import ../rules/contact { Contact, Ruling }
import ../rules/hours { Hours }
import ../watch/log_folder { LogFolder }
import ./cabrillo { Draft }
import ./wording

pub table Stage | title: Str {
  interim       | "Interim report"
  final         | "Final report"
}

pub fn render(stage: Stage, folder: LogFolder, board: Board, now: Moment) -> Text {
  var text = "{stage.title}, {wording.date_and_time(now)} UTC\n{wording.totals(board.live)}\n\n"
  text.add(positions_table(folder, board))
  if not folder.ignored.is_empty() {
    text.add("\n{printf.replace_control_chars(wording.ignored_files(folder.ignored))}\n")
  }

  warnings = folder.warnings()
  if not warnings.is_empty() { text.add("\n") }
  for warning in warnings {
    text.add("Warning: {printf.replace_control_chars(warning)}\n")
  }

  if not board.live.is_empty() { text.add("\n{flags_table(board)}") }
  text
}

fn positions_table(folder: LogFolder, board: Board) -> Text {
  var rows: List<List<Text>> = [["Position", "Clock", "Contacts", "Flags"]]
  for file in folder.files {
    log = file.log
    name = log.position.name
    flags = board.live.count(flag => flag.contact.position == name)
    rows.push([name, wording.clock(log.position.fast_by), "{log.contacts.size}", "{flags}"])
  }

  unicode.format_table(rows, [:left, :left, :right, :right])
}

fn flags_table(board: Board) -> Text {
  var rows: List<List<Text>> = [["Flag"] + contact_columns + ["Mode", "Problem"]]
  for flag in board.live {
    var row = contact_cells(flag.contact)
    row.insert(0, "{board.number_of(flag)}")
    row.push(flag.contact.qso.mode)
    row.push(wording.problem(flag, wording.date_and_time))
    rows.push(row)
  }

  unicode.format_table(rows, [:right])
}

// When an entry was asked for, the report ends with one of these two.

pub fn entry_sections(draft: Draft, hours: Hours) -> Text {
  struck_columns = contact_columns + ["Could change band from"]
  struck = rulings_section("Struck from the entry", struck_columns, draft.struck)
  if not hours.is_limited() { return struck }
  struck + rulings_section("Outside the contest", contact_columns, draft.outside)
}

pub fn no_entry_section(reasons: [Text]) -> Text {
  var text = "\nNo entry was written\n"
  for reason in reasons { text.add("{printf.replace_control_chars(reason)}\n") }
  text
}

fn rulings_section(title: Str, columns: List<Text>, rulings: [Ruling]) -> Text {
  heading = "\n{title}: {rulings.size}\n"
  if rulings.is_empty() { return heading }

  var rows: List<List<Text>> = [columns]
  for Ruling { contact, verdict } in rulings {
    var cells = contact_cells(contact)
    if verdict is :struck(held_until) { cells.push(wording.date_and_time(held_until)) }
    rows.push(cells)
  }

  heading + unicode.format_table(rows, [])
}

// The time as it was logged is there for finding the contact in the logging program.
const contact_columns: List<Text> = ["Corrected time", "Logged as", "Position", "Call", "Band"]

fn contact_cells(contact: Contact) -> List<Text> {
  [
    wording.date_and_time(contact.at),
    wording.time_of_day(contact.qso.logged_at),
    contact.position,
    wording.call(contact),
    contact.qso.band.label,
  ]
}
