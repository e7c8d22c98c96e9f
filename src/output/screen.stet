// The live list on standard output.
import io
import printf
import tasks
import unicode
import ../rules/board { Board, Event }
import ../rules/contact { Flag }
import ../watch/log_folder { LogFolder }
import ./wording

// How long the watch waits for a screen that isn't being read, as after Ctrl-S.
const patience = 100ms

// A terminal is redrawn in place. Anything else gets a line for each change.
pub type Screen {
  is_terminal: Bool,
  piece_size: Int,
  drawn: Text = "",
  unprinted: List<u8> = [],
  // Whether it was still taking bytes in its last turn, and has more to come.
  pub readonly is_catching_up: Bool = false,
}

pub fn Screen.new() -> Screen {
  is_terminal = Terminal.is_terminal(:output)
  Screen { is_terminal, piece_size: whole_write_size(is_terminal) }
}

// How much can be written with no risk of giving up halfway. The runtime counts that as lost output
// and exits with 101, even if the rest follows. A terminal or a socket can stall after any byte,
// but a pipe takes 4,096 whole or not at all, and a file doesn't stall.
fn whole_write_size(is_terminal: Bool) -> Int {
  if is_terminal { return 1 }
  stat = io.stat("/dev/stdout") catch _ { none }
  if stat?.kind is some(:socket) { 1 } else { 4096 }
}

pub fn Screen.announce(edit self, event: Event, number: Int) {
  @add_line("{event.action.name} {flag_row(event.flag, number).join(" ")}")
}

pub fn Screen.warn(edit self, warning: Str) { @add_line("Warning: {warning}") }

fn Screen.add_line(edit self, line: Str) {
  if not @is_terminal { @unprinted.extend("{printf.replace_control_chars(line)}\n") }
}

// Call this often, since it's also what notices that the terminal was resized, and what
// lets a slow reader catch up.
pub fn Screen.show(edit self, folder: LogFolder, board: Board, warnings: [Text]) {
  tasks.limit_waits(patience, () => {
    @print()
    if @is_terminal and @unprinted.is_empty() { @draw(folder, board, warnings) }
  })
}

fn Screen.draw(edit self, folder: LogFolder, board: Board, warnings: [Text]) {
  (columns, rows) = match Terminal.size(:output) {
    :ok(columns, rows) if columns > 0 and rows > 0 => (columns, rows)
    else => (80, 24)
  }

  // The last row and column are left free, so that the terminal never scrolls or wraps.
  lines = frame(folder, board, warnings, rows - 1).map(line => {
    "{unicode.truncate(printf.replace_control_chars(line), columns - 1)}{erase_rest_of_line}\n"
  })

  drawing = "{go_home}{lines.join("")}{erase_rest_of_screen}"
  if drawing != @drawn { @unprinted.extend(drawing) }
  @drawn = drawing
  @print()
}

// Prints a line below the list, where it stays until the next `show`. It waits for the reader.
pub fn Screen.say(edit self, line: Str) {
  @unprinted.extend("{printf.replace_control_chars(line)}\n")
  @drawn = ""
  @print()
}

const go_home = "\u{1b}[H"
const erase_rest_of_line = "\u{1b}[K"
const erase_rest_of_screen = "\u{1b}[J"

// Writes until the task's time is up, and keeps the rest for next time.
fn Screen.print(edit self) {
  var printed = 0
  for piece in @unprinted.chunks(@piece_size) {
    match Stdout.write_unbuffered(piece, 0) {
      :done => printed += piece.size
      :torn(size) => {
        printed += size
        break
      }
      :timed_out | :canceled => break
      // The journal and the report have everything, so losing the screen mustn't stop the watch.
      :failed(_) | :malformed => {
        printed = @unprinted.size
        break
      }
    }
  }

  @is_catching_up = 0 < printed < @unprinted.size
  @unprinted.remove_range(0, printed)
}

fn frame(folder: LogFolder, board: Board, warnings: [Text], height: Int) -> List<Text> {
  counts = folder.files.map(file => "{file.log.position.name} {file.log.contacts.size}")
  var lines: List<Text> = [
    "{wording.totals(board.live)} (Ctrl-C stops, and writes the final report)",
    "Contacts: {counts.join(", ")}",
  ]
  if not folder.ignored.is_empty() { lines.push(wording.ignored_files(folder.ignored)) }

  // Warnings get up to a third of the screen, so that they can't push the flags off it.
  shown_warnings = fitting(warnings.size, height / 3)
  for warning in warnings[..shown_warnings] { lines.push("Warning: {warning}") }
  if shown_warnings < warnings.size { lines.push(more(warnings.size - shown_warnings)) }

  if not board.live.is_empty() {
    lines.push("")
    lines.append(newest_flags(board, height - lines.size - 1))
  }

  lines.truncate(height)
  lines
}

// Returns a heading, and the newest flags in up to `room` more lines.
fn newest_flags(board: Board, room: Int) -> List<Text> {
  total = board.live.size
  shown = fitting(total, room)
  var rows: List<List<Text>> = [["#", "UTC", "Position", "Call", "Band", "Mode", "Problem"]]
  for i in reverse total - shown..total {
    flag = board.live.key_at(i)
    rows.push(flag_row(flag, board.number_of(flag)))
  }

  table = unicode.format_table(rows, [:right])
  var lines: List<Text> = table.lines().map(line => copy line)
  if shown < total { lines.push(more(total - shown)) }
  lines
}

// How many of `count` items to show in `room` lines. If some are left out, a line goes to say so.
fn fitting(count: Int, room: Int) -> Int {
  if count <= room { count } else { max(room - 1, 0) }
}

fn more(count: Int) -> Text { "… and {count} more in the report" }

fn flag_row(flag: Flag, number: Int) -> List<Text> {
  contact = flag.contact
  [
    "{number}",
    wording.time_of_day(contact.at),
    contact.position,
    wording.call(contact),
    contact.qso.band.label,
    contact.qso.mode,
    wording.problem(flag, wording.time_of_day),
  ]
}
