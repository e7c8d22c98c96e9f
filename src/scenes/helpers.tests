// What the scenes share. A scene runs the real main on a simulated machine.
pub module

import io
import tasks
import extra/tui
import server/scenarios {
  CommandResult, HostProcess, becomes_true, main_host, read_file, run_command, start_command,
  write_file,
}
import ../logs/samples { adif_log, adif_records, contest_record }
import ../main

// The station.

// run.adi leaves 20m too soon, and mult.adi repeats K1ABC.
pub const run_log: Text = adif_log(["1200 K1ABC 20m", "1205 G4XY 40m"])
pub const mult_log: Text = adif_log(["1201 k1abc 20m"])

pub fn on_machine(scene: fn()) { scenarios.run(main.main, autostart: false, scene) }

pub fn at_station(scene: fn()) {
  on_machine(() => {
    write_file("logs/run.adi", run_log)
    write_file("logs/mult.adi", mult_log)
    scene()
  })
}

// Runs `scene` with the watcher running, once it has found the two flags.
pub fn while_watching(scene: fn(HostProcess)) {
  at_station(() => {
    watcher = start_command("logs run.adi mult.adi")
    expect becomes_true(1s, () => read_file("bandwatch-report.txt") is not none)
    expect has_both_flags()
    scene(watcher)
  })
}

pub const to_entry = "--once --call W1AW --cabrillo"

pub const restless_log: Text = [
  "120000 K1A 20m",
  "120200 K2B 40m",
  "120300 K3C 20m",
  "120500 K4D 40m",
  "120959 K5E 40m",
  "121000 K6F 40m",
  "121600 K7G 15m",
  "122000 K8H 15m",
  "123000 K9I 10m",
]
  .map(contact => contest_record(contact))
  .join("")

pub const restless_entry = """
  START-OF-LOG: 3.0
  CALLSIGN: W1AW
  QSO: 14000 CW 2027-01-09 1200 W1AW 599 5 K1A 599 4 0
  X-QSO: 7000 CW 2027-01-09 1202 W1AW 599 5 K2B 599 4 0
  QSO: 14000 CW 2027-01-09 1203 W1AW 599 5 K3C 599 4 0
  X-QSO: 7000 CW 2027-01-09 1205 W1AW 599 5 K4D 599 4 0
  X-QSO: 7000 CW 2027-01-09 1209 W1AW 599 5 K5E 599 4 0
  QSO: 7000 CW 2027-01-09 1210 W1AW 599 5 K6F 599 4 0
  X-QSO: 21000 CW 2027-01-09 1216 W1AW 599 5 K7G 599 4 0
  QSO: 21000 CW 2027-01-09 1220 W1AW 599 5 K8H 599 4 0
  QSO: 28000 CW 2027-01-09 1230 W1AW 599 5 K9I 599 4 0
  END-OF-LOG:

  """

pub fn with_old_entry(scene: fn()) {
  at_station(() => {
    write_file("logs/run.adi", restless_log)
    write_file("entry.log", "old\n")
    scene()
  })
}

// The logging programs.

// Acts as a logging program does, so that the system reports each change.
pub fn as_logger<E>(act: fn() fails E) {
  main_host().run_function(() => act() catch _ { panic("the logging program failed") })
}

pub fn append(name: Str, contact: Str) {
  as_logger(() => io.append_lines("logs/{name}", adif_records([contact])))
}

pub fn save(name: Str, contacts: [Str]) {
  as_logger(() => io.save("logs/{name}", adif_log(contacts)))
}

// Empties the file, and writes `contents` back in two parts.
pub fn rewrite_slowly(name: Str, contents: Str, cut_at: Int, pause: Duration) {
  as_logger(() => {
    file = io.open_to_write("logs/{name}")
    file.resize(0)
    file.add(contents[..cut_at])
    _ = tasks.sleep(pause)
    file.add(contents[cut_at..])
  })
}

// What the watcher wrote.

// The report, without the first line's date.
pub fn report_body() -> Text {
  text = read_file("bandwatch-report.txt") else panic("there's no report")
  copy (text.cut('\n').1 else panic("the report has one line"))
}

pub fn has_totals(totals: Str) -> Bool { report_body().starts_with(totals) }
pub fn has_both_flags() -> Bool { has_totals("1 early band change, 1 duplicate\n") }

// The journal's lines, without their times.
pub fn journal_lines() -> List<Text> {
  text = read_file("bandwatch.log") else panic("there's no journal")
  text.lines().map(line => copy (line.cut(' ').1 else panic("a line has one word")))
}

// What has happened to the flags, as in "1 raised, 1 withdrawn".
pub fn flag_history() -> Text {
  journal_lines()
    .filter_map(line => {
      [_, "flag", number, action, ..] = line.words().list() else return none
      "{number} {action}"
    })
    .join(", ")
}

pub fn screen_of(watcher: HostProcess, columns: Int = 80, rows: Int = 24) -> Text {
  var pane = tui.Pane.new(columns, rows, 0)
  _ = pane.push(watcher.terminal_output().bytes)
  pane.frame(0).text().lines().map(line => line.trim_end()).join("\n").trim_end()
}

// Every file in the working folder and below it, with its contents.
pub fn all_files() -> List<(Text, Text?)> {
  var names = List<Text>()
  as_logger(() => { names = io.walk(".", _ => true).map(entry => entry.name) })
  names.map(name => (name, read_file(name)))
}

pub fn expect_refusal(arguments: Str, message: Str) {
  before = all_files()
  watcher = start_command(arguments)
  expect watcher.wait_for_exit(1s) == 2 and watcher.stdout() == ""
  expect watcher.stderr() == "bandwatch: {message} (see --help)\n"
  expect all_files() == before and before.has(("logs/run.adi", run_log))
}

pub fn expect_entry(arguments: Str, lines: [Str]) {
  expect run_command("logs {arguments} {to_entry} -") == CommandResult {
    stdout: "START-OF-LOG: 3.0\nCALLSIGN: W1AW\n{lines.join("\n")}\nEND-OF-LOG:\n",
  }
}

pub fn expect_no_entry(arguments: Str, reasons: [Str]) {
  lines = reasons.map(reason => "bandwatch: {reason}\n").join("")
  expect run_command(arguments)
    == CommandResult { exit_code: 1, stderr: "{lines}bandwatch: no entry was written\n" }
  expect report_body().ends_with("\n\nNo entry was written\n{reasons.join("\n")}\n")
  expect not report_body().contains("Struck") and read_file("entry.log") == "old\n"
}
