// These tests run the real main on a simulated machine.
import io
import tasks
import unix
import server/scenarios {
  CommandResult, HostProcess, becomes_true, consistently, main_host, read_file, run_command,
  start_command, wait, write_file,
}
import ./logs/samples { adif_log, adif_records }

// run.adi leaves 20m too soon, and mult.adi repeats K1ABC.
const run_log = adif_log(["1200 K1ABC 20m", "1205 G4XY 40m"])
const mult_log = adif_log(["1201 k1abc 20m"])

fn at_station(scene: fn()) {
  scenarios.run(main, autostart: false, () => {
    write_file("logs/run.adi", run_log)
    write_file("logs/mult.adi", mult_log)
    scene()
  })
}

// The report, without the first line's date.
fn report_body() -> Text {
  text = read_file("bandwatch-report.txt") else panic("there's no report")
  copy (text.cut('\n').1 else panic("the report has one line"))
}

test "the report has each position and each flag" with scenarios {
  at_station(() => {
    expect run_command("--once logs run.adi mult.adi --slow mult.adi=30s") == CommandResult {}
    expect report_body() == """
      1 early band change, 1 duplicate

      Position  Clock     Contacts  Flags
      run.adi   correct          2      1
      mult.adi  30s slow         1      1

      Flag  Corrected time       Logged as  Position  Call   Band  Mode  Problem
         1  2027-01-09 12:01:30  12:01:00   mult.adi  K1ABC  20m   CW    duplicate of run.adi at 2027-01-09 12:00:00
         2  2027-01-09 12:05:00  12:05:00   run.adi   G4XY   40m   CW    left 20m after 5:00, arrived 2027-01-09 12:00:00

      """
  })
}

test "a fast clock is corrected before contacts are compared" with scenarios {
  at_station(() => {
    expect run_command("--once logs run.adi mult.adi --fast mult.adi=90s").exit_code == 0
    expect report_body().contains("duplicate of mult.adi at 2027-01-09 11:59:30")
  })
}

test "an offset may take a contact off the end of the calendar" with scenarios {
  at_station(() => {
    write_file("logs/run.adi", run_log.replace("20270109", "99991231"))
    expect run_command("--once logs run.adi --slow run.adi=24h").exit_code == 0
    expect report_body().contains("left 20m after 5:00")
  })
}

test "the report says what couldn't be checked" with scenarios {
  at_station(() => {
    write_file("logs/run.adi", adif_log(["1200 K1ABC 20m", "1205 G4XY 41m"]) + "<CALL:5>W1")
    write_file("logs/mult.adi", "QSO: 14025 CW")
    write_file("logs/folder.adi/file", "")
    expect run_command("--once logs run.adi mult.adi gone.adi folder.adi").exit_code == 0
    expect report_body().ends_with("""
      Warning: run.adi: record 2 has an invalid BAND, so it isn't checked
      Warning: run.adi: record 3 is unfinished, so it isn't checked
      Warning: mult.adi is empty, or isn't ADIF
      Warning: gone.adi is missing
      Warning: folder.adi can't be read (not a file)

      """)
  })
}

table Mistake          | arguments: Str                               | message: Str {
  no_logs              | "logs"                                       | "LOG"
  path                 | "logs logs/run.adi"                          | "without its folder"
  same_log             | "logs run.adi run.adi"                       | "can't be given twice"
  unknown_log          | "logs run.adi --fast mult.adi=1m"            | "have to name one of the LOGs"
  two_offsets          | "logs run.adi --fast run.adi=1m --slow run.adi=1m" | "only one"
  no_unit              | "logs run.adi --fast run.adi=90"             | "--fast"
  negative             | "logs run.adi --slow run.adi=-1m"            | "--slow"
  report_on_log        | "logs run.adi --report logs/../logs/run.adi" | "can't be one of the LOGs"
  report_on_future_log | "logs new.adi --report logs/new.adi"         | "can't be one of the LOGs"
}

test "a mistake on the command line is refused" with scenarios {
  mistake = each(Mistake.all)
  at_station(() => {
    refusal = run_command(mistake.arguments)
    expect refusal.exit_code == 2 and refusal.stderr.contains(mistake.message)
    expect read_file("logs/run.adi") == run_log and read_file("bandwatch-report.txt") is none
  })
}

test "the folder has to be there" with scenarios {
  at_station(() => {
    expect run_command("nowhere run.adi")
      == CommandResult { exit_code: 1, stderr: "bandwatch: \"nowhere\": no such file or folder\n" }
  })
}

// Runs `scene` with the watcher running, once it has found the two flags.
fn while_watching(scene: fn(HostProcess)) {
  at_station(() => {
    watcher = start_command("logs run.adi mult.adi")
    expect becomes_true(1s, () => read_file("bandwatch-report.txt") is not none)
    expect has_both_flags()
    scene(watcher)
  })
}

fn has_totals(totals: Str) -> Bool { report_body().starts_with(totals) }
fn has_both_flags() -> Bool { has_totals("1 early band change, 1 duplicate\n") }

// Acts as a logging program does, so that the system reports each change.
fn as_logger<E>(act: fn() fails E) {
  main_host().run_function(() => act() catch _ { panic("the logging program failed") })
}

fn append(name: Str, contact: Str) {
  as_logger(() => io.append_lines("logs/{name}", adif_records([contact])))
}

fn save(name: Str, contacts: [Str]) { as_logger(() => io.save("logs/{name}", adif_log(contacts))) }

// Empties the file, and writes `contents` back in two parts.
fn rewrite_slowly(name: Str, contents: Str, cut_at: Int, pause: Duration) {
  as_logger(() => {
    file = io.open_to_write("logs/{name}")
    file.resize(0)
    file.add(contents[..cut_at])
    _ = tasks.sleep(pause)
    file.add(contents[cut_at..])
  })
}

test "a new contact is flagged within half a second" with scenarios {
  while_watching(_ => {
    append("mult.adi", "1206 G4XY 40m")
    expect becomes_true(500ms, () => has_totals("2 early band changes, 2 duplicates"))
  })
}

test "deleting a contact withdraws the flags that depended on it" with scenarios {
  while_watching(_ => {
    save("run.adi", ["1205 G4XY 40m"])
    expect becomes_true(3s, () => has_totals("0 early band changes, 0 duplicates"))
  })
}

test "no flag goes away during a slow rewrite" with scenarios {
  cut_at = each(0, 30, adif_log(["1200 K1ABC 20m"]).size)
  while_watching(_ => {
    (_, has_kept_flags) = tasks.all(
      () => rewrite_slowly("run.adi", run_log, cut_at, 9s),
      () => consistently(30s, has_both_flags),
    )
    expect has_kept_flags
  })
}

test "temporary copies are never read, until one is renamed to a log" with scenarios {
  while_watching(_ => {
    for name in ["run.adi.tmp", "run.adi~", ".run.adi", "run (1).adi", "RUN.adi", "XJ4K2.adi"] {
      save(name, ["1200 K1ABC 20m", "1201 G4XY 40m", "1202 W1AW 20m"])
    }

    expect consistently(30s, has_both_flags)
    as_logger(() => io.rename("logs/XJ4K2.adi", "logs/run.adi"))
    expect becomes_true(3s, () => has_totals("2 early band changes, 1 duplicate"))
  })
}

test "stopping waits for a save that's under way, and writes the final report" with scenarios {
  signal: unix.SignalKind = each(:int, :term, :hup)
  while_watching(watcher => {
    _ = tasks.all(
      () => rewrite_slowly("run.adi", run_log + adif_records(["1206 W1AW 20m"]), 30, 5s),
      () => {
        _ = tasks.sleep(10ms)
        watcher.signal(signal)
      },
    )
    expect watcher.wait_for_exit(1s) == 0 and has_totals("2 early band changes, 1 duplicate")
    expect read_file("bandwatch-report.txt")?.starts_with("Final report") == true
  })
}
