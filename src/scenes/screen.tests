// What's shown on a terminal, or sent to a pipe.
import server/scenarios { start_command, wait }
import ./helpers {
  append, at_station, flag_history, journal_lines, report_body, save, screen_of, while_watching,
}

test "a terminal shows the live list, newest first" with scenarios {
  at_station(() => {
    watcher = start_command("logs run.adi mult.adi spare.adi", has_terminal: true)
    wait(1s)
    expect screen_of(watcher) == """
      1 early band change, 1 duplicate (Ctrl-C stops, and writes the final report)
      Contacts: run.adi 2, mult.adi 1, spare.adi 0
      Warning: spare.adi is missing

      #  UTC       Position  Call   Band  Mode  Problem
      2  12:05:00  run.adi   G4XY   40m   CW    left 20m after 5:00, arrived 12:00:00
      1  12:01:00  mult.adi  K1ABC  20m   CW    duplicate of run.adi at 12:00:00
      """

    save("run.adi", ["1205 G4XY 40m"])
    save("spare.adi", [])
    wait(3s)
    expect screen_of(watcher) == """
      0 early band changes, 0 duplicates (Ctrl-C stops, and writes the final report)
      Contacts: run.adi 1, mult.adi 1, spare.adi 0
      """
  })
}

test "a small terminal says how many flags don't fit" with scenarios {
  at_station(() => {
    append("run.adi", "1206 W1AW 20m")
    watcher = start_command("logs run.adi mult.adi", has_terminal: true)
    watcher.resize(each(1, 2, 40), each(1, 2, 4))
    wait(3s)
    watcher.resize(40, 7)
    wait(3s)
    expect screen_of(watcher, 40, 7) == """
      2 early band changes, 1 duplicate (Ctr…
      Contacts: run.adi 3, mult.adi 1

      #  UTC       Position  Call  Band  Mod…
      3  12:06:00  run.adi   W1AW  20m   CW …
      … and 2 more in the report
      """
  })
}

test "a terminal says how many warnings don't fit, and still shows the flags" with scenarios {
  at_station(() => {
    for _ in 0..5 { append("mult.adi", "1202 W1AW 21m") }
    watcher = start_command("logs run.adi mult.adi", has_terminal: true)
    watcher.resize(80, 10)
    wait(3s)
    expect screen_of(watcher, 80, 10) == """
      1 early band change, 1 duplicate (Ctrl-C stops, and writes the final report)
      Contacts: run.adi 2, mult.adi 1
      Warning: mult.adi: record 2 has an invalid BAND, so it isn't checked
      Warning: mult.adi: record 3 has an invalid BAND, so it isn't checked
      … and 3 more in the report

      #  UTC       Position  Call   Band  Mode  Problem
      2  12:05:00  run.adi   G4XY   40m   CW    left 20m after 5:00, arrived 12:00:00
      1  12:01:00  mult.adi  K1ABC  20m   CW    duplicate of run.adi at 12:00:00
      """
    expect report_body().count("Warning: ") == 5
  })
}

test "a log that was left off the command line is pointed out" with scenarios {
  at_station(() => {
    watcher = start_command("logs run.adi", has_terminal: true)
    for name in ["Spare.ADIF", "run.adi.tmp", "notes.txt"] { save(name, []) }
    wait(3s)
    notice = "Ignored, as not named at startup: Spare.ADIF, mult.adi\n"
    expect screen_of(watcher).contains(notice) and report_body().contains(notice)
  })
}

test "a pipe gets a line for each change" with scenarios {
  while_watching(watcher => {
    save("mult.adi", [])
    watcher.signal(:term)
    expect watcher.wait_for_exit(1m) == 0 and watcher.stdout() == """
      raised 1 12:01:00 mult.adi K1ABC 20m CW duplicate of run.adi at 12:00:00
      raised 2 12:05:00 run.adi G4XY 40m CW left 20m after 5:00, arrived 12:00:00
      Reading the logs a last time…
      withdrawn 1 12:01:00 mult.adi K1ABC 20m CW duplicate of run.adi at 12:00:00
      The final report is in bandwatch-report.txt

      """
  })
}

test "a log can't send control characters to any output" with scenarios {
  has_terminal = each(false, true)
  at_station(() => {
    append("run.adi", "1206 W1\u{1b}[7M\u{7} 20m")
    watcher = start_command("logs run.adi", has_terminal: has_terminal)
    wait(1s)
    shown = if has_terminal { watcher.terminal_output() } else { watcher.stdout() }
    for text in [shown, report_body(), journal_lines().join("")] {
      expect text.contains("W1") and not text.contains("\u{1b}[7M") and not text.contains("\u{7}")
    }
  })
}

test "the watch goes on after its output is closed" with scenarios {
  while_watching(watcher => {
    watcher.close_output()
    append("mult.adi", "1230 G4XY 40m")
    wait(1m)
    expect watcher.exit_code() is none and flag_history() == "1 raised, 2 raised, 3 raised"
  })
}
