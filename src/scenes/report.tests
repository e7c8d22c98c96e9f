// The report of `--once`.
import server/scenarios { CommandResult, run_command, write_file }
import ../logs/samples { adif_log }
import ../rules/model { Logged }
import ./helpers { at_station, report_body, run_log }

test "the report has each position and each flag" with scenarios {
  at_station(() => {
    expect run_command("--once logs run.adi mult.adi --slow mult.adi=30s") == CommandResult {}
    expect report_body() == """
      1 early band change, 1 duplicate

      Position  Clock     Contacts  Flags
      run.adi   correct          2      1
      mult.adi  30s slow         1      1

      Flag  Corrected time       Logged as  Position  Call   Band  Mode  Problem
         1  2027-01-09 12:01:30  12:01:00   mult.adi  K1ABC  20m   CW    duplicate of run.adi at 2027-01-09 12:00:00
         2  2027-01-09 12:05:00  12:05:00   run.adi   G4XY   40m   CW    left 20m after 5:00, arrived 2027-01-09 12:00:00

      """
  })
}

test "a fast clock is corrected before contacts are compared" with scenarios {
  at_station(() => {
    expect run_command("--once logs run.adi mult.adi --fast mult.adi=90s").exit_code == 0
    expect report_body().contains("duplicate of mult.adi at 2027-01-09 11:59:30")
  })
}

test "an offset may take a contact off the end of the calendar" with scenarios {
  at_station(() => {
    write_file("logs/run.adi", run_log.replace("20270109", "99991231"))
    expect run_command("--once logs run.adi --slow run.adi=24h").exit_code == 0
    expect report_body().contains("left 20m after 5:00")
  })
}

test "the report says what couldn't be checked" with scenarios {
  at_station(() => {
    write_file("logs/run.adi", adif_log(["1200 K1ABC 20m", "1205 G4XY 41m"]) + "<CALL:5>W1")
    write_file("logs/mult.adi", "QSO: 14025 CW")
    write_file("logs/folder.adi/file", "")
    expect run_command("--once logs run.adi mult.adi gone.adi folder.adi").exit_code == 0
    expect report_body().ends_with("""
      Warning: run.adi: record 2 has an invalid BAND, so it isn't checked
      Warning: run.adi: record 3 is unfinished, so it isn't checked
      Warning: mult.adi is empty, or isn't ADIF
      Warning: gone.adi is missing
      Warning: folder.adi can't be read (not a file)

      """)
  })
}

test "the contacts on each side of a bad record are still compared" with scenarios {
  at_station(() => {
    write_file("logs/run.adi", adif_log(["1200 K1A 20m", "1205 K2B 41m", "1206 K3C 40m"]))
    write_file("logs/mult.adi", "QSO: 14025 CW 2027-01-09 1200 W1AW 599 5 K1A 599 4\n")
    expect run_command("logs run.adi mult.adi gone.adi --once") == CommandResult {}
    expect report_body().ends_with("""
      Warning: run.adi: record 2 has an invalid BAND, so it isn't checked
      Warning: mult.adi is empty, or isn't ADIF
      Warning: gone.adi is missing

      Flag  Corrected time       Logged as  Position  Call  Band  Mode  Problem
         1  2027-01-09 12:06:00  12:06:00   run.adi   K3C   40m   CW    left 20m after 6:00, arrived 2027-01-09 12:00:00

      """)
  })
}
