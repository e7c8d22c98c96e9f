// The contest's hours, from `--start` and `--end`.
import server/scenarios { CommandResult, run_command, write_file }
import ../logs/samples { contest_record }
import ../rules/model { Logged }
import ./helpers {
  at_station, expect_entry, expect_no_entry, expect_refusal, has_totals, report_body,
  restless_entry, to_entry, with_old_entry,
}

// Takes contacts such as "1205 K1ABC 20m", and gives each a FREQ 25 kHz up its band.
fn tuned_log(contacts: [Str]) -> Text {
  records = contacts.map(contact => {
    mhz = match contact.last_bytes(3) {
      "40m" => "7.025"
      "20m" => "14.025"
      else => "21.025"
    }

    contest_record(contact, more: "<FREQ:{mhz.size}>{mhz}")
  })

  records.join("")
}

test "only the contacts from the first minute to the last are claimed" with scenarios {
  at_station(() => {
    sunday = tuned_log(["115959 K3C 20m", "120000 K4D 20m"]).replace("20270109", "20270110")
    write_file("logs/run.adi", tuned_log(["115959 K1A 20m", "120000 K2B 20m"]) + sunday)
    expect_entry("run.adi --start 2027-01-09T12:00 --end 2027-01-10T11:59", [
      "X-QSO: 14025 CW 2027-01-09 1159 W1AW 599 5 K1A 599 4 0",
      "QSO: 14025 CW 2027-01-09 1200 W1AW 599 5 K2B 599 4 0",
      "QSO: 14025 CW 2027-01-10 1159 W1AW 599 5 K3C 599 4 0",
      "X-QSO: 14025 CW 2027-01-10 1200 W1AW 599 5 K4D 599 4 0",
    ])
    expect report_body().ends_with("""

      Struck from the entry: 0

      Outside the contest: 2
      Corrected time       Logged as  Position  Call  Band
      2027-01-09 11:59:59  11:59:59   run.adi   K1A   20m
      2027-01-10 12:00:00  12:00:00   run.adi   K4D   20m

      """)
  })
}

test "the contest's hours go by corrected time, and change no flag" with scenarios {
  at_station(() => {
    write_file("logs/run.adi", tuned_log([
      "115830 G4XY 20m", "120300 K1ABC 20m", "125830 JA1Z 20m",
    ]))
    write_file("logs/mult.adi", tuned_log(["120100 K1ABC 20m", "130100 DL1A 20m"]))
    logs = "run.adi mult.adi --slow run.adi=120s --fast mult.adi=90s"
    expect run_command("logs {logs} --once") == CommandResult {}
    flags = report_body()
    expect flags.ends_with(
      "run.adi   K1ABC  20m   CW    duplicate of mult.adi at 2027-01-09 11:59:30\n"
    )

    expect_entry("{logs} --start 2027-01-09T12:00 --end 2027-01-09T12:59", [
      "X-QSO: 14025 CW 2027-01-09 1159 W1AW 599 5 K1ABC 599 4 1",
      "QSO: 14025 CW 2027-01-09 1200 W1AW 599 5 G4XY 599 4 0",
      "QSO: 14025 CW 2027-01-09 1205 W1AW 599 5 K1ABC 599 4 0",
      "QSO: 14025 CW 2027-01-09 1259 W1AW 599 5 DL1A 599 4 1",
      "X-QSO: 14025 CW 2027-01-09 1300 W1AW 599 5 JA1Z 599 4 0",
    ])
    expect report_body() == flags + """

      Struck from the entry: 0

      Outside the contest: 2
      Corrected time       Logged as  Position  Call   Band
      2027-01-09 11:59:30  12:01:00   mult.adi  K1ABC  20m
      2027-01-09 13:00:30  12:58:30   run.adi   JA1Z   20m

      """
  })
}

test "an early band change after the end is flagged, and isn't struck" with scenarios {
  at_station(() => {
    write_file("logs/run.adi", tuned_log([
      "120000 K1A 20m", "120200 K2B 40m", "120300 K3C 20m", "125500 K4D 40m", "130000 K5E 15m",
    ]))
    expect run_command("logs run.adi --once") == CommandResult {}
    flags = report_body()
    expect has_totals("3 early band changes, 0 duplicates\n")
    expect flags.lines().last_items(3).map(row => row.words().list()[5]).join(" ") == "K2B K3C K5E"

    expect_entry("run.adi --end 2027-01-09T12:59", [
      "QSO: 14025 CW 2027-01-09 1200 W1AW 599 5 K1A 599 4 0",
      "X-QSO: 7025 CW 2027-01-09 1202 W1AW 599 5 K2B 599 4 0",
      "QSO: 14025 CW 2027-01-09 1203 W1AW 599 5 K3C 599 4 0",
      "QSO: 7025 CW 2027-01-09 1255 W1AW 599 5 K4D 599 4 0",
      "X-QSO: 21025 CW 2027-01-09 1300 W1AW 599 5 K5E 599 4 0",
    ])
    expect report_body() == flags + """

      Struck from the entry: 1
      Corrected time       Logged as  Position  Call  Band  Could change band from
      2027-01-09 12:02:00  12:02:00   run.adi   K2B   40m   2027-01-09 12:10:00

      Outside the contest: 1
      Corrected time       Logged as  Position  Call  Band
      2027-01-09 13:00:00  13:00:00   run.adi   K5E   15m

      """
  })
}

test "a contest can last one minute" with scenarios {
  at_station(() => {
    write_file("logs/run.adi", tuned_log(["120000 K1A 20m", "120059 K2B 20m"]))
    expect_entry("run.adi --start 2027-01-09T12:00 --end 2027-01-09T12:00", [
      "QSO: 14025 CW 2027-01-09 1200 W1AW 599 5 K1A 599 4 0",
      "QSO: 14025 CW 2027-01-09 1200 W1AW 599 5 K2B 599 4 0",
    ])
    expect report_body().ends_with("\n\nStruck from the entry: 0\n\nOutside the contest: 0\n")
  })
}

test "a contact outside the contest that can't be written stops the entry" with scenarios {
  with_old_entry(() => {
    warm_up = tuned_log(["115959 K1A 20m"]).replace("<SRX_STRING:1>4", "")
    write_file("logs/run.adi", warm_up + tuned_log(["120000 K2B 20m"]))
    expect_no_entry("logs run.adi {to_entry} {each("-", "entry.log")} --start 2027-01-09T12:00", [
      "run.adi, 2027-01-09 11:59:59, K1A: SRX_STRING is missing",
    ])
    expect not report_body().contains("Outside the contest")
  })
}

test "nothing is listed as outside the contest if the entry can't be saved" with scenarios {
  with_old_entry(() => {
    expect_no_entry("logs run.adi {to_entry} nowhere/entry --start 2027-01-09T12:10", [
      "can't write the entry: \"nowhere/entry\": no such file or folder",
    ])
  })
}

test "a mistake in the contest's hours is refused, and nothing is written" with scenarios {
  set_time_limit(120s)
  wrong_forms = [
    "",
    "2027-01-09",
    "12:00",
    "2027-01-09T",
    "2027-01-09 12:00",
    "2027-01-09t12:00",
    "2027-01-09T12:00Z",
    "2027-01-09T12:00:00",
    "2027-01-09T1200",
    "2027-01-09T9:00",
    "2027-01-09T+9:00",
    "2027-01-09T12.00",
    "2027-1-9T12:00",
    "+027-01-09T12:00",
    " 2027-01-09T12:00",
    "2027-01-09T12:00 ",
    "2027-01-09T1:é0",
  ]
  unreal = [
    "2027-02-29T12:00", "2027-13-01T12:00", "2027-01-00T12:00", "2027-01-09T24:00",
    "2027-01-09T12:60",
  ]
  at_station(() => {
    for option in ["--start", "--end"] {
      for minute in wrong_forms[..] + unreal[..] {
        expect_refusal(
          "logs run.adi {to_entry} - {option} '{minute}'",
          "{option}: has to be a date and time that exist, in the form 2027-01-09T12:00",
        )
      }

      for others in ["", "--once", "--once --call W1AW"] {
        expect_refusal(
          "logs run.adi {others} {option} 2027-01-10T11:59",
          "--start and --end need --cabrillo",
        )
      }
    }

    expect_refusal(
      "logs run.adi {to_entry} - --start 2027-01-09T12:00 --end 2027-01-09T11:59",
      "--end can't be before --start",
    )
  })
}

test "any minute that exists can be given" with scenarios {
  first = each("0000-01-01T00:00", "2024-02-29T23:59")
  with_old_entry(() => {
    expect run_command("logs run.adi {to_entry} - --start {first} --end 9999-12-31T23:59")
      == CommandResult { stdout: restless_entry }
  })
}

test "a warm-up contact causes a flag, but doesn't start the entry's ten minutes" with scenarios {
  at_station(() => {
    inside = ["0000 K2B 20m", "000959 K3C 40m", "0010 K4D 40m"].map(each => contest_record(each))
    write_file(
      "logs/run.adi",
      contest_record("2358 K1A 40m") + inside.join("").replace("20270109", "20270110"),
    )
    expect_entry("run.adi --start 2027-01-10T00:00", [
      "X-QSO: 7000 CW 2027-01-09 2358 W1AW 599 5 K1A 599 4 0",
      "QSO: 14000 CW 2027-01-10 0000 W1AW 599 5 K2B 599 4 0",
      "X-QSO: 7000 CW 2027-01-10 0009 W1AW 599 5 K3C 599 4 0",
      "QSO: 7000 CW 2027-01-10 0010 W1AW 599 5 K4D 599 4 0",
    ])
    expect report_body().ends_with("""
      Flag  Corrected time       Logged as  Position  Call  Band  Mode  Problem
         1  2027-01-10 00:00:00  00:00:00   run.adi   K2B   20m   CW    left 40m after 2:00, arrived 2027-01-09 23:58:00
         2  2027-01-10 00:09:59  00:09:59   run.adi   K3C   40m   CW    left 20m after 9:59, arrived 2027-01-10 00:00:00

      Struck from the entry: 1
      Corrected time       Logged as  Position  Call  Band  Could change band from
      2027-01-10 00:09:59  00:09:59   run.adi   K3C   40m   2027-01-10 00:10:00

      Outside the contest: 1
      Corrected time       Logged as  Position  Call  Band
      2027-01-09 23:58:00  23:58:00   run.adi   K1A   40m

      """)
  })
}
