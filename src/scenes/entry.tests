// What the Cabrillo entry says.
import server/scenarios { CommandResult, read_file, run_command, write_file }
import ../logs/samples { adif_record, contest_record }
import ../rules/model { Logged }
import ./helpers {
  at_station, expect_entry, has_totals, on_machine, report_body, restless_entry, restless_log,
  to_entry, with_old_entry,
}

test "the entry merges the logs by corrected time" with scenarios {
  at_station(() => {
    write_file(
      "logs/run.adi",
      [
        contest_record("120000 K1ABC 20m", "4", "<FREQ:6>14.025"),
        contest_record("120500 G4XY 40m", "14", "<FREQ:5>7.010"),
        contest_record("120800 DL1A 40m", "14", "<FREQ:5>7.010"),
        contest_record("121100 OH2B 40m", "15", "<FREQ:5>7.010"),
      ].join(""),
    )
    write_file(
      "logs/mult.adi",
      [
        contest_record("120230 k1abc 20m", "4", "<FREQ:7>14.0257"),
        contest_record("121230 JA1Z 15m", "25", "<FREQ:6>21.030"),
      ].join(""),
    )
    expect run_command(
      "logs run.adi mult.adi --fast mult.adi=90s --once --cabrillo - --call w1aw"
        + " --header 'CONTEST: CQ-WW-CW' --header 'SOAPBOX: Good fun, 73'"
    )
      == CommandResult {
        stdout: """
          START-OF-LOG: 3.0
          CALLSIGN: W1AW
          CONTEST: CQ-WW-CW
          SOAPBOX: Good fun, 73
          QSO: 14025 CW 2027-01-09 1200 W1AW 599 5 K1ABC 599 4 0
          QSO: 14025 CW 2027-01-09 1201 W1AW 599 5 K1ABC 599 4 1
          X-QSO: 7010 CW 2027-01-09 1205 W1AW 599 5 G4XY 599 14 0
          X-QSO: 7010 CW 2027-01-09 1208 W1AW 599 5 DL1A 599 14 0
          QSO: 21030 CW 2027-01-09 1211 W1AW 599 5 JA1Z 599 25 1
          QSO: 7010 CW 2027-01-09 1211 W1AW 599 5 OH2B 599 15 0
          END-OF-LOG:

          """,
      }
  })
}

test "the entry is printed or replaces FILE, and the report lists what's struck" with scenarios {
  is_printed = each(true, false)
  with_old_entry(() => {
    expect run_command("logs run.adi --once") == CommandResult {}
    flags = report_body()
    expect has_totals("3 early band changes, 0 duplicates\n")
    expect flags.lines().last_items(3).map(row => row.words().list()[5]).join(" ") == "K2B K3C K4D"

    expect run_command("logs run.adi {to_entry} {if is_printed { "-" } else { "entry.log" }}")
      == CommandResult { stdout: if is_printed { restless_entry } else { "" } }
    expect read_file("entry.log") == if is_printed { "old\n" } else { restless_entry }
    expect read_file("logs/run.adi") == restless_log and report_body() == flags + """

      Struck from the entry: 4
      Corrected time       Logged as  Position  Call  Band  Could change band from
      2027-01-09 12:02:00  12:02:00   run.adi   K2B   40m   2027-01-09 12:10:00
      2027-01-09 12:05:00  12:05:00   run.adi   K4D   40m   2027-01-09 12:10:00
      2027-01-09 12:09:59  12:09:59   run.adi   K5E   40m   2027-01-09 12:10:00
      2027-01-09 12:16:00  12:16:00   run.adi   K7G   15m   2027-01-09 12:20:00

      """
  })
}

test "the exchanges can be any fields, and a position is numbered by its place" with scenarios {
  at_station(() => {
    write_file(
      "logs/b.adi",
      """
        <QSO_DATE:8>20270109<TIME_ON:6>235930<CALL:8> ja1z/p <BAND:3>20m<MODE:3>usb<STX:3>001<NAME:14> ann\r
          marie <FREQ:7>14.3499<EOR>
        <QSO_DATE:8>20270110<TIME_ON:4>0000<CALL:4>G4XY<BAND:3>20m<MODE:4>RTTY<STX:3>002<NAME:3>Bob<FREQ:5>7.040<EOR>
        <QSO_DATE:8>20270110<TIME_ON:4>0000<CALL:4>G4XY<BAND:3>20m<MODE:4>RTTY<STX:3>003<NAME:3>Bob<FREQ:6>14.080<EOR>
        """,
    )
    write_file(
      "logs/a.adi",
      """
        <QSO_DATE:8>20270109<TIME_ON:6>235800<CALL:3>W2B<MODE:3>FT8<STX:3>001<NAME:2>Cy<FREQ:6>28.074<EOR>
        <QSO_DATE:8>20270109<TIME_ON:6>235900<CALL:3>W3C<BAND:3>10m<MODE:2>FM<STX:3>002<NAME:2>Di<FREQ:4>29.7<EOR>
        <QSO_DATE:8>20270109<TIME_ON:6>235959<CALL:3>W4D<BAND:3>10m<MODE:2>am<STX:3>003<NAME:2>Ed<EOR>
        """,
    )
    write_file("logs/c.adi", "No contacts yet\n<ADIF_VER:5>3.1.4<EOH>\n")
    expect run_command(
      "logs b.adi c.adi a.adi --slow a.adi=2m --once --cabrillo - --call VP2/W1AW"
        + " --sent {each("stx", "' Stx '")} --received Name"
    )
      == CommandResult {
        stdout: """
          START-OF-LOG: 3.0
          CALLSIGN: VP2/W1AW
          QSO: 14349 PH 2027-01-09 2359 VP2/W1AW 001 JA1Z/P ANN MARIE 0
          QSO: 28074 DG 2027-01-10 0000 VP2/W1AW 001 W2B CY 2
          QSO: 14000 RY 2027-01-10 0000 VP2/W1AW 002 G4XY BOB 0
          QSO: 14080 RY 2027-01-10 0000 VP2/W1AW 003 G4XY BOB 0
          QSO: 29700 FM 2027-01-10 0001 VP2/W1AW 002 W3C DI 2
          QSO: 28000 PH 2027-01-10 0001 VP2/W1AW 003 W4D ED 2
          END-OF-LOG:

          """,
      }

    expect report_body().ends_with("\n\nStruck from the entry: 0\n")
  })
}

test "a header is written as it was given" with scenarios {
  header = each("SOAPBOX:", "X-2ND-OP: José\tQSO: 73 ", "QSO-COUNT: 9")
  with_old_entry(() => {
    expect run_command("logs run.adi {to_entry} - --header '{header}'").stdout
      == restless_entry.replace("CALLSIGN: W1AW\n", "CALLSIGN: W1AW\n{header}\n")
  })
}

test "unusual callsigns, comments and accents are entered with no warning" with scenarios {
  at_station(() => {
    write_file(
      "logs/run.adi",
      "Made by Jörg's logger <EOH>\n"
        + contest_record("1200 SMØABC 20m", more: "<NAME:4>José")
          .replace("ABC ", "ABC // new one\n")
        + contest_record("1202 K1ABC-7 20m", more: "<QTH:8>ÿÿÿÿ")
          .replace("-7 ", "-7//portable\n")
          .replace("CW ", "CW fast "),
    )
    write_file("logs/mult.adi", contest_record("1201 SMØABC 20m"))
    expect_entry("run.adi mult.adi", [
      "QSO: 14000 CW 2027-01-09 1200 W1AW 599 5 SMØABC 599 4 0",
      "QSO: 14000 CW 2027-01-09 1201 W1AW 599 5 SMØABC 599 4 1",
      "QSO: 14000 CW 2027-01-09 1202 W1AW 599 5 K1ABC-7 599 4 0",
    ])
    expect has_totals("0 early band changes, 1 duplicate\n")
      and not report_body().contains("Warning")
  })
}

test "duplicates are entered, and a log that wasn't named or a temporary copy isn't"
    with scenarios {
  exchanges = "<RST_SENT:2>59<STX_STRING:1>5<RST_RCVD:2>59<SRX_STRING:1>4"
  on_machine(() => {
    write_file(
      "logs/run.adi",
      adif_record("1200", "K1ABC", "20m", "USB", exchanges) + contest_record("1203 K1ABC 20m"),
    )
    write_file("logs/mult.adi", adif_record("1200", " k1abc ", "20m", "SSB", exchanges))
    write_file("logs/third.adi", adif_record("1204", "K1ABC", "20m", "lsb", exchanges))
    write_file("logs/spare.adi", adif_record("1159", "K1ABC", "20m", "SSB", exchanges))
    write_file("logs/run.adi.tmp", contest_record("1201 K9Z 40m"))
    expect_entry("run.adi mult.adi third.adi", [
      "QSO: 14000 PH 2027-01-09 1200 W1AW 59 5 K1ABC 59 4 1",
      "QSO: 14000 PH 2027-01-09 1200 W1AW 59 5 K1ABC 59 4 0",
      "QSO: 14000 CW 2027-01-09 1203 W1AW 599 5 K1ABC 599 4 0",
      "QSO: 14000 PH 2027-01-09 1204 W1AW 59 5 K1ABC 59 4 2",
    ])
    expect has_totals("0 early band changes, 2 duplicates\n")
    expect report_body().count("duplicate of mult.adi at 2027-01-09 12:00:00\n") == 2
    expect report_body().contains("\nIgnored, as not named at startup: spare.adi\n")
  })
}

test "joined logs, a tag in a comment and a / after an exchange give no warning" with scenarios {
  on_machine(() => {
    write_file(
      "logs/run.adi",
      "First half <EOH>\n"
        + contest_record("1200 K1A 20m", more: "<COMMENT:9>tnx <EOR><CALL:3>K1A")
        + "Second half <EOH>\n"
        + contest_record("1201 K2B 20m", "14", more: "/"),
    )
    expect_entry("run.adi", [
      "QSO: 14000 CW 2027-01-09 1200 W1AW 599 5 K1A 599 4 0",
      "QSO: 14000 CW 2027-01-09 1201 W1AW 599 5 K2B 599 14 0",
    ])
    expect has_totals("0 early band changes, 0 duplicates\n")
    expect not report_body().contains("Warning")
  })
}
