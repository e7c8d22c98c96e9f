// Reading the command line, and refusing a mistake in it.
import server/scenarios { CommandResult, read_file, run_command, start_command, wait, write_file }
import ../logs/samples { adif_log, contest_record }
import ../rules/model { Logged }
import ./helpers {
  all_files, at_station, expect_refusal, journal_lines, mult_log, on_machine, report_body, run_log,
  to_entry,
}

test "the help says that the entry's - is standard output" with scenarios {
  at_station(() => {
    help = run_command(each("--help", "-h"))
    expect help.exit_code == 0 and help.stderr == "" and help.stdout.starts_with("usage: bandwatch")
    expect help.stdout.contains("where to write the entry (- for standard output)\n")
    expect not help.stdout.contains("input")
  })
}

table Mistake          | arguments: Str                               | message: Str {
  no_logs              | "logs"                                       | "LOG"
  path                 | "logs logs/run.adi"                          | "without its folder"
  same_log             | "logs run.adi run.adi"                       | "can't be given twice"
  unknown_log          | "logs run.adi --fast mult.adi=1m"            | "have to name one of the LOGs"
  two_offsets          | "logs run.adi --fast run.adi=1m --slow run.adi=1m" | "only one"
  no_unit              | "logs run.adi --fast run.adi=90"             | "--fast"
  negative             | "logs run.adi --slow run.adi=-1m"            | "--slow"
  no_length            | "logs run.adi --fast run.adi"                | "--fast takes NAME=VALUE"
  no_name              | "logs run.adi --slow =1m"                    | "--slow takes NAME=VALUE"
  only_a_name          | "logs pos=2.adi --slow pos=2.adi --once"     | "--slow has to be a length of time"
  report_on_log        | "logs run.adi --report logs/../logs/run.adi" | "can't be one of the LOGs"
  report_on_future_log | "logs new.adi --report logs/new.adi"         | "can't be one of the LOGs"
  journal_on_log       | "logs run.adi --log logs/run.adi"            | "can't be one of the LOGs"
  report_on_journal    | "logs run.adi --report bandwatch.log"        | "have to differ"
}

test "a mistake on the command line is refused" with scenarios {
  mistake = each(Mistake.all)
  at_station(() => {
    refusal = run_command(mistake.arguments)
    expect refusal.exit_code == 2 and refusal.stderr.contains(mistake.message)
    expect read_file("logs/run.adi") == run_log and read_file("bandwatch-report.txt") is none
  })
}

test "the folder has to be there" with scenarios {
  at_station(() => {
    write_file("entry.log", "old\n")
    before = all_files()
    expect run_command("nowhere run.adi {each("", "--once", "{to_entry} entry.log")}")
      == CommandResult { exit_code: 1, stderr: "bandwatch: \"nowhere\": no such file or folder\n" }
    expect all_files() == before
  })
}

test "a log with = in its name can be given an offset" with scenarios {
  on_machine(() => {
    write_file("logs/run.adi", adif_log(["1200 K1ABC 20m"]))
    write_file("logs/pos=2.adi", mult_log)
    expect run_command("logs run.adi pos=2.adi --fast pos=2.adi=90s --once") == CommandResult {}
    expect report_body() == """
      0 early band changes, 1 duplicate

      Position   Clock     Contacts  Flags
      run.adi    correct          1      1
      pos=2.adi  90s fast         1      0

      Flag  Corrected time       Logged as  Position  Call   Band  Mode  Problem
         1  2027-01-09 12:00:00  12:00:00   run.adi   K1ABC  20m   CW    duplicate of pos=2.adi at 2027-01-09 11:59:30

      """
  })
}

// Names made of these can look like an offset, or like another log's name and offset.
table NamePart | text: Str {
  word         | "pos"
  equals       | "="
  length       | "90s"
  ending       | ".adi"
  space        | " "
  accent       | "é"
}

type NameParts = List<NamePart> where 1 <= it.size <= 6

test "any log can be given any offset" (parts: NameParts, seconds: u16, is_fast: Bool)
    with scenarios {
  set_time_limit(120s)
  name = parts.map(part => part.text).join("")
  offset = Duration.from_seconds(seconds)
  (option, fast_by) = if is_fast { ("--fast", offset) } else { ("--slow", -offset) }
  on_machine(() => {
    write_file("logs/run.adi", run_log)
    watcher = start_command("logs '{name}' '{name}=' {option} '{name}={seconds}s'")
    wait(1s)
    expect watcher.exit_code() is none
    expect journal_lines()[..2].map(line => line.replace("\"", "")) == [
      "info: watching position={name} fast_by={fast_by}",
      "info: watching position={name}= fast_by=0s",
    ]
  })
}

test "a mistake in the entry's options is refused, and nothing is written" with scenarios {
  set_time_limit(120s)
  needs_cabrillo = "--call, --header, --sent and --received need --cabrillo"
  bad_header = "--header: has to be \"TAG: text\", with a TAG of capitals, digits and hyphens"
  var cases: List<(Text, Text)> = [("--once --cabrillo entry.log", "--cabrillo needs --call")]
  for option in ["--call W1AW", "--header 'A: b'", "--sent STX", "--received SRX"] {
    cases.push(("--once {option}", needs_cabrillo))
  }

  for call in ["", "W1 AW", "W1-AW", "É1A"] {
    cases.push(("--once --cabrillo - --call '{call}'", "--call: has to be letters, digits and /"))
  }

  for header in ["", "CLUB", ": x", "Club: x", "MY CLUB: x", " CLUB: x", "CLUB:x", "A_B: x"] {
    cases.push(("{to_entry} - --header '{header}'", bad_header))
  }

  for line_break in ["\n", "\r", "\u{2028}"] {
    cases.push(
      (
        "{to_entry} - --header 'SOAPBOX: a{line_break}QSO: b'",
        "--header: has to be one line of text, with no control characters",
      )
    )
  }

  for tag in ["START-OF-LOG", "CALLSIGN", "QSO", "X-QSO", "END-OF-LOG"] {
    cases.push(
      (
        "{to_entry} - --header 'A: b' --header '{tag}: x'",
        "--header: can't have a tag that the watcher writes itself",
      )
    )
  }

  for option in ["--sent", "--received"] {
    for fields in ["", "STX,", ",STX", "STX,,NAME", "STX, "] {
      cases.push(
        (
          "{to_entry} - {option} '{fields}'",
          "{option}: has to be ADIF fields, with commas between and none empty",
        )
      )
    }
  }

  at_station(() => {
    for (options, message) in cases { expect_refusal("logs run.adi {options}", message) }
  })
}

test "a second --received or --report is refused, and nothing is written" with scenarios {
  at_station(() => {
    write_file("logs/mult.adi", contest_record("1200 K1A 20m"))
    expect_refusal(
      "logs mult.adi {to_entry} - --received RST_RCVD --received SRX_STRING",
      "--received was given twice",
    )
    expect_refusal("logs mult.adi --report a.txt --once --report a.txt", "--report was given twice")
  })
}

table Single | value: Str         | other: Str {
  log        | "a.log"            | "b.log"
  report     | "a.txt"            | "b.txt"
  cabrillo   | "entry.log"        | "-"
  call       | "W1AW"             | "K1ABC"
  sent       | "RST_SENT"         | "STX_STRING"
  received   | "RST_RCVD"         | "SRX_STRING"
  start      | "2027-01-09T12:00" | "2027-01-09T11:00"
  end        | "2027-01-10T11:59" | "2027-01-10T12:59"
}

test "no option that takes one value can be given twice" with scenarios {
  set_time_limit(120s)
  each_once = Single.all.map(option => "--{option.name} {option.value}").join(" ")
  at_station(() => {
    write_file("logs/mult.adi", contest_record("1200 K1A 20m"))
    for option in Single.all {
      for again in [" {option.value}", "={option.other}"] {
        expect_refusal(
          "logs --{option.name}{again} mult.adi --once {each_once}",
          "--{option.name} was given twice",
        )
      }
    }

    expect run_command("logs mult.adi --once {each_once}") == CommandResult {}
  })
}
