// What keeps the Cabrillo entry from being written.
import io
import server/scenarios { read_file, run_command, set_disk_fault, write_file }
import ../logs/samples { contest_record, in_utf16 }
import ./helpers {
  as_logger, expect_no_entry, report_body, restless_entry, restless_log, to_entry, with_old_entry,
}

// A fault in the logs.

test "a contact that can't be written stops the entry, and is still flagged" with scenarios {
  with_old_entry(() => {
    write_file(
      "logs/run.adi",
      [
        contest_record("120000 K1ABC 20m").replace("<SRX_STRING:1>4", ""),
        contest_record("120500 G4XY 40m", "14").replace("<RST_SENT:3>599", "<RST_SENT:2>  "),
        contest_record("121600 DL1A 40m", "14"),
      ].join(""),
    )
    expect_no_entry("logs run.adi {to_entry} {each("-", "entry.log")}", [
      "run.adi, 2027-01-09 12:00:00, K1ABC: SRX_STRING is missing",
      "run.adi, 2027-01-09 12:05:00, G4XY: RST_SENT is blank",
    ])
    expect report_body().contains("G4XY  40m   CW    left 20m after 5:00")
  })
}

test "a log's warning stops the entry" with scenarios {
  with_old_entry(() => {
    as_logger(() => io.remove("logs/mult.adi"))
    expect_no_entry("logs run.adi mult.adi {to_entry} entry.log", ["mult.adi is missing"])
  })
}

const second_is_unfinished = "run.adi: record 2 is unfinished, so it isn't checked"

test "a record in UTF-16 stops the entry, and the next is still checked" with scenarios {
  with_old_entry(() => {
    added = in_utf16(contest_record("1203 K2B 20m"), :little_endian)
    write_file("logs/run.adi", concat([
      contest_record("1200 K1A 20m"),
      added,
      contest_record("1205 K3C 40m"),
    ]))
    expect_no_entry("logs run.adi {to_entry} -", [second_is_unfinished])
    expect report_body().contains("run.adi   correct         2      1\n")
    expect report_body().contains("K3C   40m   CW    left 20m after 5:00")
    expect report_body().contains("Warning: {second_is_unfinished}")
  })
}

test "a last record in UTF-16 of the other byte order stops the entry" with scenarios {
  with_old_entry(() => {
    added = in_utf16(contest_record("1203 K2B 20m").replace("<EOR>", "<eor>"), :big_endian)
    write_file("logs/run.adi", concat([contest_record("1200 K1A 20m"), added]))
    expect_no_entry("logs run.adi {to_entry} entry.log", [second_is_unfinished])
    expect report_body().contains("run.adi   correct         1      0\n")
  })
}

test "512 bytes of 0xFF in the middle of a log stop the entry" with scenarios {
  with_old_entry(() => {
    var log = copy restless_log.bytes
    from = 2 * contest_record("120000 K1A 20m").size - "EOR>\n".size
    for i in from..from + 512 { log[i] = 0xff }
    write_file("logs/run.adi", log)
    refusal = run_command("logs run.adi {to_entry} entry.log")
    expect refusal.exit_code == 1 and refusal.stderr.contains(second_is_unfinished)
    expect read_file("entry.log") == "old\n" and report_body().contains("correct         4")
  })
}

test "a callsign that's cut short before a letter such as Ø stops the entry" with scenarios {
  with_old_entry(() => {
    write_file("logs/run.adi", contest_record("1200 SMØABC 20m"))
    write_file("logs/mult.adi", contest_record("1201 SMØABC 20m").replace("CALL:7", "CALL:2"))
    expect_no_entry("logs run.adi mult.adi {to_entry} -", [
      "mult.adi: record 1 has an invalid CALL, so it isn't checked",
    ])
    expect report_body().contains("run.adi   correct         1      0\n")
    expect report_body().contains("mult.adi  correct         0      0\n")
  })
}

test "a callsign that's cut short before a hyphen stops the entry" with scenarios {
  with_old_entry(() => {
    cut = contest_record("1201 K1ABC-7 20m").replace("CALL:7", "CALL:5")
    write_file("logs/run.adi", contest_record("1200 K2B 20m") + cut)
    expect_no_entry("logs run.adi {to_entry} -", [
      "run.adi: record 2 has an invalid CALL, so it isn't checked",
    ])
    expect report_body().contains("run.adi   correct         1      0\n")
  })
}

test "wrong lengths and a lost <EOR> each give their own reason" with scenarios {
  with_old_entry(() => {
    write_file(
      "logs/run.adi",
      [
        contest_record("1200 K1A 20m").replace("K1A ", "K1A/"),
        contest_record("1201 K2B 20m", "EU", more: "-005"),
        contest_record("1202 K3C 20m").replace("<EOR>", ""),
        contest_record("1202 K4D 20m"),
      ].join(""),
    )
    expect_no_entry("logs run.adi {to_entry} -", [
      "run.adi: record 1 has an invalid CALL, so it isn't checked",
      "run.adi: record 3 has more than one CALL, so it isn't checked",
      "run.adi, 2027-01-09 12:01:00, K2B: SRX_STRING has a wrong length",
    ])
    expect report_body().contains("run.adi   correct         1      0\n")
  })
}

test "a reason can't send control characters to any output" with scenarios {
  with_old_entry(() => {
    write_file("logs/run.adi", contest_record("1206 W1\u{1b}[7M\u{7} 20m"))
    failure = run_command("logs run.adi {to_entry} -")
    expect failure.exit_code == 1 and failure.stdout == ""
    for text in [failure.stderr, report_body()] {
      expect text.contains("W1") and not text.contains("\u{1b}[7M") and not text.contains("\u{7}")
    }
  })
}

// An output that can't be saved.

test "an entry that can't be saved is a failure, and the report says why" with scenarios {
  with_old_entry(() => {
    expect_no_entry("logs run.adi {to_entry} nowhere/entry", [
      "can't write the entry: \"nowhere/entry\": no such file or folder",
    ])
    expect_no_entry("logs run.adi {to_entry} entry.log/entry", [
      "can't write the entry: \"entry.log/entry\": it isn't a folder",
    ])
  })
}

test "a full disk leaves the old entry" with scenarios {
  with_old_entry(() => {
    set_disk_fault(:full)
    failure = run_command("logs run.adi {to_entry} entry.log")
    set_disk_fault(:ok)
    expect failure.exit_code == 1 and failure.stderr.contains("can't write the entry")
    expect read_file("entry.log") == "old\n"
  })
}

test "a report that can't be written is a failure, and the reasons are still given" with scenarios {
  with_old_entry(() => {
    failure = run_command("logs run.adi gone.adi {to_entry} entry.log --report nowhere/report")
    expect failure.exit_code == 1 and read_file("entry.log") == "old\n"
    expect failure.stderr.contains("gone.adi is missing") and failure.stderr.contains("nowhere")

    expect run_command("logs run.adi {to_entry} entry.log --report nowhere/report").exit_code == 1
    expect read_file("entry.log") == restless_entry
  })
}
