import io
import system { Disks, FakeDisk }
import time
import unix { FakeWatch }
import ../logs/samples { sprint_record }
import ../watch/position_log { Position }

with Fs, Disk, Disks, FileInfo, FileControl = FakeDisk.new(), Watch = FakeWatch.new()

const plain_form = Form { call: "W1AW", headers: [], sent: ["STX"], received: ["NAME", "QTH"] }

fn draft_of(log: Str, fast_by: Duration = 0s, form: Form = plain_form) -> Draft {
  io.make_folders("logs") catch _ { panic("the disk works") }
  io.save("logs/run.adi", log) catch _ { panic("the disk works") }
  positions = [Position { name: "run.adi", fast_by }]
  folder = LogFolder.open("logs", positions, form.extra_fields()) catch _ { panic("it's there") }
  compose(folder, form)
}

fn reasons_for(log: Str, fast_by: Duration = 0s, form: Form = plain_form) -> List<Text> {
  _ = draft_of(log, fast_by, form) catch e { return e.reasons }
  []
}

test "the headers come in order, even with no contacts" {
  form = Form { ..plain_form, headers: ["SOAPBOX: b", "CLUB: c", "SOAPBOX: b"] }
  expect draft_of("<EOH>", form: form).text()
    == "START-OF-LOG: 3.0\nCALLSIGN: W1AW\nSOAPBOX: b\nCLUB: c\nSOAPBOX: b\nEND-OF-LOG:\n"
}

test "a contact's text is in capitals, with single spaces" {
  log = sprint_record(call: " k1a/p\n", name: "\tzoë\r\n\u{b}\u{85}\u{a0}\u{2028} ann ")
  expect draft_of(log).contact_lines[0] == "QSO: 14000 CW 2027-01-09 1200 W1AW 1 K1A/P ZOË ANN NY 0"
}

test "each mode has its code" {
  modes = ["cw", "FM", "SSB", "usb", "LSB", "am", "rtty", "FT8", "PH", "RY"]
  lines = draft_of(modes.map(mode => sprint_record(mode: mode)).join("")).contact_lines
  expect lines.map(line => line.words().list()[2]).join(" ") == "CW FM PH PH PH PH RY DG DG DG"
}

test "the time is corrected, and then its seconds are dropped" {
  expect draft_of(sprint_record("000059"), 59s).contact_lines[0].contains(" 2027-01-09 0000 ")
  expect draft_of(sprint_record("000059"), 59.5s).contact_lines[0].contains(" 2027-01-08 2359 ")
}

test "a FREQ with a wrong length gives the band's lower edge" {
  expect draft_of("<FREQ:6>14.025{sprint_record()}").contact_lines[0].starts_with("QSO: 14025 ")
  expect draft_of("<FREQ:5>14.025{sprint_record()}").contact_lines[0].starts_with("QSO: 14000 ")
}

test "contacts that differ only in their exchanges keep their own, in the log's order" {
  log = sprint_record("120100", name: "c") + sprint_record(name: "a") + sprint_record(name: "b")
  expect draft_of(log).contact_lines.map(line => line.words().list()[8]).join("") == "ABC"
}

test "every reason is given, with the time as it was logged" {
  log = sprint_record(call: "k1\u{a0}a", name: " ").replace("<STX:1>1", "")
    + sprint_record("120100")
    + sprint_record("120200", name: "a\u{1b}b").replace("<QTH:2>", "<QTH:1>")
    + sprint_record("120300", call: "K\u{7}").replace("<EOR>", "<STX:1>2<EOR>")
    + sprint_record("250000")
  expect reasons_for(log, 1h) == [
    "run.adi: record 5 has an invalid TIME_ON, so it isn't checked",
    "run.adi, 2027-01-09 12:00:00, K1\u{a0}A: CALL has white space inside",
    "run.adi, 2027-01-09 12:00:00, K1\u{a0}A: STX is missing",
    "run.adi, 2027-01-09 12:00:00, K1\u{a0}A: NAME is blank",
    "run.adi, 2027-01-09 12:02:00, K1A: NAME has a control character",
    "run.adi, 2027-01-09 12:02:00, K1A: QTH has a wrong length",
    "run.adi, 2027-01-09 12:03:00, K\u{7}: CALL has a control character",
    "run.adi, 2027-01-09 12:03:00, K\u{7}: STX has two different values",
  ]
}

test "a field may be in both exchanges, and is then one reason" {
  form = Form { ..plain_form, sent: ["NAME"], received: ["NAME"] }
  expect draft_of(sprint_record(), form: form).contact_lines[0].ends_with(" W1AW ANN K1A ANN 0")
  expect reasons_for(sprint_record(name: ""), form: form).size == 1
}

test "a struck contact has to be complete too" {
  expect reasons_for(sprint_record() + sprint_record("120100", name: "").replace("20m", "40m"))
    == ["run.adi, 2027-01-09 12:01:00, K1A: NAME is blank"]
}

const from_noon = Form {
  ..plain_form,
  hours: Hours { first_minute: time.parse("2027-01-09T12:00:00Z") },
}

test "a contact outside the contest keeps its place, and isn't claimed or struck" {
  draft = draft_of(sprint_record("120030") + sprint_record("120029"), 30s, from_noon)
  expect draft.struck.is_empty()
    and draft.contact_lines == [
      "X-QSO: 14000 CW 2027-01-09 1159 W1AW 1 K1A ANN NY 0",
      "QSO: 14000 CW 2027-01-09 1200 W1AW 1 K1A ANN NY 0",
    ]
}

test "a contact outside the contest has to be complete too" {
  expect reasons_for(sprint_record("115959", name: ""), form: from_noon)
    == ["run.adi, 2027-01-09 11:59:59, K1A: NAME is blank"]
}

test "whatever a contact holds, it's on one line or there's no entry" (call: Text, name: Text) {
  set_time_limit(120s)
  gap = each("", " ", "\n", "\r", "\u{1c}", "\u{2029}")
  log = sprint_record(call: "K{call}", name: "a{gap}{name}z")
  draft = draft_of(log) catch e {
    expect not e.reasons.is_empty()
    return
  }

  expect draft.text().lines().size == 4 and not draft.text().contains("  ")
  expect draft.contact_lines[0].chars.all(
    char => char == ' ' or (char > ' ' and not char.is_space())
  )
}
