// The entry that the station submits, in the Cabrillo format.
import unicode
import ../logs/extras { Extras }
import ../rules/contact { Contact, Ruling }
import ../rules/hours { Hours }
import ../rules/station
import ../watch/log_folder { LogFolder }
import ./wording

// What the captain chose. The callsign and the fields' names are in capitals.
pub data Form {
  call: Text,
  headers: List<Text>,
  sent: List<Text>,
  received: List<Text>,
  hours: Hours = Hours {},
}

// The folder has to be opened with these.
pub fn Form.extra_fields(self) -> List<Text> { @sent + @received + ["FREQ"] }

pub const own_tags: List<Text> = ["START-OF-LOG", "CALLSIGN", "QSO", "X-QSO", "END-OF-LOG"]

pub data Draft {
  opening_lines: List<Text>,
  contact_lines: List<Text>,
  struck: List<Ruling>,
  outside: List<Ruling>,
}

pub fn Draft.text(self) -> Text {
  claim result.ends_with("END-OF-LOG:\n")

  var text = "{@opening_lines.join("\n")}\n"
  for line in @contact_lines {
    text.add(line)
    text.push('\n')
  }

  text.add("END-OF-LOG:\n")
  text
}

pub data NoEntry { reasons: List<Text> } where not reasons.is_empty()

// Fails with every reason, if any contact would be left out or incomplete.
pub fn compose(folder: LogFolder, form: Form) -> Draft uses nothing {
  // No entry is partial.
  claim if succeeds {
    every file in folder.files { file.log.warnings.is_empty() }
  }

  claim if succeeds {
    result.opening_lines == ["START-OF-LOG: 3.0", "CALLSIGN: {form.call}"] + form.headers
  }

  claim if succeeds { result.contact_lines.size == folder.contacts().size }
  claim if succeeds {
    every i, ruling in station.rulings(folder.contacts(), form.hours) {
      is_line_for(result.contact_lines[i], ruling, folder, form)
    }
  }

  claim if succeeds {
    result.struck
      == station.rulings(folder.contacts(), form.hours).filter(ruling => ruling.is_struck())
  }

  claim if succeeds {
    result.outside
      == station.rulings(folder.contacts(), form.hours).filter(ruling => ruling.is_outside())
  }

  // The station never claims a contact outside the contest.
  claim if succeeds {
    every i, ruling in station.rulings(folder.contacts(), form.hours) {
      if form.hours.excludes(ruling.contact.at) { result.contact_lines[i].starts_with("X-QSO: ") }
    }
  }

  rulings = station.rulings(folder.contacts(), form.hours)
  (contact_lines, unwritable) = lines_for(rulings, folder, form)
  warnings = folder.warnings()
  if not warnings.is_empty() or not unwritable.is_empty() {
    fail NoEntry { reasons: warnings + unwritable }
  }

  Draft {
    opening_lines: ["START-OF-LOG: 3.0", "CALLSIGN: {form.call}"] + form.headers,
    contact_lines,
    struck: rulings.filter(ruling => ruling.is_struck()),
    outside: rulings.filter(ruling => ruling.is_outside()),
  }
}

// Returns the line of each contact that can be written, and the reasons why the others can't.
fn lines_for(rulings: [Ruling], folder: LogFolder, form: Form) -> (List<Text>, List<Text>) {
  claim if result.1.is_empty() { are_lines_for(result.0, rulings, folder, form) }

  sources = sources_in(folder)
  var lines = List<Text>(), reasons = List<Text>()
  for ruling in rulings {
    Source { place, index } = sources[ruling.contact]
    line = contact_line(ruling, folder.files[place].log.extras[index], place, form) catch e {
      reasons.extend(e.reasons)
      continue
    }

    lines.push(line)
  }

  (lines, reasons)
}

spec fn are_lines_for(lines: [Text], rulings: [Ruling], folder: LogFolder, form: Form) -> Bool {
  lines.size == rulings.size and every i in 0..rulings.size {
    is_line_for(lines[i], rulings[i], folder, form)
      and (rulings[i].is_kept() or lines[i].starts_with("X-QSO: "))
  }
}

// Whether a line is made from that contact's own record, and its log's place.
spec fn is_line_for(line: Str, ruling: Ruling, folder: LogFolder, form: Form) -> Bool {
  any place, file in folder.files {
    any index, extras in file.log.extras {
      file.log.contacts.get(index) == ruling.contact
        and contact_line(ruling, extras, place, form) succeeds
        and line == contact_line(ruling, extras, place, form)
    }
  }
}

// A log's place among the LOGs, and a contact's index in that log.
data Source { place: Int, index: Int }

spec fn Source.holds(self, contact: Contact, folder: LogFolder) -> Bool {
  folder.files.get(@place) is some(file) and file.log.contacts.get(@index) == contact
}

fn sources_in(folder: LogFolder) -> Map<Contact, Source> {
  claim every contact, source in result { source.holds(contact, folder) }

  var sources = Map<Contact, Source>()
  for place, file in folder.files {
    for index, contact in file.log.contacts { sources[contact] = Source { place, index } }
  }

  sources
}

fn contact_line(ruling: Ruling, extras: Extras, place: Int, form: Form) -> Text {
  claim if succeeds {
    if ruling.verdict is :kept {
      result.starts_with("QSO: ")
    } else {
      result.starts_with("X-QSO: ")
    }
  }

  Contact { at, qso, .. } = ruling.contact
  var faults = List<Text>()
  if qso.call.chars.any(char => char.is_space()) {
    faults.push("CALL has white space inside")
  } else if has_control_char(qso.call) {
    faults.push("CALL has a control character")
  }

  sent = exchange(extras, form.sent, edit faults)
  received = exchange(extras, form.received, edit faults)
  if not faults.is_empty() {
    fail NoEntry { reasons: faults.map(fault => "{wording.as_logged(ruling.contact)}: {fault}") }
  }

  tag = if ruling.is_kept() { "QSO" } else { "X-QSO" }
  khz = qso.band.khz(extras.get("FREQ") catch _ { none })
  "{tag}: {khz} {mode_code(qso.mode)} {wording.date_and_minute(at)} {form.call} {sent}"
    + " {qso.call} {received} {place}"
}

fn exchange(extras: Extras, fields: [Text], edit faults: List<Text>) -> Text {
  var words = List<Text>()
  for field in fields {
    value = extras.get(field) catch flaw {
      faults.push_unique("{field} {flaw.description}")
      continue
    }

    text = unicode.upper(unicode.words(value).join(" "))
    if has_control_char(text) { faults.push_unique("{field} has a control character") }
    words.push(text)
  }

  words.join(" ")
}

fn has_control_char(text: Str) -> Bool { text.chars.any(char => char.is_unsafe_to_print()) }

table mode_code(mode: Str) -> Str {
  "CW"          => "CW"
  "FM"          => "FM"
  "SSB" or "AM" => "PH"
  "RTTY"        => "RY"
  else          => "DG"
}
