// Reads a log in ADIF, where a field is written <NAME:LENGTH>value and a record ends with <EOR>.
pub module

import time
import unicode
import ./band { Band }
import ./extras { Extras }
import ./field { Field, field_named }
import ./lengths { has_wrong_length_or_lost_suffix, is_overrun }
import ./qso { Qso }

// Why a record couldn't be read.
pub type Fault = missing(Field) | invalid(Field) | repeated(Field) | overrun | unfinished

pub fn Fault.describe(self) -> Text {
  match self {
    :missing(field) => "has no {field.tag}"
    :invalid(field) => "has an invalid {field.tag}"
    :repeated(field) => "has more than one {field.tag}"
    :overrun => "has a field that's shorter than its stated length"
    :unfinished => "is unfinished"
  }
}

pub data BadRecord { number: Int, fault: Fault }

// Every record of a file is in `qsos` or `bad_records`, in the file's order.
pub data Parsed {
  qsos: List<Qso> = [],
  extras: List<Extras> = [],  // one for each QSO
  bad_records: List<BadRecord> = [],
  is_adif: Bool = false,  // whether the file has the end of a header or of a record
}

pub fn Parsed.is_cut_short(self) -> Bool uses nothing {
  @bad_records.last() is some(bad)
    and bad.number == @record_count()
    and bad.fault is :unfinished | :overrun
}

fn Parsed.record_count(self) -> Int { @qsos.size + @bad_records.size }

pub fn parse(bytes: [u8], extra_fields: [Text] = []) -> Parsed uses nothing {
  var parsed = Parsed {}, at = 0
  while next_damage(bytes, at) is some(damage) {
    is_in_record = parsed.read(bytes[at..damage.from], extra_fields)

    // A hole may be more of the last record that was reported, but each <EOR> ends a new one.
    if is_in_record or damage.ends_record or not parsed.is_cut_short() {
      parsed.reject(:unfinished)
    }

    at = damage.to
  }

  if parsed.read(bytes[at..], extra_fields) { parsed.reject(:unfinished) }

  // A binary file, or one that's all in UTF-16, looks damaged too, but has no records to report.
  if at > 0 and not parsed.is_adif { Parsed {} } else { parsed }
}

// A power cut can leave zeros where records were, and a failing memory card 0xFF. Shorter runs are
// found in text such as UTF-16.
const min_hole_size = 4

// This is what the two byte orders have in common.
const utf16_end_of_record = "<\u{0}E\u{0}O\u{0}R\u{0}>"

// A hole, or the end of a record in UTF-16.
data Damage { from: Int, to: Int, ends_record: Bool }

fn next_damage(bytes: [u8], start: Int) -> Damage? {
  var at = start
  loop {
    at += try bytes[at..].find_where(byte => byte is 0 | 0xff)
    if at > start and bytes[at - 1..].starts_with_no_case_ascii(utf16_end_of_record) {
      return Damage { from: at - 1, to: at - 1 + utf16_end_of_record.size, ends_record: true }
    }

    size = bytes[at..].find_where(byte => byte != bytes[at]) else (bytes.size - at)
    if size >= min_hole_size {
      return Damage { from: at, to: at + size, ends_record: false }
    }

    at += size
  }
}

// Adds the records of a stretch that has no damage. Returns true if it stops inside another.
fn Parsed.read(edit self, bytes: [u8], extra_fields: [Text]) -> Bool {
  var record = Record {}, record_start = 0, at = 0
  while next_token(bytes, edit at) is some(token) {
    match token {
      :field(name, value) => {
        record.add(name, value, bytes[at..])
        if extra_fields.first_where(each => name.equals_no_case_ascii(each)) is some(extra) {
          record.extras.add(extra, value, bytes[at..])
        }
      }
      :overrun => (record.is_begun, record.has_overrun) = (true, true)
      :cut_short => record.is_begun = true
      :end_of_header => {
        // A header has none of a contact's fields, so these are from a record that lost its end.
        if not record.values.is_empty() { @reject(:unfinished) }
        @is_adif = true
        (record, record_start) = (Record {}, at)
      }
      :end_of_record => {
        // Whatever else is here was meant as a record, even if none of it is a field.
        is_blank = bytes[record_start..at].trim().equals_no_case_ascii("<EOR>")
        if not is_blank { @add(record) }
        @is_adif = true
        (record, record_start) = (Record {}, at)
      }
    }
  }

  record.is_begun
}

fn Parsed.add(edit self, record: Record) {
  // A record is either read or reported.
  claim @qsos.size + @bad_records.size == (old @qsos).size + (old @bad_records).size + 1

  qso = record.qso() catch fault { return @reject(fault) }
  @qsos.push(qso)
  @extras.push(record.extras)
}

fn Parsed.reject(edit self, fault: Fault) {
  @bad_records.push(BadRecord { number: @record_count() + 1, fault })
}

type Token = field(name: [u8], value: [u8]) | end_of_header | end_of_record | overrun | cut_short

// Returns the next token and moves `at` past it. Any other text is a comment.
fn next_token(bytes: [u8], edit at: Int) -> Token? {
  loop {
    at += try bytes[at..].find('<')
    close = bytes[at..].find('>') else {
      at = bytes.size
      return :cut_short
    }

    // A comment may have a < of its own before the tag's.
    (_, tag) = bytes[at..at + close].cut_last('<')
    (name, details) = (tag else panic("the slice begins with <")).cut(':')
    at += close + 1

    if name.equals_no_case_ascii("EOR") { return :end_of_record }
    if name.equals_no_case_ascii("EOH") { return :end_of_header }

    // The length may be followed by a type, as in <QSO_DATE:8:D>.
    (digits, _) = (details else continue).cut(':')
    length = digits.parse_digits(10) else continue

    // What such a length would have swallowed is read as tags instead.
    if is_overrun(bytes[at..], length) { return :overrun }
    if length > bytes.size - at {
      at = bytes.size
      return :cut_short
    }

    at += length
    return :field(name, bytes[at - length..at])
  }
}

// The fields that have been read since the last <EOR>.
type Record {
  values: Map<Field, List<u8>> = Map(),
  is_begun: Bool = false,
  // Two different values mean that an <EOR> was lost, and that one contact would hide another.
  repeated: Field? = none,
  has_overrun: Bool = false,
  wrong_lengths: Set<Field> = Set(),
  extras: Extras = Extras.new(),
}

// `rest` is what follows the value in the file.
fn Record.add(edit self, name: [u8], value: [u8], rest: [u8]) {
  // No value is replaced unnoticed, whichever field it's in.
  claim every field: Field {
    if (old @values).get(field) is some(earlier) {
      @values.get(field) == earlier or @repeated is not none
    }
  }

  // Nor is one ignored.
  claim if Field.all.first_where(each => name.equals_no_case_ascii(each.tag)) is some(field) {
    @values.get(field) is some(kept) and kept == value
  }

  claim if old @repeated is not none { @repeated is not none }

  @is_begun = true
  field = field_named(name) else return
  if @values.get(field) is some(earlier) and earlier != value { @repeated = field }
  if has_wrong_length_or_lost_suffix(value, rest) { @wrong_lengths.add(field) }
  @values[field] = copy value
}

// Returns none if the field is absent or blank.
fn Record.optional(self, field: Field) -> Str? {
  value = try @values.get(field)
  if @wrong_lengths.has(field) { fail Fault.invalid(field) }
  text = unicode.trim(value.utf8() else fail Fault.invalid(field))
  if text.is_empty() { none } else { text }
}

fn Record.required(self, field: Field) -> Str { @optional(field) else fail Fault.missing(field) }

fn Record.qso(self) -> Qso {
  claim if @repeated is not none { fails }

  if @has_overrun { fail Fault.overrun }
  if @repeated is some(field) { fail Fault.repeated(field) }

  call = @required(:call)
  date = parse_date(@required(:date)) else fail Fault.invalid(:date)
  time_on = parse_time(@required(:time_on)) else fail Fault.invalid(:time_on)
  Qso.new(date.at(time_on), call, @band(), @required(:mode))
}

fn Record.band(self) -> Band {
  if @optional(:band) is some(label) {
    return Band.from_label(label) else fail Fault.invalid(:band)
  }

  frequency = @optional(:frequency) else fail Fault.missing(:band)
  mhz = frequency.to_float() else fail Fault.invalid(:frequency)
  Band.from_mhz(mhz) else fail Fault.invalid(:frequency)
}

// Reads YYYYMMDD.
fn parse_date(text: Str) -> time.Date? {
  if text.size != 8 { return none }
  digits = try text.parse_digits(10)
  time.Date.of(digits / 10_000, digits / 100 % 100, digits % 100)
}

// Reads HHMMSS or HHMM.
fn parse_time(text: Str) -> time.TimeOfDay? {
  digits = try text.parse_digits(10)
  match text.size {
    4 => time.TimeOfDay.of(digits / 100, digits % 100, 0)
    6 => time.TimeOfDay.of(digits / 10_000, digits / 100 % 100, digits % 100)
    else => none
  }
}
