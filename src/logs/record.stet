// Gathers one record's fields, and makes a QSO of them or says why it can't.
pub module

import time
import unicode
import ./band { Band }
import ./extras { Extras }
import ./field { Field, field_named }
import ./lengths { has_wrong_length_or_lost_suffix }
import ./qso { Qso }

// Why a record couldn't be read.
pub type Fault = missing(Field) | invalid(Field) | repeated(Field) | overrun | unfinished

pub fn Fault.describe(self) -> Text {
  match self {
    :missing(field) => "has no {field.tag}"
    :invalid(field) => "has an invalid {field.tag}"
    :repeated(field) => "has more than one {field.tag}"
    :overrun => "has a field that's shorter than its stated length"
    :unfinished => "is unfinished"
  }
}

// The fields that have been read since the last <EOR>.
internal data Record {
  values: Map<Field, List<u8>> = Map(),
  is_begun: Bool = false,
  // Two different values mean that an <EOR> was lost, and that one contact would hide another.
  repeated: Field? = none,
  has_overrun: Bool = false,
  wrong_lengths: Set<Field> = Set(),
  extras: Extras = Extras.new(),
}

// `rest` is what follows the value in the file.
internal fn Record.add(edit self, name: [u8], value: [u8], rest: [u8]) {
  // No value is replaced unnoticed, whichever field it's in.
  claim every field: Field {
    if (old @values).get(field) is some(earlier) {
      @values.get(field) == earlier or @repeated is not none
    }
  }

  // Nor is one ignored.
  claim if Field.all.first_where(each => name.equals_no_case_ascii(each.tag)) is some(field) {
    @values.get(field) is some(kept) and kept == value
  }

  claim if old @repeated is not none { @repeated is not none }

  @is_begun = true
  field = field_named(name) else return
  if @values.get(field) is some(earlier) and earlier != value { @repeated = field }
  if has_wrong_length_or_lost_suffix(value, rest) { @wrong_lengths.add(field) }
  @values[field] = copy value
}

// Returns none if the field is absent or blank.
fn Record.optional(self, field: Field) -> Str? {
  value = try @values.get(field)
  if @wrong_lengths.has(field) { fail Fault.invalid(field) }
  text = unicode.trim(value.utf8() else fail Fault.invalid(field))
  if text.is_empty() { none } else { text }
}

fn Record.required(self, field: Field) -> Str { @optional(field) else fail Fault.missing(field) }

internal fn Record.qso(self) -> Qso {
  claim if @repeated is not none { fails }

  if @has_overrun { fail Fault.overrun }
  if @repeated is some(field) { fail Fault.repeated(field) }

  call = @required(:call)
  date = parse_date(@required(:date)) else fail Fault.invalid(:date)
  time_on = parse_time(@required(:time_on)) else fail Fault.invalid(:time_on)
  Qso.new(date.at(time_on), call, @band(), @required(:mode))
}

fn Record.band(self) -> Band {
  if @optional(:band) is some(label) {
    return Band.from_label(label) else fail Fault.invalid(:band)
  }

  frequency = @optional(:frequency) else fail Fault.missing(:band)
  mhz = frequency.to_float() else fail Fault.invalid(:frequency)
  Band.from_mhz(mhz) else fail Fault.invalid(:frequency)
}

// Reads YYYYMMDD.
fn parse_date(text: Str) -> time.Date? {
  if text.size != 8 { return none }
  digits = try text.parse_digits(10)
  time.Date.of(digits / 10_000, digits / 100 % 100, digits % 100)
}

// Reads HHMMSS or HHMM.
fn parse_time(text: Str) -> time.TimeOfDay? {
  digits = try text.parse_digits(10)
  match text.size {
    4 => time.TimeOfDay.of(digits / 100, digits % 100, 0)
    6 => time.TimeOfDay.of(digits / 10_000, digits / 100 % 100, digits % 100)
    else => none
  }
}
