// Reads a log in ADIF, where a field is written <NAME:LENGTH>value and a record ends with <EOR>.
pub module

import ./damage { next_damage }
import ./extras { Extras }
import ./qso { Qso }
import ./record { Fault, Record }
import ./tokens { next_token }

pub data BadRecord { number: Int, fault: Fault }

// Every record of a file is in `qsos` or `bad_records`, in the file's order.
pub data Parsed {
  qsos: List<Qso> = [],
  extras: List<Extras> = [],  // one for each QSO
  bad_records: List<BadRecord> = [],
  is_adif: Bool = false,  // whether the file has the end of a header or of a record
}

pub fn Parsed.is_cut_short(self) -> Bool uses nothing {
  @bad_records.last() is some(bad)
    and bad.number == @record_count()
    and bad.fault is :unfinished | :overrun
}

fn Parsed.record_count(self) -> Int { @qsos.size + @bad_records.size }

pub fn parse(bytes: [u8], extra_fields: [Text] = []) -> Parsed uses nothing {
  var parsed = Parsed {}, at = 0
  while next_damage(bytes, at) is some(damage) {
    is_in_record = parsed.read(bytes[at..damage.from], extra_fields)

    // A hole may be more of the last record that was reported, but each <EOR> ends a new one.
    if is_in_record or damage.ends_record or not parsed.is_cut_short() {
      parsed.reject(:unfinished)
    }

    at = damage.to
  }

  if parsed.read(bytes[at..], extra_fields) { parsed.reject(:unfinished) }

  // A binary file, or one that's all in UTF-16, looks damaged too, but has no records to report.
  if at > 0 and not parsed.is_adif { Parsed {} } else { parsed }
}

// Adds the records of a stretch that has no damage. Returns true if it stops inside another.
fn Parsed.read(edit self, bytes: [u8], extra_fields: [Text]) -> Bool {
  var record = Record {}, record_start = 0, at = 0
  while next_token(bytes, edit at) is some(token) {
    match token {
      :field(name, value) => {
        record.add(name, value, bytes[at..])
        if extra_fields.first_where(each => name.equals_no_case_ascii(each)) is some(extra) {
          record.extras.add(extra, value, bytes[at..])
        }
      }
      :overrun => (record.is_begun, record.has_overrun) = (true, true)
      :cut_short => record.is_begun = true
      :end_of_header => {
        // A header has none of a contact's fields, so these are from a record that lost its end.
        if not record.values.is_empty() { @reject(:unfinished) }
        @is_adif = true
        (record, record_start) = (Record {}, at)
      }
      :end_of_record => {
        // Whatever else is here was meant as a record, even if none of it is a field.
        is_blank = bytes[record_start..at].trim().equals_no_case_ascii("<EOR>")
        if not is_blank { @add(record) }
        @is_adif = true
        (record, record_start) = (Record {}, at)
      }
    }
  }

  record.is_begun
}

fn Parsed.add(edit self, record: Record) {
  // A record is either read or reported.
  claim @qsos.size + @bad_records.size == (old @qsos).size + (old @bad_records).size + 1

  qso = record.qso() catch fault { return @reject(fault) }
  @qsos.push(qso)
  @extras.push(record.extras)
}

fn Parsed.reject(edit self, fault: Fault) {
  @bad_records.push(BadRecord { number: @record_count() + 1, fault })
}
