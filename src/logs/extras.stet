// The fields of a record that only the Cabrillo entry needs. They're kept apart from its Qso, so
// that no flag can depend on them.
pub module

import unicode
import ./lengths { has_wrong_length }

// Why a field can't be used.
pub table Flaw | description: Str {
  missing      | "is missing"
  blank        | "is blank"
  repeated     | "has two different values"
  wrong_length | "has a wrong length"
  not_utf8     | "isn't UTF-8"
}

data Extra { name: Text, value: List<u8>, flaw: Flaw? = none }

pub type Extras { fields: List<Extra> = [] }

pub Extras is Equal

pub fn Extras.new() -> Extras { Extras {} }

// `rest` is what follows the value in the file.
internal fn Extras.add(edit self, name: Str, value: [u8], rest: [u8]) {
  at = @fields.find_where(field => field.name == name) else {
    @fields.push(Extra { name, value })
    @fields.size - 1
  }

  edit field = @fields[at]
  if field.value != value { field.flaw = :repeated }
  if has_wrong_length(value, rest) { field.flaw = :wrong_length }
}

// Returns the field's text, trimmed. `name` is spelled as it was when the log was parsed.
pub fn Extras.get(self, name: Str) -> Str {
  field = @fields.first_where(field => field.name == name) else fail Flaw.missing
  if field.flaw is some(flaw) { fail flaw }
  text = unicode.trim(field.value.utf8() else fail Flaw.not_utf8)
  if text.is_empty() { fail Flaw.blank }
  text
}
