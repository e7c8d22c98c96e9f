// The fields of a record that only the Cabrillo entry needs. They're kept apart from its Qso, so
// that no flag can depend on them.
pub module

import unicode

// Why a field can't be used.
pub table Flaw | description: Str {
  missing      | "is missing"
  blank        | "is blank"
  repeated     | "has two different values"
  wrong_length | "has a wrong length"
  not_utf8     | "isn't UTF-8"
}

data Extra { name: Text, value: List<u8>, flaw: Flaw? = none }

pub type Extras { fields: List<Extra> = [] }

pub Extras is Equal

pub fn Extras.new() -> Extras { Extras {} }

// `rest` is what follows the value in the file.
internal fn Extras.add(edit self, name: Str, value: [u8], rest: [u8]) {
  at = @fields.find_where(field => field.name == name) else {
    @fields.push(Extra { name, value })
    @fields.size - 1
  }

  edit field = @fields[at]
  if field.value != value { field.flaw = :repeated }

  // A < is the start of the next tag, which a length that's too long has taken in.
  if value.has('<') or cuts_word(value, rest) { field.flaw = :wrong_length }
}

// A word may have any character in it, as in EU-005 or José.
internal fn cuts_word(value: [u8], rest: [u8]) -> Bool {
  (some(last), some(next)) = (value.last(), rest.first()) else return false
  if last.is_space() or next.is_space() or next == '<' { return false }
  if rest.starts_with("//") { return false }  // Some programs begin a comment with //.
  if next is 0x80..=0xbf { return true }      // It stops inside a character.

  text = rest[..rest.find_or_end('<')].utf8_lossy()
  (remainder, _) = unicode.split_prefix_where(text, char => not char.is_space())
  remainder.chars.any(char => unicode.is_letter(char) or char.is_digit())
}

// Returns the field's text, trimmed. `name` is spelled as it was when the log was parsed.
pub fn Extras.get(self, name: Str) -> Str {
  field = @fields.first_where(field => field.name == name) else fail Flaw.missing
  if field.flaw is some(flaw) { fail flaw }
  text = unicode.trim(field.value.utf8() else fail Flaw.not_utf8)
  if text.is_empty() { fail Flaw.blank }
  text
}
