// Whether a field's stated length is wrong, as after a correction by hand.
//
// `is_overrun` is asked of every field, since a length that's far too long could hide a contact.
// The other two are asked of a value that's going to be used, and `rest` is what follows it.
import unicode
import ./field { Field }

internal inline fn has_wrong_length(value: [u8], rest: [u8]) -> Bool {
  // A < is the start of the next tag, which a length that's too long has taken in.
  value.has('<') or stops_mid_word(value, rest)
}

// A field that the rules need is held to more than an exchange is, since K1ABC isn't K1ABC/P.
internal fn has_wrong_length_or_lost_suffix(value: [u8], rest: [u8]) -> Bool {
  has_wrong_length(value, rest) or stops_before_slash(value, rest)
}

// A word may have any character in it, as in EU-005 or José.
fn stops_mid_word(value: [u8], rest: [u8]) -> Bool {
  (some(last), some(next)) = (value.last(), rest.first()) else return false
  if last.is_space() or next.is_space() or next == '<' { return false }
  if rest.starts_with("//") { return false }  // Some programs begin a comment with //.
  if next is 0x80..=0xbf { return true }      // It stops inside a character.

  text = rest[..rest.find_or_end('<')].utf8_lossy()
  (remainder, _) = unicode.split_prefix_where(text, char => not char.is_space())
  remainder.chars.any(char => unicode.is_letter(char) or char.is_digit())
}

fn stops_before_slash(value: [u8], rest: [u8]) -> Bool {
  if rest.first() != '/' or rest.starts_with("//") { return false }
  value.last() is some(last) and not last.is_space()
}

// Whether a value of `length` at the start of `rest` has run on into what was written after it.
// A sound value may hold anything, so a tag inside it isn't enough to show that.
internal fn is_overrun(rest: [u8], length: Int) -> Bool {
  if not has_tag(rest, length, tag => is_needed(tag)) { return false }
  if length > rest.size { return true }

  following = rest[length..].trim_start()
  if not following.is_empty() and not following.starts_with("<") { return true }

  // It ends where a value could, so it's believed unless it would hide a whole contact.
  has_tag(rest, length, tag => opens(tag, :call))
    and has_tag(rest, length, tag => opens(tag, :time_on))
}

// Whether a tag that passes `test` begins in the first `length` bytes. It's given the bytes that
// follow the tag's <.
fn has_tag(bytes: [u8], length: Int, test: fn([u8]) -> Bool) -> Bool {
  for i, byte in bytes.first_items(length) {
    if byte == '<' and test(bytes[i + 1..]) { return true }
  }

  false
}

fn is_needed(tag: [u8]) -> Bool {
  tag.starts_with_no_case_ascii("EOR>") or Field.all.any(field => opens(tag, field))
}

fn opens(tag: [u8], field: Field) -> Bool {
  tag.starts_with_no_case_ascii(field.tag) and tag.get(field.tag.size) == ':'
}
