// Finds the stretches of a log that can't be ADIF, whatever is around them.

// A power cut can leave zeros where records were, and a failing memory card 0xFF. Shorter runs are
// found in text such as UTF-16.
const min_hole_size = 4

// This is what the two byte orders have in common.
const utf16_end_of_record = "<\u{0}E\u{0}O\u{0}R\u{0}>"

// A hole, or the end of a record in UTF-16.
internal data Damage { from: Int, to: Int, ends_record: Bool }

internal fn next_damage(bytes: [u8], start: Int) -> Damage? {
  var at = start
  loop {
    at += try bytes[at..].find_where(byte => byte is 0 | 0xff)
    if at > start and bytes[at - 1..].starts_with_no_case_ascii(utf16_end_of_record) {
      return Damage { from: at - 1, to: at - 1 + utf16_end_of_record.size, ends_record: true }
    }

    size = bytes[at..].find_where(byte => byte != bytes[at]) else (bytes.size - at)
    if size >= min_hole_size {
      return Damage { from: at, to: at + size, ends_record: false }
    }

    at += size
  }
}
