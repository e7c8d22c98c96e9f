// Splits ADIF into its fields and the ends of its header and records.
import ./lengths { is_overrun }

internal type Token =
  | field(name: [u8], value: [u8])
  | end_of_header
  | end_of_record
  | overrun
  | cut_short

// Returns the next token and moves `at` past it. Any other text is a comment.
internal fn next_token(bytes: [u8], edit at: Int) -> Token? {
  loop {
    at += try bytes[at..].find('<')
    close = bytes[at..].find('>') else {
      at = bytes.size
      return :cut_short
    }

    // A comment may have a < of its own before the tag's.
    (_, tag) = bytes[at..at + close].cut_last('<')
    (name, details) = (tag else panic("the slice begins with <")).cut(':')
    at += close + 1

    if name.equals_no_case_ascii("EOR") { return :end_of_record }
    if name.equals_no_case_ascii("EOH") { return :end_of_header }

    // The length may be followed by a type, as in <QSO_DATE:8:D>.
    (digits, _) = (details else continue).cut(':')
    length = digits.parse_digits(10) else continue

    // What such a length would have swallowed is read as tags instead.
    if is_overrun(bytes[at..], length) { return :overrun }
    if length > bytes.size - at {
      at = bytes.size
      return :cut_short
    }

    at += length
    return :field(name, bytes[at - length..at])
  }
}
