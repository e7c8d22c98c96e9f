import time
import ./band { Band }
import ./field { Field }
import ./samples { ByteOrder, in_utf16 }

fn at(text: Str) -> Moment { time.parse(text) else panic("a test's time is invalid") }

const first = "<CALL:5>K1ABC <QSO_DATE:8>20270109 <TIME_ON:4>1200 <BAND:3>20m <MODE:2>CW <EOR>\n"
const second = "<CALL:4>G4XY <QSO_DATE:8>20270109 <TIME_ON:6>235959 <BAND:3>40m <MODE:3>SSB <EOR>\n"

test "reads the records after a header" {
  parsed = parse("Made by <someone>, 1 < 2\n<ADIF_VER:5>3.1.4 <EOH>\n{first}{second}")
  expect parsed.bad_records.is_empty() and parsed.is_adif
  expect parsed.qsos == [
    Qso.new(at("2027-01-09T12:00:00Z"), "K1ABC", :m20, "CW"),
    Qso.new(at("2027-01-09T23:59:59Z"), "G4XY", :m40, "SSB"),
  ]
}

test "how a program spells a record makes no difference" {
  respelled = "<mode:2>cw<rst_sent:3>599<freq:6:N>14.025\r\n<Call:7> k1abc <time_on:6>120000"
    + "<band:0><qso_date:8:D>20270109<eor><APP_X_EOF>"
  expect parse(respelled) == parse(first)
}

test "FREQ gives each contest band from edge to edge, and no further" {
  edges: List<(Band, Int, Int)> = [
    (:m160, 1_800, 2_000),
    (:m80, 3_500, 4_000),
    (:m40, 7_000, 7_300),
    (:m20, 14_000, 14_350),
    (:m15, 21_000, 21_450),
    (:m10, 28_000, 29_700),
    (:m6, 50_000, 54_000),
    (:m2, 144_000, 148_000),
  ]
  for (band, low_khz, high_khz) in edges {
    for khz in [low_khz - 1, low_khz, high_khz, high_khz + 1] {
      mhz = "{khz / 1000}.{(khz % 1000).zero_pad(3)}"
      parsed = parse(first.replace("<BAND:3>20m", "<FREQ:{mhz.size}>{mhz}"))
      expect (parsed.qsos.first()?.band == band) == (low_khz <= khz <= high_khz)
    }
  }
}

test "BAND comes before FREQ, and SUBMODE isn't compared" {
  extra = each("<FREQ:3>7.1", "<FREQ:5>14025", "<SUBMODE:3>PCW")
  expect parse(extra + first) == parse(first)
}

test "a value may look like a tag, and needn't be UTF-8 unless the rules need it" {
  expect parse(concat(["<COMMENT:14><EOR><CALL:1>X<NAME:1>", [0xe9], first])) == parse(first)
  expect parse(concat(["<CALL:1>", [0xe9], "<EOR>"])).bad_records[0].fault == :invalid(:call)
}

test "a bad record is named, and the others are still read" {
  cases: List<(Text, Text, Fault)> = [
    ("<CALL:5>K1ABC", "<CALL:2>  ", :missing(:call)),
    ("<MODE:2>CW", "", :missing(:mode)),
    ("<BAND:3>20m", "", :missing(:band)),
    ("20m", "21m", :invalid(:band)),
    ("<BAND:3>20m", "<FREQ:5>14025", :invalid(:frequency)),
    ("<BAND:3>20m", "<FREQ:3>NaN", :invalid(:frequency)),
    ("20270109", "20270229", :invalid(:date)),
    ("1200", "2400", :invalid(:time_on)),
    ("<TIME_ON:4>1200", "<TIME_ON:3>120", :invalid(:time_on)),
    ("<EOR>", "<CALL:4>W1AW<EOR>", :repeated(:call)),
  ]
  for (good, bad, fault) in cases {
    parsed = parse(second + first.replace(good, bad) + second)
    expect parsed.qsos.size == 2 and parsed.bad_records == [BadRecord { number: 2, fault }]
  }
}

test "a file that's cut inside a record gives the earlier ones, and says so" {
  parsed = parse(first + second[..each(1..second.size - 1)])
  expect parsed.qsos == parse(first).qsos and parsed.is_cut_short()
}

test "a length beyond the end of the file cuts it short" {
  expect parse("<CALL:9223372036854775807>K1ABC<EOR>").is_cut_short()
}

test "other formats aren't taken for an empty log" {
  expect not parse("START-OF-LOG: 3.0\nQSO: 14025 CW 2027-01-09 1200 W1AW 599 K1ABC 599\n").is_adif
  expect parse("<EOH>") == Parsed { is_adif: true }
}

test "one damaged byte never loses a record in silence" (position: u16, byte: u8) {
  var bytes = copy (first + second).bytes
  bytes[Int(position) % bytes.size] = byte
  parsed = parse(bytes)
  expect parsed.qsos.size == 2 or not parsed.bad_records.is_empty()
}

// The test above seldom draws the few bytes that mean something, so each is tried in every place.
test "no byte of ADIF's own, in any place, loses a record in silence" {
  for position in 0..first.size + second.size {
    for byte in "<>:09 EHOR".bytes {
      var bytes = copy (first + second).bytes
      bytes[position] = byte
      parsed = parse(bytes)
      expect parsed.qsos.size == 2 or not parsed.bad_records.is_empty()
    }
  }
}

test "a header that follows half of a record doesn't hide it" {
  parsed = parse(first.replace("<EOR>", "") + "Joined <ADIF_VER:5>3.1.4 <EOH>" + second)
  expect parsed.qsos == parse(second).qsos
  expect parsed.bad_records == [BadRecord { number: 1, fault: :unfinished }]
  expect not parsed.is_cut_short()
}

test "logs that were joined whole are read as one" {
  header = "Made by <someone> <ADIF_VER:5>3.1.4 <EOH>\n"
  expect parse(header + first + header + second) == parse(first + second)
}

test "a record with no field that can be read is reported, unless it's blank" {
  damaged = each("<CALL>W1AW <MODE>CW", "W1AW 20m CW", "\u{0}\u{0}")
  parsed = parse("{first}{damaged}<EOR>{second}")
  expect parsed.qsos.size == 2
  expect parsed.bad_records == [BadRecord { number: 2, fault: :missing(:call) }]
  expect parse("<EOH> <eor>{first} \r\n<EOR>{second}") == parse(first + second)
}

test "a callsign that was cut off doesn't hide the record that's added next" {
  parsed = parse("<CALL:4>W1{first}{second}")
  expect parsed.qsos == parse(second).qsos and parsed.bad_records.size == 1
}

test "a length that's too long costs only its own record" {
  length = each(84, 9999)
  damaged = second.replace("<EOR>", "<COMMENT:{length}>thanks a lot <EOR>")
  parsed = parse(damaged + first + second)
  expect parsed.qsos == parse(first + second).qsos and parsed.bad_records.size == 1
}

test "a callsign that's corrected by hand, without its length, isn't read as the old one" {
  parsed = parse(first.replace("K1ABC", each("K1ABCD", "K1ABC/P")))
  expect parsed.qsos.is_empty()
  expect parsed.bad_records == [BadRecord { number: 1, fault: :invalid(:call) }]
}

table Piece | text: Str | can_end_word: Bool {
  letter    | "A"       | true
  digit     | "7"       | true
  accented  | "Ø"       | true
  cyrillic  | "Ж"       | true
  hyphen    | "-"       | false
  dot       | "."       | false
  quote     | "’"       | false
  suffix    | "/P"      | true
}

type Pieces = List<Piece> where 1 <= it.size <= 5

// A record with `more` straight after one field's value. Its length takes in `taken` bytes of that.
fn record_with(field: Field, more: Str, taken: Int = 0) -> Text {
  fields: List<(Field, Text)> = [
    (:call, "K1ABC"),
    (:date, "20270109"),
    (:time_on, "1200"),
    if field is :frequency { (:frequency, "14.1") } else { (:band, "20m") },
    (:mode, "CW"),
  ]
  written = fields.map(((each_field, value)) => {
    if each_field == field {
      "<{field.tag}:{value.size + taken}>{value}{more}"
    } else {
      "<{each_field.tag}:{value.size}>{value}"
    }
  })

  "{written.join("")}<EOR>"
}

test "no needed field is believed if it stops inside a word" (field: Field, pieces: Pieces) {
  ending = if pieces[pieces.size - 1].can_end_word { "" } else { "1" }
  more = pieces.map(piece => piece.text).join("") + ending
  for taken in 0..more.size {
    parsed = parse(record_with(field, more, taken) + second)
    expect parsed.qsos == parse(second).qsos
    expect parsed.bad_records == [BadRecord { number: 1, fault: :invalid(field) }]
  }
}

test "any text after a space or // is a comment" (field: Field, pieces: Pieces) {
  comment = pieces.map(piece => piece.text).join("")
  for gap in [" ", "\r\n", "\u{a0}", "//", ", "] {
    expect parse(record_with(field, gap + comment)) == parse(first)
  }
}

test "a needed field can't stop just before a single /" {
  field = each(Field.all)
  expect parse(record_with(field, each("/", "/ P"))).bad_records
    == [BadRecord { number: 1, fault: :invalid(field) }]
}

test "records that a power cut turned to zeros are reported" {
  zeros = "\u{0}".repeat(first.size)
  parsed = parse(first + zeros + second + zeros)
  expect parsed.qsos == parse(first + second).qsos
  expect parsed.bad_records.map(bad => bad.number) == [2, 4] and parsed.is_cut_short()
}

// Programs put a record's fields in different orders, with or without spaces.
table Layout   | names: Str                                    | gap: Str {
  call_first   | "CALL QSO_DATE TIME_ON BAND MODE RST COMMENT" | " "
  time_first   | "RST QSO_DATE TIME_ON MODE BAND CALL COMMENT" | ""
  alphabetical | "BAND CALL COMMENT MODE QSO_DATE RST TIME_ON" | "\r\n"
}

// The nth contact of a run on one band.
fn Layout.record(self, n: Int) -> Text {
  fields = @names.words().map(name => {
    value: Text = match name {
      "CALL" => "K{n}ABC/P"
      "QSO_DATE" => "20270109"
      "TIME_ON" => "120{n}30"
      "BAND" => "20m"
      "MODE" => "RTTY"
      "RST" => "599"
      else => "thanks a lot"
    }

    "<{name}:{value.size}>{value}{@gap}"
  })

  "{fields.join("")}<EOR>\n"
}

// Expects no contact but those that were logged, and a warning if any of those is left out.
fn expect_accounted_for(logged: [Qso], parsed: Parsed) {
  expect parsed.qsos.all(qso => logged.has(qso))
  expect parsed.qsos == logged or not parsed.bad_records.is_empty()
}

test "no length, on any field, makes up a contact, hides one or costs more than two" {
  layout = each(Layout.all)
  (damaged, later) = (layout.record(1), layout.record(2) + layout.record(3) + layout.record(4))
  logged = parse(damaged + later).qsos
  expect logged.size == 4
  for name in layout.names.words() {
    (ahead, some(field)) = damaged.cut_text("<{name}:") else panic("the record has each field")
    (_, some(behind)) = field.cut('>') else panic("the tag is closed")
    for length in 0..damaged.size * 5 {
      parsed = parse("{ahead}<{name}:{length}>{behind}{later}")
      expect_accounted_for(logged, parsed)
      expect parsed.qsos.last_items(2) == logged[2..]
    }
  }
}

test "a record that's cut off at any byte doesn't hide those that are added after it" {
  layout = each(Layout.all)
  (torn, later) = (layout.record(1), layout.record(2) + layout.record(3))
  logged = parse(later).qsos
  for kept in 0..torn.trim_end().size {
    parsed = parse(torn[..kept] + later)
    expect_accounted_for(logged, parsed)
    expect parsed.qsos.last() == logged.last()
  }
}

test "0x00 or 0xFF over any stretch of a log costs only the records it touches, with a warning" {
  layout = each(Layout.all)
  filler: u8 = each(0, 0xff)
  records = List.filled_by(3, n => layout.record(n))
  (log, size) = (records.join(""), records[0].size)
  logged = parse(log).qsos
  for length in [4, 20, size, size * 2] {
    for from in 0..=log.size - length {
      parsed = parse(concat([log[..from], List.filled(length, filler), log[from + length..]]))

      // With every <EOR> gone, the warning is that the file isn't ADIF.
      if from < size - 1 and from + length > log.size - 6 {
        expect parsed == Parsed {}
        continue
      }

      expect_accounted_for(logged, parsed)
      for n, qso in logged {
        if from >= (n + 1) * size or from + length <= n * size { expect parsed.qsos.has(qso) }
      }
    }
  }
}

// How a program added a record. `utf16` is none for one that's sound.
data Added { layout: Layout, utf16: ByteOrder?, has_mark: Bool, is_lowercase: Bool }
type Additions = List<Added> where it.size <= 10

fn Added.bytes(self, n: Int) -> List<u8> {
  text = if @is_lowercase { @layout.record(n).lower_ascii() } else { @layout.record(n) }
  order = @utf16 else return copy text.bytes
  mark: List<u8> = if order is :little_endian { [0xff, 0xfe] } else { [0xfe, 0xff] }
  if @has_mark { mark + in_utf16(text, order) } else { in_utf16(text, order) }
}

test "each record in UTF-16 is reported by its number, and the rest are read" (all: Additions) {
  var log = copy "<EOH>\n".bytes, expected = Parsed { is_adif: true }
  for n, added in all {
    log.extend(added.bytes(n))
    if added.utf16 is none {
      expected.qsos.extend(parse(added.layout.record(n)).qsos)
      expected.extras.push(Extras.new())
    } else {
      expected.bad_records.push(BadRecord { number: n + 1, fault: :unfinished })
    }
  }

  expect parse(log) == expected
}

test "a record that turns to UTF-16 at any byte before its <EOR> is reported once" {
  (layout, order) = (each(Layout.all), each(ByteOrder.all))
  (damaged, later) = (layout.record(1), layout.record(2))
  for kept in 0..=damaged.size - "<EOR>\n".size {
    parsed = parse(concat([damaged[..kept], in_utf16(damaged[kept..], order), later]))
    expect parsed.qsos == parse(later).qsos
    expect parsed.bad_records == [BadRecord { number: 1, fault: :unfinished }]
  }
}

test "three bytes of 0xFF, or other text in UTF-16, can be a value or a comment" {
  text = each(List.filled(3, u8(0xff)), in_utf16("<EOH> EOR", :little_endian))
  expect parse(concat(["<QTH:{text.size}>", text, first, text, second])) == parse(first + second)
}

test "text that only resembles damage is read as it stands" {
  comment = each("ends with <EOR>", "was <CALL:4>W1AW", "<TIME_ON:4>", "1 < 2", "<")
  field = "<COMMENT:{comment.size}>{comment}{each("", " ", "\r\n")}"
  expect parse(first.replace("<BAND", "{field}<BAND")) == parse(first)
  expect parse(first.replace("K1ABC ", "K1ABC{each("// USA", ",", " note", "\u{0}")}"))
    == parse(first)
}

test "a binary file, or one in UTF-16, isn't taken for a damaged log" {
  hole = "\u{0}".repeat(4)
  expect parse("SQLite format 3{hole}<1:2>{hole}") == Parsed {}
  expect parse(in_utf16(first, each(ByteOrder.all))) == Parsed {}
}

test "many long lengths don't each cost a search of all that they cover" {
  expect parse("<A:999999><EOR>".repeat(200_000)).bad_records.size == 200_000
}

test "many places of damage don't each cost a search of the rest" {
  damage = each(List.filled(4, u8(0)), List.filled(4, u8(0xff)), in_utf16("<EOR>", :big_endian))
  log = List.filled(200_000, concat([damage, "<EOH>"])).flat_map(part => part)
  expect not parse(log).bad_records.is_empty()
}

test "any bytes can be parsed" (bytes: List<u8>) { _ = parse(bytes) }

// A contact with the same station as `first`, that differs from it in one field.
table Twin | from: Str  | to: Str    | field: Field {
  next_day | "20270109" | "20270110" | :date
  later    | "1200"     | "1201"     | :time_on
  on_40m   | "20m"      | "40m"      | :band
  by_voice | "CW"       | "FM"       | :mode
}

test "a lost <EOR> is reported, even between two contacts with one station" {
  twin = each(Twin.all)
  parsed = parse(first.replace("<EOR>", "") + first.replace(twin.from, twin.to) + second)
  expect parsed.qsos == parse(second).qsos
  expect parsed.bad_records == [BadRecord { number: 1, fault: :repeated(twin.field) }]
}

test "a lost <EOR> is reported between two contacts that differ only in frequency" {
  on_20m = first.replace("<BAND:3>20m", "<FREQ:4>14.1")
  parsed = parse(on_20m.replace("<EOR>", "") + on_20m.replace("14.1", "21.1"))
  expect parsed.qsos.is_empty()
  expect parsed.bad_records == [BadRecord { number: 1, fault: :repeated(:frequency) }]
}

test "a field that's given twice with one value counts once" {
  expect parse("<CALL:5>K1ABC<MODE:2>CW{first}") == parse(first)
}

test "each fault names its field" {
  expect Fault.missing(:date).describe() == "has no QSO_DATE"
  expect Fault.repeated(:time_on).describe() == "has more than one TIME_ON"
}
