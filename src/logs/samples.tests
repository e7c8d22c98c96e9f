// Logs for tests.
pub module

// `more` is any further fields.
pub fn adif_record(time: Str, call: Str, band: Str, mode: Str = "CW", more: Str = "") -> Text {
  "<QSO_DATE:8>20270109 <TIME_ON:{time.size}>{time} <CALL:{call.size}>{call} "
    + "<BAND:{band.size}>{band} <MODE:{mode.size}>{mode} {more}<EOR>\n"
}

// Takes contacts such as "1205 K1ABC 20m", and returns them as an ADIF file.
pub fn adif_log(contacts: [Str]) -> Text { "A test's log <EOH>\n{adif_records(contacts)}" }

pub fn adif_records(contacts: [Str]) -> Text {
  contacts.map(contact => record_of(contact)).join("")
}

// Takes a contact such as "1205 K1ABC 20m", and returns its record with the default exchanges.
pub fn contest_record(contact: Str, zone: Str = "4", more: Str = "") -> Text {
  exchanges = "<RST_SENT:3>599<STX_STRING:1>5<RST_RCVD:3>599<SRX_STRING:{zone.size}>{zone}"
  record_of(contact, exchanges + more)
}

fn record_of(contact: Str, more: Str = "") -> Text {
  [time, call, band] = contact.words().list() else panic("a contact has three words")
  adif_record(time, call, band, more: more)
}

// A record from a sprint, where STX is sent, and NAME and QTH are received.
pub fn sprint_record(
  time: Str = "120000",
  call: Str = "K1A",
  mode: Str = "CW",
  name: Str = "Ann",
) -> Text {
  adif_record(time, call, "20m", mode, "<STX:1>1<NAME:{name.size}>{name}<QTH:2>ny")
}

pub type ByteOrder = little_endian | big_endian

// `text` has to be ASCII.
pub fn in_utf16(text: Str, order: ByteOrder) -> List<u8> {
  text.bytes.flat_map(byte => concat([if order is :little_endian { [byte, 0] } else { [0, byte] }]))
}
