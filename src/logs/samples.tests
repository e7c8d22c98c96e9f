// Logs for tests.
pub module

// Takes contacts such as "1205 K1ABC 20m", and returns them as an ADIF file.
pub fn adif_log(contacts: [Str]) -> Text { "A test's log <EOH>\n{adif_records(contacts)}" }

pub fn adif_records(contacts: [Str]) -> Text {
  var text = ""
  for contact in contacts {
    [time, call, band] = contact.words().list() else panic("a contact has three words")
    text.add("<QSO_DATE:8>20270109 <TIME_ON:{time.size}>{time} <CALL:{call.size}>{call} ")
    text.add("<BAND:{band.size}>{band} <MODE:2>CW <EOR>\n")
  }

  text
}

// Takes a contact such as "1205 K1ABC 20m", and returns its record with the default exchanges.
pub fn contest_record(contact: Str, zone: Str = "4", more: Str = "") -> Text {
  exchanges = "<RST_SENT:3>599<STX_STRING:1>5<RST_RCVD:3>599<SRX_STRING:{zone.size}>{zone}"
  adif_records([contact]).replace("<EOR>", "{exchanges}{more}<EOR>")
}

pub type ByteOrder = little_endian | big_endian

// `text` has to be ASCII.
pub fn in_utf16(text: Str, order: ByteOrder) -> List<u8> {
  text.bytes.flat_map(byte => concat([if order is :little_endian { [byte, 0] } else { [0, byte] }]))
}
