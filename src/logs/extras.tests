import ./adif

const contact = "<CALL:5>K1ABC<QSO_DATE:8>20270109<TIME_ON:4>1200<BAND:3>20m<MODE:2>CW"

// Returns the NAME of a record that ends with `fields`.
fn name_in(fields: [u8]) -> Text {
  parsed = adif.parse(concat([contact, fields, "<EOR>"]), ["NAME"])
  expect parsed.qsos == adif.parse("{contact}<EOR>").qsos and parsed.bad_records.is_empty()
  copy parsed.extras[0].get("NAME")
}

test "a field is found in any case, and trimmed" {
  expect name_in(each("<NAME:3>Ann", "<name:5:S> Ann\n", "<Name:3>Ann<NAME:3>Ann")) == "Ann"
  expect name_in("<NAME:5>José") == "José"
}

test "a comment may follow a field" {
  expect name_in("<NAME:3>Ann{each("// op", " note", ",", ", op", "\u{a0}op")}") == "Ann"
}

test "a field that can't be used says why, and its contact still counts" {
  cases: List<(Text, Flaw)> = [
    ("<MY_NAME:3>Ann", :missing),
    ("<COMMENT:13>hi<NAME:3>Ann", :missing),
    ("<NAME:0>", :blank),
    ("<NAME:4> \n\u{a0}", :blank),
    ("<NAME:3>Ann<NAME:3>Bob", :repeated),
    ("<NAME:3>Ann<NAME:3>Bob<NAME:3>Ann", :repeated),
    ("<NAME:0><NAME:3>Ann", :repeated),
    ("<NAME:2>Ann", :wrong_length),
    ("<NAME:3>Anna<NAME:3>Ann", :wrong_length),
    ("<NAME:2>EU-005", :wrong_length),
    ("<NAME:3>José", :wrong_length),
    ("<NAME:4>José", :wrong_length),
    ("<NAME:4>Ann<QTH:2>NY", :wrong_length),
    ("<NAME:12>Ann<QTH:2>NY", :wrong_length),
  ]
  (fields, flaw) = cases[each(0..cases.size)]
  expect (name_in(fields) catch e { "{e.name}" }) == flaw.name
  expect name_in(concat(["<NAME:4>Jos", [0xe9], " "])) fails Flaw.not_utf8
}

test "no length makes one word read as another" {
  word = each("599", "-10", "EU-005", "O'Brien", "Zoë", "14.025")
  gap = each("", " ", "\r\n")
  for length in 0..100 {
    log = "<NAME:{length}>{word}{gap}<QTH:2>NY{contact}<EOR>"
    for extras in adif.parse(log, ["NAME"]).extras {
      name = extras.get("NAME") catch _ { continue }
      expect name == word
    }
  }
}

test "each contact has its own fields, and none from a header or a bad record" {
  log = "<NAME:3>Hal<EOH>{contact}<EOR><NAME:3>Bad<EOR>{contact}<NAME:3>Ann<EOR>{contact}<EOR>"
  names = adif.parse(log, ["NAME"]).extras.map(extras => extras.get("NAME") catch _ { "" })
  expect names == ["", "Ann", ""]
}

test "a field that the rules need can be asked for too" {
  expect adif.parse("{contact}<EOR>", ["BAND"]).extras[0].get("BAND") == "20m"
}

test "asking for fields changes no contact and no warning" (position: u16, byte: u8) {
  var log = copy "{contact}<NAME:3>Ann<EOR><NAME:3>Bob{contact}<EOR>".bytes
  log[Int(position) % log.size] = byte
  (plain, asked) = (adif.parse(log), adif.parse(log, ["NAME", "CALL"]))
  expect asked.qsos == plain.qsos and asked.bad_records == plain.bad_records
  expect asked.extras.size == asked.qsos.size
}
