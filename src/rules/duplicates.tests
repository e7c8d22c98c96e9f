import logs/qso { Qso }

fn made(position: Str, call: Str = "K1ABC", band: Band = :m20, mode: Str = "CW") -> Contact {
  Contact { position, at: Moment.epoch(), qso: Qso.new(Moment.epoch(), call, band, mode) }
}

test "callsigns match whatever their case and surrounding spaces" {
  first = made("run")
  second = made("mult", call: each("K1ABC", "k1abc", "  K1abc "))
  expect find([first, second]) == [Flag { rule: :duplicate, contact: second, cause: first }]
}

test "another callsign, band or mode isn't a duplicate" {
  expect find([
    made("run"),
    made("mult", call: "K1ABC/P"),
    made("mult", call: "K1 ABC"),
    made("mult", band: :m40),
    made("mult", mode: "SSB"),
  ]).is_empty()
}

test "a repeat at the same position isn't flagged" {
  expect find([made("run"), made("run")]).is_empty()
}

test "each repeat names the first contact at another position" {
  positions = ["run", "run", "mult", "third", "run", "mult"]
  expect originals(positions.map(position => made(position))) == [none, none, 0, 0, 2, 0]
}
