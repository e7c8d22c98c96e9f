import logs/qso { Qso }
import ../logs/band { Band }

// Returns the time of each flagged contact, and of its cause.
fn flagged(log: [(Duration, Band)]) -> List<(Duration, Duration)> {
  start = Moment.epoch()
  contacts = log.map(((after, band)) => {
    Contact { position: "run", at: start + after, qso: Qso.new(start, "K1ABC", band, "CW") }
  })

  find(contacts).map(flag => (flag.contact.at - start, flag.cause.at - start))
}

test "staying on a band is never flagged" {
  expect flagged([]).is_empty()
  expect flagged([(0s, :m20), (1s, :m20), (2s, :m20)]).is_empty()
}

test "ten minutes is enough, and a second less isn't" {
  expect flagged([(0m, :m20), (10m, :m40), (20m, :m20)]).is_empty()
  expect flagged([(0m, :m20), (10m, :m40), (1199s, :m20)]) == [(1199s, 10m)]
}

test "the first contact starts the ten minutes" {
  expect flagged([(0m, :m20), (5m, :m40)]) == [(5m, 0m)]
  expect flagged([(0m, :m20), (0m, :m40)]) == [(0m, 0m)]
}

test "the time runs from the band change, and not from the previous contact" {
  expect flagged([(0m, :m20), (9m, :m20), (11m, :m40)]).is_empty()
}

test "a flagged change starts the ten minutes again" {
  expect flagged([(0m, :m20), (6m, :m40), (7m, :m40), (12m, :m20)]) == [(6m, 0m), (12m, 6m)]
}
