import ../logs/band { Band }
import ./model { Fate, Logged, Made, Period, Problem, Seat }

fn qso(after: Duration, call: Str, band: Band = :m20) -> Qso {
  Qso.new(Moment.epoch() + after, call, band, "CW")
}

fn summary(contacts: [Contact]) -> List<Text> {
  check(contacts).map(flag => {
    "{flag.rule.name} {flag.contact.position} {flag.contact.qso.call} {flag.cause.qso.call}"
  })
}

test "a clock's offset decides which position logged a station first" {
  run = contacts_of("run", 0s, [qso(10m, "K1ABC")])
  mult = [qso(11m, "K1ABC")]
  expect summary(run + contacts_of("mult", 0s, mult)) == ["duplicate mult K1ABC K1ABC"]
  expect summary(run + contacts_of("mult", 2m, mult)) == ["duplicate run K1ABC K1ABC"]
}

test "each position has its own ten minutes" {
  run = contacts_of("run", 0s, [qso(0m, "A"), qso(2m, "B")])
  mult = contacts_of("mult", 0s, [qso(1m, "C", :m40), qso(3m, "D", :m15)])
  expect summary(run + mult) == ["band_change mult D C"]
}

test "a contact that was entered late is checked at its own time" {
  run = contacts_of("run", 0s, [qso(0m, "A"), qso(20m, "C", :m40), qso(1m, "B")])
  expect summary(run).is_empty()
}

test "QSOs that are exactly alike get a flag each" {
  run = contacts_of("run", 0s, [qso(0m, "A")])
  mult = contacts_of("mult", 0s, [qso(1m, "A"), qso(1m, "A")])
  expect Set.of(check(run + mult)).size == 2
}

test "a second copy keeps its flag when other QSOs come, go or move" {
  twin = qso(1m, "A")
  other = qso(0m, "B")
  run = contacts_of("run", 0s, [qso(0m, "A")])
  before = check(run + contacts_of("mult", 0s, [other, twin, twin]))
  expect before.map(flag => flag.contact.occurrence) == [1, 2]

  edited: List<List<Qso>> = [[twin, twin], [twin, other, twin], [other, other, twin, twin]]
  for qsos in edited { expect check(run + contacts_of("mult", 0s, qsos)) == before }
}

fn qso_of(logged: Logged) -> Qso {
  band: Band = if logged.is_on_40m { :m40 } else { :m20 }
  Qso.new(Moment.epoch() + 5m * logged.step, logged.call.typed, band, logged.mode())
}

fn as_made(contact: Contact) -> Made {
  Made {
    log_name: contact.position,
    minute: (contact.at - Moment.epoch()) / 1m,
    call: contact.qso.call,
    band: contact.qso.band.label,
    mode: contact.qso.mode,
    nth: contact.occurrence,
  }
}

fn contacts_in(all: [Logged]) -> List<Contact> {
  Seat.all.flat_map(seat => {
    qsos = all.filter(logged => logged.seat == seat).map(logged => qso_of(logged))
    contacts_of(seat.log_name, 1m * seat.fast_minutes, qsos)
  })
}

test "flags the same contacts as a plain model, with the same causes" (all: List<Logged>) {
  found = check(contacts_in(all)).map(flag => {
    Problem { rule: flag.rule.name, contact: as_made(flag.contact), cause: as_made(flag.cause) }
  })

  expected = model.problems(all)
  expect Set.of(found) == Set.of(expected) and found.size == expected.size
}

// Each struck contact's callsign, and when its position could change band.
fn struck(contacts: [Contact], hours: Hours = Hours {}) -> List<Text> {
  rulings(contacts, hours).filter_map(ruling => {
    :struck(held_until) = ruling.verdict else return none
    "{ruling.contact.qso.call} {held_until - Moment.epoch()}"
  })
}

test "a flagged contact may be kept, and an unflagged one struck" {
  run = contacts_of("run", 0s, [
    qso(0m, "A"),
    qso(2m, "B", :m40),
    qso(3m, "C"),
    qso(5m, "D", :m40),
    qso(599s, "E", :m40),
    qso(10m, "F", :m40),
    qso(16m, "G", :m15),
    qso(20m, "H", :m15),
  ])
  expect check(run).map(flag => flag.contact.qso.call) == ["B", "C", "D"]
  expect struck(run) == ["B 600s", "D 600s", "E 600s", "G 1200s"]
}

test "a duplicate is kept or struck like any contact" {
  run = contacts_of("run", 0s, [qso(0m, "A"), qso(0m, "B", :m40), qso(0m, "B", :m40)])
  mult = contacts_of("mult", 0s, [qso(1m, "B", :m40)])
  expect struck(run + mult) == ["B 600s", "B 600s"] and rulings(run + mult, Hours {}).size == 4
  expect rulings([], Hours {}).is_empty()
}

fn hours_of(period: Period) -> Hours {
  Hours {
    first_minute: period.start.map(minute => Moment.epoch() + 1m * minute),
    last_minute: period.end.map(minute => Moment.epoch() + 1m * minute),
  }
}

test "a warm-up on another band costs no contact" {
  run = contacts_of("run", 0s, [qso(18m, "A", :m40), qso(20m, "B")])
  expect struck(run) == ["B 1680s"]
  expect struck(run, hours_of(Period { start: 20 })).is_empty()
}

test "a warm-up on the same band doesn't count toward the ten minutes" {
  run = contacts_of("run", 0s, [qso(0m, "A"), qso(20m, "B"), qso(25m, "C", :m40)])
  expect struck(run).is_empty()
  expect struck(run, hours_of(Period { start: 20 })) == ["C 1800s"]
}

test "strikes the same contacts as a plain model" (all: List<Logged>, drawn: Period) {
  set_time_limit(120s)
  period = each(Period {}, drawn)
  found = rulings(contacts_in(all), hours_of(period)).map(ruling => {
    fate: Fate = match ruling.verdict {
      :kept => :claimed
      :struck(held_until) => :struck((held_until - Moment.epoch()) / 1m)
      :outside => :outside
    }

    (as_made(ruling.contact), fate)
  })

  expect found == model.entered(all, period)
}

test "no kept contact is flagged, and a struck one is if it's put back" (
  all: List<Logged>,
  drawn: Period,
) {
  set_time_limit(120s)
  ruled = rulings(contacts_in(all), hours_of(each(Period {}, drawn)))
  for back in ruled {
    left = ruled.filter(ruling => ruling.is_kept() or (ruling.is_struck() and ruling == back))
    early = check(left.map(ruling => ruling.contact)).filter(flag => flag.rule == :band_change)
    expect early.first()?.contact == if back.is_struck() { back.contact } else { none }
  }
}
