import ../logs/band { Band }
import ./model { Fate, Logged, Made, Period, Problem, Seat }

fn entry(after: Duration, call: Str, band: Band = :m20) -> Entry {
  Entry.new(Moment.epoch() + after, call, band, "CW")
}

fn summary(contacts: [Contact]) -> List<Text> {
  check(contacts).map(flag => {
    "{flag.rule.name} {flag.contact.position} {flag.contact.entry.call} {flag.cause.entry.call}"
  })
}

test "a clock's offset decides which position logged a station first" {
  run = contacts_of("run", 0s, [entry(10m, "K1ABC")])
  mult = [entry(11m, "K1ABC")]
  expect summary(run + contacts_of("mult", 0s, mult)) == ["duplicate mult K1ABC K1ABC"]
  expect summary(run + contacts_of("mult", 2m, mult)) == ["duplicate run K1ABC K1ABC"]
}

test "each position has its own ten minutes" {
  run = contacts_of("run", 0s, [entry(0m, "A"), entry(2m, "B")])
  mult = contacts_of("mult", 0s, [entry(1m, "C", :m40), entry(3m, "D", :m15)])
  expect summary(run + mult) == ["band_change mult D C"]
}

test "a contact that was entered late is checked at its own time" {
  run = contacts_of("run", 0s, [entry(0m, "A"), entry(20m, "C", :m40), entry(1m, "B")])
  expect summary(run).is_empty()
}

test "entries that are exactly alike get a flag each" {
  run = contacts_of("run", 0s, [entry(0m, "A")])
  mult = contacts_of("mult", 0s, [entry(1m, "A"), entry(1m, "A")])
  expect Set.of(check(run + mult)).size == 2
}

test "a second copy keeps its flag when other entries come, go or move" {
  twin = entry(1m, "A")
  other = entry(0m, "B")
  run = contacts_of("run", 0s, [entry(0m, "A")])
  before = check(run + contacts_of("mult", 0s, [other, twin, twin]))
  expect before.map(flag => flag.contact.occurrence) == [1, 2]

  edited: List<List<Entry>> = [[twin, twin], [twin, other, twin], [other, other, twin, twin]]
  for entries in edited {
    expect check(run + contacts_of("mult", 0s, entries)) == before
  }
}

fn entry_of(logged: Logged) -> Entry {
  band: Band = if logged.is_on_40m { :m40 } else { :m20 }
  Entry.new(Moment.epoch() + 5m * logged.step, logged.call.typed, band, logged.mode())
}

fn as_made(contact: Contact) -> Made {
  Made {
    log_name: contact.position,
    minute: (contact.at - Moment.epoch()) / 1m,
    call: contact.entry.call,
    band: contact.entry.band.label,
    mode: contact.entry.mode,
    nth: contact.occurrence,
  }
}

fn contacts_in(all: [Logged]) -> List<Contact> {
  Seat.all.flat_map(seat => {
    entries = all.filter(logged => logged.seat == seat).map(logged => entry_of(logged))
    contacts_of(seat.log_name, 1m * seat.fast_minutes, entries)
  })
}

test "flags the same contacts as a plain model, with the same causes" (all: List<Logged>) {
  found = check(contacts_in(all)).map(flag => {
    Problem { rule: flag.rule.name, contact: as_made(flag.contact), cause: as_made(flag.cause) }
  })

  expected = model.problems(all)
  expect Set.of(found) == Set.of(expected) and found.size == expected.size
}

// Each struck contact's callsign, and when its position could change band.
fn struck(contacts: [Contact], hours: Hours = Hours {}) -> List<Text> {
  rulings(contacts, hours).filter_map(ruling => {
    :struck(held_until) = ruling.verdict else return none
    "{ruling.contact.entry.call} {held_until - Moment.epoch()}"
  })
}

test "a flagged contact may be kept, and an unflagged one struck" {
  run = contacts_of("run", 0s, [
    entry(0m, "A"),
    entry(2m, "B", :m40),
    entry(3m, "C"),
    entry(5m, "D", :m40),
    entry(599s, "E", :m40),
    entry(10m, "F", :m40),
    entry(16m, "G", :m15),
    entry(20m, "H", :m15),
  ])
  expect check(run).map(flag => flag.contact.entry.call) == ["B", "C", "D"]
  expect struck(run) == ["B 600s", "D 600s", "E 600s", "G 1200s"]
}

test "a duplicate is kept or struck like any contact" {
  run = contacts_of("run", 0s, [entry(0m, "A"), entry(0m, "B", :m40), entry(0m, "B", :m40)])
  mult = contacts_of("mult", 0s, [entry(1m, "B", :m40)])
  expect struck(run + mult) == ["B 600s", "B 600s"] and rulings(run + mult, Hours {}).size == 4
  expect rulings([], Hours {}).is_empty()
}

fn hours_of(period: Period) -> Hours {
  Hours {
    first_minute: period.start.map(minute => Moment.epoch() + 1m * minute),
    last_minute: period.end.map(minute => Moment.epoch() + 1m * minute),
  }
}

test "a warm-up on another band costs no contact" {
  run = contacts_of("run", 0s, [entry(18m, "A", :m40), entry(20m, "B")])
  expect struck(run) == ["B 1680s"]
  expect struck(run, hours_of(Period { start: 20 })).is_empty()
}

test "a warm-up on the same band doesn't count toward the ten minutes" {
  run = contacts_of("run", 0s, [entry(0m, "A"), entry(20m, "B"), entry(25m, "C", :m40)])
  expect struck(run).is_empty()
  expect struck(run, hours_of(Period { start: 20 })) == ["C 1800s"]
}

test "strikes the same contacts as a plain model" (all: List<Logged>, drawn: Period) {
  set_time_limit(120s)
  period = each(Period {}, drawn)
  found = rulings(contacts_in(all), hours_of(period)).map(ruling => {
    fate: Fate = match ruling.verdict {
      :kept => :claimed
      :struck(held_until) => :struck((held_until - Moment.epoch()) / 1m)
      :outside => :outside
    }

    (as_made(ruling.contact), fate)
  })

  expect found == model.entered(all, period)
}

test "no kept contact is flagged, and a struck one is if it's put back" (
  all: List<Logged>,
  drawn: Period,
) {
  set_time_limit(120s)
  ruled = rulings(contacts_in(all), hours_of(each(Period {}, drawn)))
  for back in ruled {
    left = ruled.filter(ruling => ruling.is_kept() or (ruling.is_struck() and ruling == back))
    early = check(left.map(ruling => ruling.contact)).filter(flag => flag.rule == :band_change)
    expect early.first()?.contact == if back.is_struck() { back.contact } else { none }
  }
}
