import ../logs/band { Band }
import ./contact { Rule }

fn entry(after: Duration, call: Str, band: Band = :m20) -> Entry {
  Entry.new(Moment.epoch() + after, call, band, "CW")
}

fn summary(contacts: [Contact]) -> List<Text> {
  check(contacts).map(flag => {
    "{flag.rule.name} {flag.contact.position} {flag.contact.entry.call} {flag.cause.entry.call}"
  })
}

test "a clock's offset decides which position logged a station first" {
  run = contacts_of("run", 0s, [entry(10m, "K1ABC")])
  mult = [entry(11m, "K1ABC")]
  expect summary(run + contacts_of("mult", 0s, mult)) == ["duplicate mult K1ABC K1ABC"]
  expect summary(run + contacts_of("mult", 2m, mult)) == ["duplicate run K1ABC K1ABC"]
}

test "each position has its own ten minutes" {
  run = contacts_of("run", 0s, [entry(0m, "A"), entry(2m, "B")])
  mult = contacts_of("mult", 0s, [entry(1m, "C", :m40), entry(3m, "D", :m15)])
  expect summary(run + mult) == ["band_change mult D C"]
}

test "a contact that was entered late is checked at its own time" {
  run = contacts_of("run", 0s, [entry(0m, "A"), entry(20m, "C", :m40), entry(1m, "B")])
  expect summary(run).is_empty()
}

test "entries that are exactly alike get a flag each" {
  run = contacts_of("run", 0s, [entry(0m, "A")])
  mult = contacts_of("mult", 0s, [entry(1m, "A"), entry(1m, "A")])
  expect Set.of(check(run + mult)).size == 2
}

test "a second copy keeps its flag when other entries come, go or move" {
  twin = entry(1m, "A")
  other = entry(0m, "B")
  run = contacts_of("run", 0s, [entry(0m, "A")])
  before = check(run + contacts_of("mult", 0s, [other, twin, twin]))
  expect before.map(flag => flag.contact.occurrence) == [1, 2]

  edited: List<List<Entry>> = [[twin, twin], [twin, other, twin], [other, other, twin, twin]]
  for entries in edited {
    expect check(run + contacts_of("mult", 0s, entries)) == before
  }
}

// Few values, so that contacts often tie, repeat and land on the ten minutes.
table Seat | fast_minutes: Int {
  run      | 0
  mult     | 5
  spare    | -5
}

table Call | typed: Str | station: Int {
  upper    | "K1A"      | 1
  padded   | " k1a "    | 1
  other    | "G4B"      | 2
}

data Logged { seat: Seat, step: Step, call: Call, is_on_40m: Bool, is_phone: Bool }
type Step = Int where 0 <= it <= 6

fn Logged.minute(self) -> Int { @step * 5 - @seat.fast_minutes }

fn Logged.entry(self) -> Entry {
  band: Band = if @is_on_40m { :m40 } else { :m20 }
  Entry.new(Moment.epoch() + 5m * @step, @call.typed, band, if @is_phone { "SSB" } else { "CW" })
}

// The rules in the spec's words, on one contact and those that came before it.
fn broken_rules(logged: Logged, before: [Logged]) -> List<Rule> {
  var rules = List<Rule>()
  own = before.filter(other => other.seat == logged.seat)
  if own.last() is some(previous) and previous.is_on_40m != logged.is_on_40m {
    var arrival = own.size - 1
    while arrival > 0 and own[arrival - 1].is_on_40m == previous.is_on_40m { arrival -= 1 }
    if logged.minute() - own[arrival].minute() < 10 { rules.push(:band_change) }
  }

  for other in before {
    if other.seat != logged.seat
        and other.call.station == logged.call.station
        and other.is_on_40m == logged.is_on_40m
        and other.is_phone == logged.is_phone {
      rules.push_unique(:duplicate)
    }
  }

  rules
}

test "flags the same contacts as a plain model" (all: List<Logged>) {
  var expected = Map<(Rule, Text, Int, Entry), Int>(), found = Map<(Rule, Text, Int, Entry), Int>()
  in_order = all.sorted_by(logged => (logged.minute(), logged.seat.name))
  for i, logged in in_order {
    for rule in broken_rules(logged, in_order[..i]) {
      expected.increment((rule, logged.seat.name, logged.minute(), logged.entry()))
    }
  }

  contacts = Seat.all.flat_map(seat => {
    entries = all.filter(logged => logged.seat == seat).map(logged => logged.entry())
    contacts_of(seat.name, 1m * seat.fast_minutes, entries)
  })

  for Flag { rule, contact, .. } in check(contacts) {
    minute = (contact.at - Moment.epoch()) / 1m
    found.increment((rule, contact.position, minute, contact.entry))
  }

  expect found == expected
}
