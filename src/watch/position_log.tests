import ../logs/samples { adif_record }

// A file with a contact for each word of `calls`.
fn file(calls: Str, tail: Str = "") -> Reading {
  records = calls.words().map(call => adif_record("1200", call, "20m"))
  :parsed(adif.parse("<EOH>" + records.join("") + tail))
}

fn PositionLog.calls(self) -> Text { @contacts.map(contact => contact.qso.call).join(" ") }

fn log_of(calls: Str, now: MonotonicTime) -> PositionLog {
  var log = PositionLog.new(Position { name: "run.adi" })
  expect log.offer(file(calls), false, now) == :believed
  log
}

test "a reading that loses nothing is believed at once" {
  now = Clock.monotonic()
  var log = log_of("A B", now)
  expect log.offer(file("B C A"), false, now) == :believed and log.calls() == "B C A"
  expect log.offer(file("B C A"), false, now) == :unchanged
}

test "a deletion from a whole, closed file is believed after two seconds" {
  now = Clock.monotonic()
  var log = log_of("A B", now)
  expect log.offer(file("A"), true, now) == :read_again_at(now + 2s) and log.calls() == "A B"
  expect log.offer(file("A"), true, now + 2s) == :believed and log.calls() == "A"
}

test "what may be half of a save is believed only after ten seconds" {
  now = Clock.monotonic()
  var log = log_of("A B", now)
  cases: List<(Reading, Bool)> = [
    (file("A"), false),
    (file("A", tail: "<CALL:1>B"), true),
    (:parsed(adif.parse("")), true),
    (:missing, true),
  ]
  (reading, is_closed) = cases[each(0..cases.size)]
  expect log.offer(reading, is_closed, now) == :read_again_at(now + 10s)
  expect log.offer(reading, is_closed, now + 9s) == :read_again_at(now + 10s)
  expect log.calls() == "A B" and log.warnings.is_empty()
  expect log.offer(reading, is_closed, now + 10s) == :believed and log.contacts.size < 2
}

test "a save that's making progress may take as long as it likes" {
  now = Clock.monotonic()
  var log = log_of("A B C", now)
  for step, calls in ["", "A", "A B", "A B C"] {
    _ = log.offer(file(calls), false, now + 9s * step)
    expect log.calls() == "A B C"
  }

  // The next save starts afresh.
  expect log.offer(file("A B"), false, now + 1m) == :read_again_at(now + 70s)
}

test "new contacts don't put off a deletion" {
  now = Clock.monotonic()
  var log = log_of("A B", now)
  _ = log.offer(file("A"), false, now)
  _ = log.offer(file("A C"), false, now + 5s)
  expect log.offer(file("A C D"), false, now + 10s) == :believed and log.calls() == "A C D"
}

test "a log that can't be read keeps its contacts" {
  now = Clock.monotonic()
  var log = log_of("A B", now)
  expect log.offer(:unreadable("denied"), true, now) == :believed
  expect log.calls() == "A B" and log.warnings == ["run.adi can't be read (denied)"]
}

test "a corrected callsign, date, time, band or mode takes effect" {
  now = Clock.monotonic()
  (wrong, right) =
    each((">A ", ">B "), ("0109", "0110"), ("1200", "1201"), ("20m", "40m"), ("CW", "FM"))
  corrected = adif.parse(adif_record("1200", "A", "20m").replace(wrong, right))

  var log = log_of("A", now)
  expect log.offer(:parsed(corrected), true, now) == :read_again_at(now + 2s)
  expect log.offer(:parsed(corrected), true, now + 2s) == :believed
  expect log.contacts.map(contact => contact.qso) == corrected.qsos
}

test "a new order takes effect at once, since it settles ties" {
  now = Clock.monotonic()
  var log = log_of("A B", now)
  expect log.offer(file("B A"), false, now) == :believed and log.calls() == "B A"
}

test "one warning takes the place of another, and goes when the record does" {
  now = Clock.monotonic()
  var log = log_of("A", now)
  expect log.offer(file("A", tail: "<MODE:2>CW<EOR>"), true, now) == :believed
  expect log.warnings == ["run.adi: record 2 has no CALL, so it isn't checked"]
  expect log.offer(file("A", tail: "<CALL:1>B<EOR>"), true, now) == :believed
  expect log.warnings == ["run.adi: record 2 has no QSO_DATE, so it isn't checked"]
  expect log.offer(file("A"), true, now) == :believed and log.warnings.is_empty()
}

// A reading of a closed log that began with A, B and C, some seconds after the one before.
data Look { has_a: Bool, has_b: Bool, has_c: Bool, seconds_later: Pause }
type Pause = Int where 0 <= it <= 2

fn Look.calls(self) -> Set<Text> {
  var calls = Set<Text>()
  for (call, is_there) in [("A", @has_a), ("B", @has_b), ("C", @has_c)] {
    if is_there { calls.add(call) }
  }

  calls
}

test "a loss is believed just when it was seen 2 s ago, and none of it since" (looks: List<Look>) {
  var now = Clock.monotonic()
  var log = log_of("A B C", now), believed = Set<Text>.of(["A", "B", "C"])
  var doubted = List<(Set<Text>, MonotonicTime)>()
  for look in looks {
    now += 1s * look.seconds_later
    _ = log.offer(file(look.calls().keys().join(" ")), true, now)

    lost = believed.difference(look.calls())
    var is_due = lost.is_empty()
    for (earlier, seen_at) in reverse doubted {
      if not earlier.has_all(lost) { break }
      if earlier == lost and now - seen_at >= 2s { is_due = true }
    }

    doubted.push((lost, now))
    if is_due { (believed, doubted) = (look.calls(), []) }
    expect log.calls() == believed.keys().join(" ")
  }
}
