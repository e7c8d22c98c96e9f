// A contest that tests can draw at random, and what the watcher's outputs should say about it.
pub module

import ./rules/model { Logged, Made, Period, Problem, Seat }

// A place counts from the top of the seat's log, and wraps around.
pub type Place = Int where 0 <= it <= 7

pub type Change =
  | add(Logged)
  | insert(Place, Logged)
  | correct(Place, Logged)
  | delete(Seat, Place)
  | move_to_end(Seat, Place)
  | undo(Seat)  // goes back to the log before its last change
  | save_again(Seat)

pub fn Change.seat(self) -> Seat {
  match self {
    :add(logged) | :insert(_, logged) | :correct(_, logged) => logged.seat
    :delete(seat, _) | :move_to_end(seat, _) | :undo(seat) | :save_again(seat) => seat
  }
}

// Both lists have a log for each seat.
pub type Contest { logs: List<List<Logged>>, earlier: List<List<Logged>> }

pub fn Contest.new(all: [Logged]) -> Contest {
  logs = Seat.all.map(seat => all.filter(logged => logged.seat == seat))
  Contest { logs, earlier: Seat.all.map(_ => List<Logged>()) }
}

pub fn Contest.apply(edit self, change: Change) {
  i = Int(change.seat())
  earlier = replace(edit @earlier[i], @logs[i])
  edit log = @logs[i]
  match change {
    :add(logged) => log.push(logged)
    :insert(place, logged) => log.insert(place % (log.size + 1), logged)
    :correct(place, logged) => if log.size > 0 { log[place % log.size] = logged }
    :delete(_, place) => if log.size > 0 { _ = log.remove(place % log.size) }
    :move_to_end(_, place) => if log.size > 0 { log.push(log.remove(place % log.size)) }
    :undo(_) => log = earlier
    :save_again(_) => {}
  }
}

pub fn Contest.problems(self) -> Set<Problem> { Set.of(model.problems(@logs.flat_map(log => log))) }

pub fn Contest.adif(self, seat: Seat) -> Text {
  records = @logs[Int(seat)].map(logged => {
    "<QSO_DATE:8>20270109<TIME_ON:4>12{(logged.step * 5).zero_pad(2)}"
      + "<CALL:{logged.call.typed.size}>{logged.call.typed}<BAND:3>{logged.band()}"
      + "<MODE:{logged.mode().size}>{logged.mode()}<EOR>\n"
  })

  "<EOH>\n" + records.join("")
}

// The flags as the journal has told them so far, each by its details.
pub type Told { numbers: Map<Text, Text> = Map(), live: Set<Text> = Set() }

// Follows a journal without its times, and expects each line to make sense after those before it.
pub fn Told.by(journal: [Text]) -> Told {
  var told = Told {}
  for line in journal {
    words = line.replace("\"", "").words().map(word => copy word)
    [_, "flag", number, action, ..] = words else continue
    details = words[4..].join(" ")

    expect (action == "raised") == not told.numbers.has(details)
    expect (action == "withdrawn") == told.live.has(details)
    if action == "raised" { told.numbers[details] = "{told.numbers.size + 1}" }
    expect told.numbers[details] == number
    if action == "withdrawn" { _ = told.live.swap_remove(details) } else { told.live.add(details) }
  }

  told
}

// Expects the journal's live flags and the report's list to be `problems`, with the same numbers.
pub fn Told.expect_listed(self, problems: Set<Problem>, report: Str) {
  expect @live == Set.of(problems.map(problem => details_of(problem)))

  rows = (report.cut_text("Problem\n").1 else "").lines()
    .map(row => { row.words().map(word => copy word).join(" ") })

  expected = problems.map(problem => "{@numbers[details_of(problem)]} {row_of(problem)}")
  expect rows.sorted() == expected.sorted()
}

fn details_of(problem: Problem) -> Text {
  Problem { rule, contact, cause } = problem
  "rule={rule} position={contact.log_name} at={date_and_time(contact.minute)} call={call_of(contact)}"
    + " band={contact.band} mode={contact.mode} cause_position={cause.log_name}"
    + " cause_at={date_and_time(cause.minute)} cause_call={call_of(cause)} cause_band={cause.band}"
    + " cause_mode={cause.mode}"
}

fn row_of(problem: Problem) -> Text {
  Problem { rule, contact, cause } = problem
  seat = seat_of(contact)
  why = if rule == "duplicate" {
    "duplicate of {cause.log_name} at"
  } else {
    "left {cause.band} after {contact.minute - cause.minute}:00, arrived"
  }

  "{date_and_time(contact.minute)} {time_of_day(contact.minute + seat.fast_minutes)}"
    + " {contact.log_name} {call_of(contact)} {contact.band} {contact.mode}"
    + " {why} {date_and_time(cause.minute)}"
}

fn call_of(contact: Made) -> Text {
  if contact.nth == 1 { contact.call } else { "{contact.call} (copy {contact.nth})" }
}

fn time_of_day(minute: Int) -> Text {
  "{12 + minute.floor_div(60)}:{minute.floor_mod(60).zero_pad(2)}:00"
}

fn date_and_time(minute: Int) -> Text { "2027-01-09 {time_of_day(minute)}" }

// A log in which STX tells apart the contacts that are otherwise alike.
pub fn Contest.numbered_adif(self, seat: Seat) -> Text {
  var text = "", seen = Map<Text, Int>()
  for line in @adif(seat).lines() {
    contact = line.replace("<CALL:5> k1a ", "<CALL:3>K1A")
    seen.increment(contact)
    number = "{seen[contact]}"
    text.add(line.replace("<EOR>", "<STX:{number.size}>{number}<EOR>"))
  }

  text
}

pub fn options_for(period: Period) -> Text {
  start = period.start.map(minute => " --start 2027-01-09T{time_of_day(minute).first_bytes(5)}")
  end = period.end.map(minute => " --end 2027-01-09T{time_of_day(minute).first_bytes(5)}")
  (start else "") + (end else "")
}

// The entry's lines for `--sent STX --received TIME_ON,BAND`, and the report's rows for the
// contacts that are struck and for those outside the contest.
pub fn Contest.entry(self, period: Period) -> (List<Text>, List<Text>, List<Text>) {
  var lines = List<Text>(), struck = List<Text>(), outside = List<Text>()
  for (contact, fate) in model.entered(@logs.flat_map(log => log), period) {
    seat = seat_of(contact)
    logged_as = time_of_day(contact.minute + seat.fast_minutes)
    line = [
      if fate is :claimed { "QSO:" } else { "X-QSO:" },
      if contact.band == "40m" { "7000" } else { "14000" },
      if contact.mode == "SSB" { "PH" } else { "CW" },
      date_and_time(contact.minute).replace(":", "").first_bytes(15),
      "W1AW {contact.nth} {contact.call}",
      logged_as.replace(":", "").first_bytes(4),
      "{contact.band.upper_ascii()} {Int(seat)}",
    ].join(" ")
    lines.push(line)

    row = "{date_and_time(contact.minute)} {logged_as} {contact.log_name} {call_of(contact)}"
      + " {contact.band}"
    match fate {
      :claimed => {}
      :struck(minute) => struck.push("{row} {date_and_time(minute)}")
      :outside => outside.push(row)
    }
  }

  (lines, struck, outside)
}

fn seat_of(contact: Made) -> Seat {
  Seat.all.first_where(each => each.log_name == contact.log_name) else panic("no such seat")
}
