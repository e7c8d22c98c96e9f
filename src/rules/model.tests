// A plain model of both rules, in the spec's words. It shares no code with the program.
pub module

// Few values, so that contacts often tie, repeat and land on the ten minutes.
pub table Seat | log_name: Str | fast_minutes: Int {
  run          | "run.adi"     | 0
  mult         | "mult.adi"    | 5
  spare        | "spare.adi"   | -5
}

pub table Call | typed: Str | station: Str {
  upper        | "K1A"      | "K1A"
  padded       | " k1a "    | "K1A"
  other        | "G4B"      | "G4B"
}

// What an operator entered. Its time is `step` times five minutes past noon, by that seat's clock.
pub data Logged { seat: Seat, step: Step, call: Call, is_on_40m: Bool, is_phone: Bool }
pub type Step = Int where 0 <= it <= 6

pub fn Logged.band(self) -> Str {
  if @is_on_40m { "40m" } else { "20m" }
}

pub fn Logged.mode(self) -> Str {
  if @is_phone { "SSB" } else { "CW" }
}

// A contact, at its corrected `minute` past noon. Exact repeats in one log are numbered from 1.
pub data Made { log_name: Text, minute: Int, call: Text, band: Text, mode: Text, nth: Int }

pub data Problem { rule: Text, contact: Made, cause: Made }

// `all` has each seat's contacts in the order of its log.
pub fn problems(all: [Logged]) -> List<Problem> {
  made = in_order(all)
  var found = List<Problem>()
  for i, contact in made {
    own = made[..i].filter(other => other.log_name == contact.log_name)
    if left_too_soon(own, contact) is some(cause) {
      found.push(Problem { rule: "band_change", contact, cause })
    }

    repeated = made[..i].first_where(other => {
      other.log_name != contact.log_name
        and (other.call, other.band, other.mode) == (contact.call, contact.band, contact.mode)
    })

    if repeated is some(cause) { found.push(Problem { rule: "duplicate", contact, cause }) }
  }

  found
}

// If `contact` is an early band change after its position's `own`, returns the arrival on the band.
fn left_too_soon(own: [Made], contact: Made) -> Made? {
  previous = try own.last()
  if previous.band == contact.band { return none }
  var arrival = own.size - 1
  while arrival > 0 and own[arrival - 1].band == previous.band { arrival -= 1 }
  if contact.minute - own[arrival].minute < 10 { own[arrival] } else { none }
}

// The contest's first and last minutes past noon, if they're given.
pub data Period { start: Minute? = none, end: Minute? = none }
pub type Minute = Int where -6 <= it <= 36

// A struck contact has the minute from which it could have changed band.
pub type Fate = claimed | struck(Int) | outside

// The entry's contacts in order.
pub fn entered(all: [Logged], period: Period) -> List<(Made, Fate)> {
  var kept = List<Made>(), lines = List<(Made, Fate)>()
  for contact in in_order(all) {
    own = kept.filter(other => other.log_name == contact.log_name)
    if period.start is some(start) and contact.minute < start {
      lines.push((contact, :outside))
    } else if period.end is some(end) and contact.minute > end {
      lines.push((contact, :outside))
    } else if left_too_soon(own, contact) is some(arrival) {
      lines.push((contact, :struck(arrival.minute + 10)))
    } else {
      kept.push(contact)
      lines.push((contact, :claimed))
    }
  }

  lines
}

fn in_order(all: [Logged]) -> List<Made> {
  var made = List<Made>()
  for logged in all {
    var contact = Made {
      log_name: logged.seat.log_name,
      minute: logged.step * 5 - logged.seat.fast_minutes,
      call: logged.call.station,
      band: logged.band(),
      mode: logged.mode(),
      nth: 1,
    }

    while made.has(contact) { contact.nth += 1 }
    made.push(contact)
  }

  made.sorted_by(contact => (contact.minute, contact.log_name[..]))
}
