// When the contest is on.
pub module

// The starts of the contest's first and last minutes. Either may be left open.
pub data Hours { first_minute: Moment? = none, last_minute: Moment? = none }

pub fn Hours.is_limited(self) -> Bool { @first_minute is not none or @last_minute is not none }

pub fn Hours.excludes(self, at: Moment) -> Bool {
  // Only the minute matters, so both ends count whole.
  claim if is_whole(@first_minute) and is_whole(@last_minute) {
    result
      == ((@first_minute is some(first) and minute_of(at) < minute_of(first))
        or (@last_minute is some(last) and minute_of(at) > minute_of(last)))
  }

  (@first_minute is some(first) and at < first) or (@last_minute is some(last) and at - last >= 1m)
}

spec fn minute_of(at: Moment) -> Int { at.micros().floor_div(60_000_000) }

spec fn is_whole(minute: Moment?) -> Bool {
  some(at) = minute else return true
  at.micros() == minute_of(at) * 60_000_000
}
