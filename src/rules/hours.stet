// When the contest is on.
pub module

// The starts of the contest's first and last minutes. Either may be left open.
pub data Hours { first_minute: Moment? = none, last_minute: Moment? = none }

pub fn Hours.is_limited(self) -> Bool { @first_minute is not none or @last_minute is not none }

pub fn Hours.excludes(self, at: Moment) -> Bool {
  (@first_minute is some(first) and at < first) or (@last_minute is some(last) and at >= last + 1m)
}
