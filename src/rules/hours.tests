const noon = Moment.epoch() + 12h

test "both minutes count whole" {
  hours = Hours { first_minute: noon, last_minute: noon + each(0m, 59m) }
  last = hours.last_minute else panic("it was given")
  expect hours.excludes(noon - 1us) and not hours.excludes(noon)
  expect not hours.excludes(last + 1m - 1us) and hours.excludes(last + 1m)
}

test "an end that's left open excludes nothing" {
  expect not Hours { first_minute: noon }.excludes(noon + 1_000_000h)
  expect not Hours { last_minute: noon }.excludes(noon - 1_000_000h)
}
