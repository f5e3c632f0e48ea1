import calls
import time
import ../share/years { Years }

// Catches a slip such as 2881 for 1881, which would match far too much. The server doesn't know
// the village's time zone, so a year counts as soon as it has begun anywhere.
pub fn check_not_in_future(span: Years, now: Moment) {
  if span.last > time.date(now + 14h).year {
    fail calls.invalid("That year hasn't come yet.", field: "years.last")
  }
}

test "a span may end this year, but not next" {
  now = time.parse("2027-12-30T12:00:00Z") else panic("that's a moment")
  check_not_in_future(Years { first: 1900, last: 2027 }, now)
  expect check_not_in_future(Years { first: 1900, last: 2028 }, now) fails _
  check_not_in_future(Years { first: 1900, last: 2028 }, now + 24h)
}
