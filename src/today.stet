// Partners are all over the world, so they don't share a date.
import time { Date }

// The first time zone to begin each day is this far ahead of UTC.
const earliest_zone = 14h

// Whether `day` has yet to begin anywhere, so that nobody's own today is refused.
pub fn is_in_future(day: Date, now: Moment) -> Bool { day > time.date(now + earliest_zone) }

test "a day has come once it has begun in the first time zone" {
  day = Date { year: 2027, month: 3, day: 2 }
  expect is_in_future(day, day.start_of_day() - 14h - 1s)
  expect not is_in_future(day, day.start_of_day() - 14h)
}
