pub fn date(text: Str) -> PlantingDate {
  PlantingDate.of(Date.parse(text) else panic("not a date")) else panic("not a likely year")
}

test "trees reach a birthday on its day, and not the day before" {
  planted_on = date("2024-04-15")
  expect latest_birthday(planted_on, date("2023-06-01")) is none
  expect latest_birthday(planted_on, date("2025-04-14")) is none
  expect latest_birthday(planted_on, date("2025-04-15")) == Birthday.first
  expect latest_birthday(planted_on, date("2026-04-14")) == Birthday.first
  expect latest_birthday(planted_on, date("2026-04-15")) == Birthday.second
  expect latest_birthday(planted_on, date("2027-04-15")) == Birthday.third
  expect latest_birthday(planted_on, date("2099-01-01")) == Birthday.third
}

test "trees from a leap day have their birthdays on February 28" {
  expect Birthday.first.date(date("2024-02-29")) == date("2025-02-28")
}
