// The three birthdays that a tree is paid for, and when it reaches each.
import time { Date }

pub table Birthday | years: Int | ordinal: Str {
  first            | 1          | "1st"
  second           | 2          | "2nd"
  third            | 3          | "3rd"
}

// The limits catch a mistyped year, and leave room in the calendar for the birthdays.
pub type PlantingDate = Date where 1900 <= it.year <= 9000, "Check the year of that date."

pub fn Birthday.date(self, planted_on: PlantingDate) -> Date {
  claim result.year == planted_on.year + @years and result.month == planted_on.month
  claim result.day == planted_on.day
    or (planted_on.month == 2 and planted_on.day == 29 and result.day == 28)

  // Nobody is paid for a year that the trees haven't lived through.
  claim result.day_number() - planted_on.day_number() >= 365 * @years

  planted_on.plus_months(12 * @years) else panic("a planting date leaves room for its birthdays")
}

// The latest birthday that trees have reached on `day`. A count that's made that day is for that
// birthday, and for no other.
pub fn latest_birthday(planted_on: PlantingDate, day: Date) -> Birthday? {
  claim every birthday: Birthday {
    (birthday.date(planted_on) <= day) == (birthday.years <= (result?.years else 0))
  }

  Birthday.all.last_where(birthday => birthday.date(planted_on) <= day)
}
