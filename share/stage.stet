// How far one birthday of one group has got, with the most pressing first. `tone` is the class that
// colors its badge.
pub table Stage | label: Str       | tone: Literal | needs_count: Bool | is_accepted: Bool {
  returned      | "Returned"       | "danger"      | true              | false
  overdue       | "Count overdue"  | "danger"      | true              | false
  due           | "Count due"      | "warning"     | true              | false
  waiting       | "In review"      | "hue-1"       | false             | false
  owed          | "Earned"         | "success"     | false             | true
  upcoming      | "Still growing"  | "quiet"       | false             | false
  ended         | "No trees left"  | "quiet"       | false             | false
  paid          | "Paid"           | "success"     | false             | true
  settled       | "Nothing earned" | "quiet"       | false             | true
  skipped       | "Skipped"        | "quiet"       | false             | false
  missed        | "Missed"         | "quiet"       | false             | false
}

// A missed birthday isn't asked for a count, but still takes one that was made in its year.
pub fn Stage.takes_count(self) -> Bool { @needs_count or self is :missed }

// A count is overdue this long after its birthday, and a record is late this long after its date.
pub const grace_days = 90
