import ../share/birthday { date }
import ./group { counted_group, new_group, report_of, stamp_of }

fn stages(trees: Group, today: Str) -> List<Stage> {
  Birthday.all.map(birthday => Milestone(trees, birthday, none, date(today)).stage)
}

test "a count is due from its birthday, and overdue after 90 days" {
  expect stages(new_group(), "2025-01-09") == [:upcoming, :upcoming, :upcoming]
  expect stages(new_group(), each("2025-01-10", "2025-04-10")) == [:due, :upcoming, :upcoming]
  expect stages(new_group(), "2025-04-11") == [:overdue, :upcoming, :upcoming]
}

test "no count is asked for once it's been skipped, or every tree has died" {
  expect stages(counted_group([(:second, 5)]), "2027-01-10") == [:skipped, :owed, :due]
  expect stages(counted_group([(:first, 0)]), "2027-01-10") == [:settled, :ended, :ended]
}

test "a returned count shows its reason until another is handed in" {
  var trees = new_group()
  trees.hand_in(report_of(:first, 90), [])
  trees.dismiss("first", :returned("Too few."), stamp_of("olga"))
  returned = Milestone(trees, :first, none, date("2025-02-01"))
  expect returned.stage is :returned and returned.reason == "Too few." and returned.amount == 500

  trees.hand_in(Report { ..report_of(:first, 900), id: "again" }, [])
  waiting = Milestone(trees, :first, none, date("2025-02-01"))
  expect waiting.stage is :waiting and waiting.reason is none and waiting.amount == 450
}
