import ../share/birthday { date }
import ./cast { acacias }
import ./group { counted_group, new_group, report_of, stamp_of }

fn stages(group: Group, today: Str) -> List<Stage> {
  Birthday.all.map(birthday => Milestone(group, birthday, none, date(today)).stage)
}

test "a count is due from its birthday, and overdue after 90 days" {
  expect stages(new_group(), "2025-01-09") == [:upcoming, :upcoming, :upcoming]
  expect stages(new_group(), each("2025-01-10", "2025-04-10")) == [:due, :upcoming, :upcoming]
  expect stages(new_group(), "2025-04-11") == [:overdue, :upcoming, :upcoming]
}

test "an overdue birthday is missed from the day of the next one" {
  group = Group { ..new_group(), planting: acacias(500, "2024-11-01") }
  (today, shown, attainable) = each(
    ("2026-10-31", [Stage.overdue, :upcoming, :upcoming], 1_250),
    ("2026-11-01", [Stage.missed, :due, :upcoming], 1_000),
    ("9000-12-31", [Stage.missed, :missed, :overdue], 625),
  )
  expect stages(group, today) == shown
  expect Birthday.all.sum(it => group.attainable_at(it, date(today))).units == 100 * attainable
}

test "no count is asked for once it's been skipped, or every tree has died" {
  expect stages(counted_group([(:second, 5)]), "2027-01-10") == [:skipped, :owed, :due]
  expect stages(counted_group([(:first, 0)]), "2027-01-10") == [:settled, :ended, :ended]
}

test "a returned count shows its reason until another is handed in" {
  var group = new_group()
  group.hand_in(report_of(:first, 90), [])
  group.dismiss("first", :returned("Too few."), stamp_of("olga"))
  returned = Milestone(group, :first, none, date("2025-02-01"))
  expect returned.stage is :returned and returned.reason == "Too few." and returned.amount == 500

  group.hand_in(Report { ..report_of(:first, 900), id: "again" }, [])
  waiting = Milestone(group, :first, none, date("2025-02-01"))
  expect waiting.stage is :waiting and waiting.reason is none and waiting.amount == 450
}
