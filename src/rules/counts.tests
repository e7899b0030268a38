import ../cast { acacias }
import ../group { Report, counted_group, new_group, report_of, stamp_of }

test "a planting that has counts doesn't change" {
  rule = "a planting that has counts doesn't change"
  planting = acacias(2_000, "2024-01-10")
  expect saving("ann", "new", corrected(new_group(), planting)) is none
  expect saving("ann", "counted", Group { ..counted_group([(:first, 800)]), planting }) == rule
  expect editing("ann", db => db.groups.remove(each("counted", "waiting"))) == rule
}

test "a count is for the latest birthday that its trees had reached, on a day that has come" {
  rule = "a count is for the latest birthday that its trees had reached, on a day that has come"
  var early = report_of(:first, 900), late = report_of(:second, 900)
  early.count.birthday = :second
  late.count.birthday = :first
  expect saving("ann", "new", Group { ..new_group(), waiting: report_of(:second, 900) }) is none
  expect saving("ann", "new", Group { ..new_group(), waiting: report_of(:third, 900) }) == rule
  expect saving("ann", "new", Group { ..new_group(), waiting: each(early, late) }) == rule
}

test "a count is only accepted by an officer who didn't hand it in" {
  (as_handed_in, raised) = (counted_group([(:first, 900)]), counted_group([(:first, 950)]))
  expect saving("olga", "waiting", as_handed_in) is none
  expect saving("ann", each("waiting", "another"), as_handed_in) == review_rule
  expect saving("olga", each("waiting", "new", "counted"), raised) == review_rule

  own = Accepted { report: olgas_report(), stamp: stamp_of("olga") }
  expect saving("olga", "olga's", Group { ..new_group(), accepted: [own] }) == review_rule
}

const keeping_rule = "a count is never edited or dropped, and its id isn't used again"

test "a waiting count isn't swapped for another with its id, even by withdrawing it first" {
  expect saving("ann", "waiting", waiting_group(999)) == keeping_rule

  (withdrawn, raised) = (dismissed_by("ann", :withdrawn), report_of(:first, 999))
  expect saving("ann", each("waiting", "withdrawn"), Group { ..withdrawn, waiting: raised })
    == keeping_rule
  renamed = Report { ..raised, id: "again" }
  expect saving("ann", "withdrawn", Group { ..withdrawn, waiting: renamed }) is none
  expect saving("ann", "waiting", Group { ..new_group(), waiting: renamed }) == keeping_rule
}

test "a count doesn't take the id of one that was accepted" {
  var group = counted_group([(:first, 800)])
  group.waiting = report_of(:second, 700)
  expect saving("ann", "counted", group) is none
  group.waiting = Report { ..report_of(:second, 700), id: "first" }
  expect saving("ann", "counted", group) == keeping_rule
}

test "no count vanishes from a group's history, or is made up for it" {
  expect saving(each("ann", "olga"), each("waiting", "withdrawn"), new_group()) == keeping_rule
  expect saving("olga", "counted", new_group()) == keeping_rule
  expect saving("ann", each("new", "another"), dismissed_by("ann", :withdrawn)) == keeping_rule
}

test "a count is dismissed just as it was, and stays that way" {
  var withdrawn = dismissed_by("ann", :withdrawn)
  withdrawn.dismissed[0].report.count.alive = 5
  expect saving("ann", each("waiting", "withdrawn"), withdrawn) == keeping_rule

  var taken_back = taken_back_by("olga")
  taken_back.dismissed[0].acceptance = each(none, some(stamp_of("omar")))
  expect saving("olga", "counted", taken_back) == keeping_rule
}

test "nothing else is slipped in with a decision" {
  var doubled = dismissed_by("ann", :withdrawn)
  doubled.dismissed.insert(0, dismissed_by("olga", :returned("No.")).dismissed[0])
  expect saving("ann", "waiting", doubled) == keeping_rule

  var returned = waiting_again(), taken_back = counted_group([(:first, 800), (:second, 700)])
  returned.dismiss("second", :returned("No."), stamp_of("olga"))
  _ = taken_back.take_back("second", "No.", stamp_of("olga"))
  for (id, decided) in [("waiting again", returned), ("counted twice", taken_back)] {
    expect saving("olga", id, decided) is none
  }

  expect saving("olga", "waiting again", Group { ..returned, accepted: [] }) == keeping_rule
  expect saving("olga", "waiting again", taken_back_by("olga")) == keeping_rule
  still_accepted = Group { ..taken_back_by("olga"), accepted: returned.accepted }
  expect saving("olga", "counted", still_accepted) == keeping_rule

  first_raised = counted_group([(:first, 900), (:second, 700)])
  expect saving("olga", "waiting again", first_raised) == review_rule
}

test "a count that has been decided doesn't go on waiting" {
  var decided = each(counted_group([(:first, 900)]), dismissed_by("olga", :returned("No.")))
  expect saving("olga", "waiting", decided) is none
  decided.waiting = report_of(:first, 900)
  expect saving("olga", "waiting", decided) == keeping_rule
}

test "only a partner withdraws a count, and only an officer returns one" {
  rule = "only a partner withdraws a count, and only an officer returns one"
  expect saving("ann", "waiting", dismissed_by("ann", :withdrawn)) is none
  expect saving("olga", "waiting", dismissed_by("olga", :returned("No."))) is none

  named = each("ann", "olga")
  expect saving("olga", "waiting", dismissed_by(named, :withdrawn)) == rule
  expect saving("ann", "waiting", dismissed_by(named, :returned("No."))) == rule

  var taken_back = taken_back_by(named)
  taken_back.dismissed[0].how = :withdrawn
  expect saving("olga", "counted", taken_back) == rule
}
