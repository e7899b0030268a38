import ../cast { acacias }
import ../group { Report, new_group, report_of, stamp_of }

const stamp_rule = "each new stamp says who made the change, and when"

test "a partner does nothing in another's name, or under another date" {
  for stamp in false_stamps("ann") {
    forged = Group { ..new_group(), waiting: Report { ..report_of(:first, 900), handed_in: stamp } }
    expect saving("ann", "new", forged) == stamp_rule
    expect saving("ann", "another", forged) == stamp_rule
    expect saving("ann", "another", Group { ..new_group(), recorded: stamp }) == stamp_rule

    var withdrawn = dismissed_by("ann", :withdrawn)
    withdrawn.dismissed[0].stamp = stamp
    expect saving("ann", "waiting", withdrawn) == stamp_rule
  }
}

test "an officer does nothing in another's name, or under another date" {
  for stamp in false_stamps("olga") {
    var accepted = waiting_group(900), returned = waiting_group(900)
    accepted.accept("first", [], stamp)
    returned.dismiss("first", :returned("No."), stamp)
    expect saving("olga", "waiting", accepted) == stamp_rule
    expect saving("olga", "waiting", returned) == stamp_rule
    expect paying("olga", ("counted", 1), payment_of(400, recorded: stamp)) == stamp_rule
  }
}

const correction_rule =
  "a planting only changes by a correction, which keeps what it was, who changed it and when"

test "a planting only changes by a correction, which keeps what it was, who changed it and when" {
  (group, planting) =
    (corrected_group(), each(acacias(901, "2024-01-10"), acacias(900, "2024-01-09")))
  expect saving("ann", "corrected", corrected(group, planting)) is none
  expect saving("ann", "corrected", Group { ..group, planting }) == correction_rule
  for stamp in false_stamps("ann") {
    expect saving("ann", "corrected", corrected(group, planting, stamp)) == correction_rule
  }

  var rewritten = corrected(group, planting)
  rewritten.corrections[each(0, 1)].was.trees = 5
  expect saving("ann", "corrected", rewritten) == correction_rule
}

test "no correction vanishes from a group's history, or is made up for it" {
  forgotten = Group { ..corrected_group(), corrections: [] }
  expect saving(each("ann", "olga"), "corrected", forgotten) == correction_rule
  expect saving("ann", "another", corrected_group()) == correction_rule
}

const history_rule =
  "a removed group is kept as it was, and only goes with its plot if nothing was returned or raised"

test "a removed group is kept as it was, with who removed it and when" {
  withdrawn = dismissed_by("ann", :withdrawn)
  expect removing("ann", "withdrawn", removed(withdrawn)) is none
  expect editing("ann", db => db.groups.remove("withdrawn")) == history_rule
  expect removing("ann", "withdrawn", removed(new_group())) == history_rule
  for stamp in false_stamps("ann") {
    expect removing("ann", "withdrawn", removed(withdrawn, stamp)) == history_rule
  }

  given_away = Private("canopy", RemovedGroup { group: withdrawn, stamp: stamp_of("ann") })
  expect removing("ann", "withdrawn", given_away) == history_rule
}

test "a removed group isn't edited or made up" {
  id = each("disputed", "new", "another")
  expect editing("ann", db => db.removed_groups.put(id, removed(new_group()))) == history_rule
}

test "a removed group only goes with its plot, and only if nothing was returned or raised" {
  id = each("cleared", "disputed", "refused", "raised")
  broken: Text? = if id == "cleared" { none } else { history_rule }
  expect editing("ann", db => {
    db.removed_groups.remove(id)
    db.plots.remove(id)
  }) == broken

  expect editing("ann", db => db.removed_groups.remove(id)) == history_rule
  expect editing("ann", db => db.plots.remove(id))
    == "a removed group is on a plot of its own partner's"
}
