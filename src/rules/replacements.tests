import ../cast { acacias }
import ../group { counted_group, new_group, stamp_of }
import ../../share/details { Planted }

const age_rule = "replacements are a younger group on the same plot"

test "replacements are a younger group on the same plot" {
  expect saving("ann", "another", replacement("2024-01-11")) is none
  expect saving("ann", "young", corrected(replacement("2024-06-01"), acacias(50, "2024-01-11")))
    is none

  id = each("young", "another")
  expect saving("ann", id, replacement("2024-01-10")) == age_rule
  elsewhere = Group { ..replacement("2024-06-01"), plot_id: "valley" }
  expect saving("ann", "another", elsewhere) == age_rule
  expect saving("ann", "young", elsewhere) == origin_rule

  postdated = Group { ..new_group(), planting: acacias(9, "2024-06-01") }
  expect saving("ann", "replaced", postdated) == age_rule
  expect editing("ann", db => db.groups.remove("replaced")) == age_rule
}

test "a group isn't removed or made younger by the change that records its replacements" {
  postdated = Private("roots", Group { ..new_group(), planting: acacias(9, "2024-06-01") })
  is_removed = each(true, false)
  expect editing("ann", db => {
    db.groups.put("another", Private("roots", Group {
      ..replacement("2024-06-01"),
      replaces: "new",
    }))

    if is_removed { db.groups.remove("new") } else { db.groups.put("new", postdated) }
  }) == age_rule
}

const origin_rule = "a group keeps its plot, its number, what it replaces and who recorded it"

test "replacements can't inherit an age by ceasing to be replacements" {
  planted_on = each("2024-01-10", "2024-06-01")
  expect saving("ann", "young", Group { ..replacement(planted_on), replaces: none }) == origin_rule
  expect saving("ann", "young", Group { ..replacement("2024-06-01"), replaces: "new" })
    == origin_rule
}

test "a group isn't moved, renumbered or put in someone else's name" {
  (user_id, paid) = (each("ann", "olga"), counted_group([(:first, 800)]))
  expect saving(user_id, "paid", Group { ..paid, plot_id: "valley" }) == origin_rule
  expect saving(user_id, "paid", Group { ..paid, number: 2 }) == origin_rule
  expect saving(user_id, "paid", Group { ..paid, recorded: stamp_of("bo") }) == origin_rule
}

const gap_rule = "one gap takes one replacement"

test "replacements fit in their group, and beside each of its counts from their day on" {
  (older_id, day, room) = each(
    ("replaced", "2026-01-10", 950),
    ("waiting", "2025-01-10", 100),
    ("waiting", "2025-01-11", 1_000),
    ("counted twice", "2025-01-10", 200),
    ("counted twice", "2025-01-11", 300),
  )
  expect saving("ann", "another", filling(older_id, Planted(room), day)) is none
  expect saving("ann", "another", filling(older_id, Planted(room + 1), day)) == gap_rule
}

test "a count or a correction leaves room for a group's replacements" {
  expect saving("ann", "replaced", waiting_group(950)) is none
  expect saving("ann", "replaced", waiting_group(951)) == gap_rule
  expect saving("ann", "replaced", corrected(new_group(), acacias(50, "2024-01-10"))) is none
  expect saving("ann", "replaced", corrected(new_group(), acacias(49, "2024-01-10"))) == gap_rule
}

test "a group that was saved with too many replacements is paid, but gets no worse" {
  too_many = filling("overfilled", 5_000, "2024-06-01")
  expect paying("olga", ("overfilled", 1), payment_of(400)) is none
  expect saving("ann", "too many", corrected(too_many, acacias(4_999, "2024-06-01"))) is none
  expect saving("ann", "too many", corrected(too_many, acacias(5_001, "2024-06-01"))) == gap_rule

  var returned = waiting_again(), accepted = waiting_again()
  returned.dismiss("second", :returned("No."), stamp_of("olga"))
  accepted.accept("second", [], stamp_of("olga"))
  expect saving("olga", "overfilled", returned) is none
  expect saving("olga", "overfilled", accepted) == gap_rule
}
