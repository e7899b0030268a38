import ../cast { acacias }
import ../group { new_group, stamp_of }
import ../../share/approval { Approval }

const approval_rule =
  "a planting is only approved as it stands, by an officer who didn't record or correct it"

test "a new or corrected planting awaits approval" {
  approval = each(Approval.approved, Approval.returned("No."))
  expect saving("ann", "another", Group { ..new_group(), approval }) == approval_rule
  for (id, group) in [("new", new_group()), ("returned", returned_group())] {
    changed = corrected(group, acacias(999, "2024-01-10"))
    expect saving("ann", id, changed) is none
    expect saving("ann", id, Group { ..changed, approval }) == approval_rule
  }
}

test "only an officer approves or returns a planting, and only its partner sends it again" {
  user_id = each("ann", "olga")
  steps: [(Str, Group, Approval, Str)] = [
    ("awaiting", unapproved_group(), :approved, "olga"),
    ("awaiting", unapproved_group(), :returned("No."), "olga"),
    ("new", new_group(), :returned("No."), "olga"),
    ("returned", returned_group(), :awaiting, "ann"),
    ("returned", returned_group(), :approved, "nobody"),
    ("returned", returned_group(), :returned("Fine."), "nobody"),
    ("new", new_group(), :awaiting, "nobody"),
  ]

  for (id, group, to, allowed) in steps {
    broken: Text? = if user_id == allowed { none } else { approval_rule }
    expect saving(user_id, id, stepped(group, to, stamp_of(user_id))) == broken
  }
}

test "nobody approves their own planting, or replacements for one that isn't approved" {
  corrections: List<Correction> =
    ["olga", "ann"].map(it => Correction { was: acacias(1, "2024-01-10"), stamp: stamp_of(it) })

  cases: [(Group, Text?)] = [
    (filling("new", 50, "2024-06-01"), none),
    (filling(each("awaiting", "returned"), 50, "2024-06-01"), approval_rule),
    (Group { ..unapproved_group(), recorded: stamp_of("olga") }, approval_rule),
    (Group { ..unapproved_group(), corrections }, approval_rule),
  ]

  for (group, broken) in cases {
    var before = sample_state()
    before.groups.put("another", Private("roots", group))
    approved = Private("roots", stepped(group, :approved))
    expect editing_from(before, "olga", db => db.groups.put("another", approved)) == broken
  }
}

test "no step of an approval vanishes from a group's history, or is made up for it" {
  rule = "each approval, return and sending again is kept, with who did it and when"
  expect saving("olga", "awaiting", new_group()) == rule
  expect saving("ann", "returned", Group { ..returned_group(), approval_steps: [] }) == rule
  expect saving("ann", "returned", stepped(unapproved_group(), :awaiting, stamp_of("ann"))) == rule
  expect saving("ann", "returned", corrected(new_group(), acacias(9, "2024-01-10"))) == rule
  expect saving("ann", each("awaiting", "another"), stepped(returned_group(), :awaiting)) == rule
  for stamp in false_stamps("olga") {
    expect saving("olga", "awaiting", stepped(unapproved_group(), :approved, stamp)) == rule
  }
}
