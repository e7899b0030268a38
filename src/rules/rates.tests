import ../cast { acacias, higher_rates, usual_terms }
import ../group { counted_group, new_group, report_of, stamp_of }
import ../../share/money { Rates }

const floor_rule = "a group begins at its partner's rates, and they never fall"

const raising_rule =
  "only an officer raises an approved group's rates, to its partner's, for birthdays to come"

test "a group keeps the rates that its partner had at first" {
  var richer = new_group()
  richer.rates.third = 9
  expect saving("ann", "another", richer) == floor_rule
  expect saving(each("ann", "olga"), "new", richer) == raising_rule
  expect saving("olga", "another", richer) == ownership_rule
}

test "a group's rates never fall, even to its partner's" {
  rates = each(
    Rates { ..higher_rates, first: 0.49 },
    Rates { ..higher_rates, second: 0.74 },
    Rates { ..higher_rates, third: 1.24 },
  )
  expect saving(each("ann", "olga"), "new", with_raise(new_group(), rates)) == floor_rule
  expect saving("olga", "on old terms", with_raise(group_on_old_terms(), new_group().rates))
    == floor_rule
}

// Returns the first rule that a change to a group breaks, once its partner's rates are `higher`.
fn raising(user_id: Str, was: Group, changed: Group) -> Text? {
  var before = sample_state(), roots = Partner { details: usual_terms("Roots") }
  roots.details.rates = higher_rates
  before.partners.put("roots", roots)
  before.groups.put("another", Private("roots", was))
  editing_from(before, user_id, db => db.groups.put("another", Private("roots", changed)))
}

test "only an officer raises a group's rates, and only while it's approved" {
  group = new_group()
  expect raising("olga", group, with_raise(group, third_raised)) is none
  expect raising("ann", group, with_raise(group, third_raised, stamp_of("ann"))) == raising_rule
  for was in [unapproved_group(), returned_group()] {
    expect raising("olga", was, with_raise(was, third_raised)) == raising_rule
    expect raising("olga", was, with_raise(stepped(was, :approved), third_raised)) == raising_rule
  }

  expect raising("olga", group, with_raise(stepped(group, :returned("No.")), third_raised))
    == raising_rule
}

test "a raise is to the partner's rate, for a birthday that has neither come nor been counted" {
  rates = each(
    Rates { ..third_raised, third: 1.51 },
    Rates { ..third_raised, third: 1.49 },
    Rates { ..third_raised, first: 0.60 },
    Rates { ..third_raised, second: 0.90 },
  )
  expect raising("olga", new_group(), with_raise(new_group(), rates)) == raising_rule
  for was in [
    counted_group([(:third, 800)]),
    Group { ..new_group(), waiting: report_of(:third, 800) },
  ] {
    expect raising("olga", was, with_raise(was, third_raised)) == raising_rule
  }
}

test "nobody changes the rates of a group that they recorded or corrected" {
  rule = "nobody changes the rates of a group that they recorded or corrected"
  olgas = corrected(new_group(), acacias(900, "2024-01-10"), stamp_of("olga"))
  for was in [
    Group { ..new_group(), recorded: stamp_of("olga") },
    stepped(olgas, :approved, stamp_of("admin")),
    stepped(corrected(olgas, acacias(800, "2024-01-10")), :approved, stamp_of("admin")),
  ] {
    expect raising("olga", was, with_raise(was, third_raised)) == rule
  }

  resent = stepped(stepped(returned_group(), :awaiting, stamp_of("olga")), :approved)
  expect raising("olga", resent, with_raise(resent, third_raised)) is none
}

test "no raise vanishes from a group's history, or is made up for it" {
  rule = "each raise is kept, with the old and new rates, who made it and when"
  once = with_raise(new_group(), Rates { ..third_raised, third: 1.30 })
  twice = with_raise(once, third_raised)
  expect raising("olga", once, twice) is none
  expect raising("olga", once, Group { ..once, rates: third_raised }) == rule
  expect raising("olga", once, with_raise(Group { ..once, raises: [] }, third_raised)) == rule
  expect raising("olga", once, with_raise(once, once.rates)) == rule
  expect raising(each("ann", "olga"), once, Group { ..once, raises: [] }) == rule
  expect saving("ann", "another", Group { ..unapproved_group(), raises: once.raises }) == rule
  for stamp in false_stamps("olga") {
    expect raising("olga", once, with_raise(once, third_raised, stamp)) == rule
  }

  for position in 0..2 {
    var wrong_old = copy twice, wrong_new = copy twice
    wrong_old.raises[position].was.third = 1
    wrong_new.raises[position].now.third = 9
    for rewritten in [wrong_old, wrong_new] { expect raising("olga", once, rewritten) == rule }
  }
}

test "trees are only added at their partner's current rates" {
  (group, rule) = (group_on_old_terms(), "trees are only added at their partner's current rates")
  expect saving("ann", "on old terms", corrected(group, acacias(1_000, "2024-01-11"))) is none
  expect saving("ann", "on old terms", corrected(group, acacias(1_001, "2024-01-10"))) == rule
}
