import ../cast { higher_rates, plot_named, usual_terms }
import ../group { counted_group, new_group }
import ../../share/money { Budget }

test "plots and people belong to partners that exist" {
  rule = "plots and people belong to partners that exist"
  expect editing("olga", db => db.partners.remove(each("roots", "canopy"))) == rule
  expect editing("olga", db => db.placements.put("bo", "nobody")) == rule
  stray = Private("nobody", Plot { details: plot_named("Stray") })
  expect editing("cy", db => db.plots.put("stray", stray)) == rule
}

test "a group is on a plot of its own partner's" {
  rule = "a group is on a plot of its own partner's"
  expect saving("ann", "another", Group { ..unapproved_group(), plot_id: "valley" }) is none
  expect saving("ann", "another", Group {
    ..unapproved_group(),
    plot_id: each("lagoon", "nowhere"),
  }) == rule

  expect editing("ann", db => db.plots.remove("ridge")) == rule
  expect editing("ann", db => {
    db.groups.put("another", Private("roots", Group { ..unapproved_group(), plot_id: "valley" }))
    db.plots.remove("valley")
  }) == rule
}

test "a partner's groups commit no more than its budget" {
  rule = "a partner's groups commit no more than its budget"
  var full = sample_state(), roots = Partner { details: usual_terms("Roots") }
  committed = full.funds("roots").committed
  roots.details.budget = Budget(committed - 0.01)
  expect editing("olga", db => db.partners.put("roots", roots)) == rule
  roots.details.budget = Budget(committed)
  expect editing("olga", db => db.partners.put("roots", roots)) is none

  full.partners.put("roots", roots)
  cases: [(Str, Group, Text?)] = [
    ("awaiting", stepped(unapproved_group(), :approved), rule),
    ("counted", taken_back_by("olga"), rule),
    ("waiting", counted_group([(:first, 900)]), none),
  ]

  for (id, group, broken) in cases {
    expect editing_from(full, "olga", db => db.groups.put(id, Private("roots", group))) == broken
  }

  roots.details.rates = higher_rates
  full.partners.put("roots", roots)
  dearer = Private("roots", with_raise(new_group(), third_raised))
  expect editing_from(full, "olga", db => db.groups.put("new", dearer)) == rule
}

test "a release wouldn't start on a payment that its group hasn't earned" {
  var db = sample_state()
  expect db.has_only_earned_payments()
  db.groups.put("paid", Private("roots", counted_group([(:first, each(799, 801))])))
  expect not db.has_only_earned_payments()
}
