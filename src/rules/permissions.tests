import ../cast { plot_named, usual_terms }
import ../group { new_group, stamp_of }

test "only an officer can set someone else's name" {
  rule = "only an officer can set someone else's name"
  expect editing(each("ann", "olga"), db => db.names.put("ann", "Ann")) is none
  expect editing("bo", db => db.names.put("ann", "Ann")) == rule
}

const office_rule = "only an officer sets a partner's rates or budget, or places someone with it"

test "only an officer sets a partner's rates or budget" {
  var roots = Partner { details: usual_terms("Roots") }
  if each(true, false) { roots.details.rates.first = 9 } else { roots.details.budget = 1_000_000 }
  expect editing("olga", db => db.partners.put("roots", roots)) is none
  expect editing("ann", db => db.partners.put("roots", roots)) == office_rule
}

test "only an officer places someone with a partner" {
  expect editing("olga", db => db.placements.put("bo", "roots")) is none
  expect editing("bo", db => db.placements.put("bo", "roots")) == office_rule
}

test "an officer works for no partner" {
  (role, is_placed_first) = (each(Role.partner, Role.officer, Role.admin), each(true, false))
  var before = sample_state()
  var tx = saved_state.fake_tx("olga", stamp_of("olga").at, Role.admin.rank())
  id = copy members.add_account(edit tx, "di@example.com", members.no_password(), database).id
  members.set_role(edit tx, id, role.rank(), members.allowed_by_app(), database)
  var after = copy before
  after.placements.put(id, "roots")
  if is_placed_first { before = copy after }
  saved_state.run_rules(before, after, edit tx)
  broken: Text? = if role is :partner { none } else { "an officer works for no partner" }
  expect tx.broken_rule.map(e => Text(e.text())) == broken
}

test "only a partner's own people change its plots" {
  expect editing("ann", db => db.plots.remove("valley")) is none
  expect editing(each("bo", "olga"), db => db.plots.remove(each("ridge", "valley")))
    == ownership_rule
  taken = Private("canopy", Plot { details: plot_named("Ridge") })
  expect editing(each("ann", "bo"), db => db.plots.put("ridge", taken)) == ownership_rule
}

test "only a partner's own people report its trees" {
  user_id = each("ann", "bo", "olga")
  broken: Text? = if user_id == "ann" { none } else { ownership_rule }
  expect saving(user_id, "another", unapproved_group()) == broken
  expect saving(user_id, "new", waiting_group(900)) == broken
  expect removing(user_id, "new", removed(new_group())) == broken
}
