// These tests break each rule in `State.rules` on purpose. The mutations never do, so nothing else
// would notice if a rule were weakened or removed.
import ./cast { acacias, plot_named }
import ./group { Accepted, Report, counted_group, new_group, report_of, stamp_of }
import ./partners { usual_terms }
import ../share/words { Reference }

// Ann works for Roots, and Bo for Canopy. Roots has a group at each stage, which its id names.
fn sample_state() -> State {
  var db = State {}
  db.partners.put("roots", Partner { details: usual_terms("Roots") })
  db.placements.put("ann", "roots")
  db.placements.put("bo", "canopy")
  db.plots.put("ridge", Private("roots", Plot { details: plot_named("Ridge") }))
  db.groups.put("new", Private("roots", new_group()))
  db.groups.put("counted", Private("roots", counted_group([(:first, 800)])))
  db.groups.put("replaced", Private("roots", new_group()))
  db.groups.put("young", Private("roots", replacement("2024-06-01")))
  db.groups.put("waiting", Private("roots", Group {
    ..new_group(),
    waiting: report_of(:first, 900),
  }))

  db.groups.put("olga's", Private("roots", Group { ..new_group(), waiting: olgas_report() }))
  db.groups.put("paid", Private("roots", counted_group([(:first, 800)])))
  db.payments.put(("paid", 1), payment_of(400))
  db
}

fn payment_of(
  amount: Usd,
  partner_id: Str = "roots",
  reference: Reference = "TR-1",
) -> Private<Payment> {
  transfer = Transfer { paid_on: Date { year: 2026, month: 1, day: 1 }, reference }
  Private(partner_id, Payment { birthday: :first, amount, transfer, recorded: stamp_of("olga") })
}

fn olgas_report() -> Report {
  Report { ..report_of(:first, 900), handed_in: stamp_of("olga") }
}

fn replacement(planted_on: Str) -> Group {
  Group { ..new_group(), replaces: "replaced", planting: acacias(50, planted_on) }
}

// Returns whether the rules let someone make this edit. Olga is an officer.
fn is_allowed(user_id: Str, make_edit: fn(edit State)) -> Bool {
  role = if user_id == "olga" { Role.officer } else { Role.partner }
  (before, now) = (sample_state(), Date { year: 2026, month: 6, day: 1 }.start_of_day())
  var after = copy before, tx = saved_state.fake_tx(user_id, now, role.rank())
  make_edit(edit after)
  saved_state.run_rules(before, after, edit tx)
  tx.broken_rule is none
}

fn may_save(user_id: Str, id: Str, saved: Group) -> Bool {
  is_allowed(user_id, db => db.groups.put(id, Private("roots", saved)))
}

test "only an officer can set someone else's name" {
  expect is_allowed(each("ann", "olga"), db => db.names.put("ann", "Ann"))
  expect not is_allowed("bo", db => db.names.put("ann", "Ann"))
}

test "only an officer sets a partner's rates" {
  var roots = Partner { details: usual_terms("Roots") }
  roots.details.rates.first = 9
  expect is_allowed("olga", db => db.partners.put("roots", roots))
  expect not is_allowed("ann", db => db.partners.put("roots", roots))
}

test "only an officer places someone with a partner" {
  expect is_allowed("olga", db => db.placements.put("bo", "roots"))
  expect not is_allowed("bo", db => db.placements.put("bo", "roots"))
}

test "only a partner's own people change its plots" {
  expect is_allowed("ann", db => db.plots.remove("ridge"))
  expect not is_allowed(each("bo", "olga"), db => db.plots.remove("ridge"))
  taken = Private("canopy", Plot { details: plot_named("Ridge") })
  expect not is_allowed(each("ann", "bo"), db => db.plots.put("ridge", taken))
}

test "only a partner's own people report its trees" {
  user_id = each("ann", "bo", "olga")
  reported = Group { ..new_group(), waiting: report_of(:first, 900) }
  expect may_save(user_id, "another", new_group()) == (user_id == "ann")
  expect may_save(user_id, "new", reported) == (user_id == "ann")
  expect is_allowed(user_id, db => db.groups.remove("new")) == (user_id == "ann")
}

test "a group keeps the rates that its partner had at first" {
  var richer = new_group()
  richer.rates.third = 9
  expect not may_save(each("ann", "olga"), each("new", "another"), richer)
}

test "a planting that has counts doesn't change" {
  planting = acacias(2_000, "2024-01-10")
  expect may_save("ann", "new", Group { ..new_group(), planting })
  expect not may_save("ann", "counted", Group { ..counted_group([(:first, 800)]), planting })
  expect not is_allowed("ann", db => db.groups.remove("counted"))
}

test "replacements are a younger group on the same plot" {
  id = each("young", "another")
  expect may_save("ann", id, replacement("2024-01-11"))
  expect not may_save("ann", id, replacement("2024-01-10"))
  expect not may_save("ann", id, Group { ..replacement("2024-06-01"), plot_id: "valley" })
  expect not may_save("ann", "replaced", Group {
    ..new_group(),
    planting: acacias(9, "2024-06-01"),
  })

  expect not is_allowed("ann", db => db.groups.remove("replaced"))
}

test "no birthday is counted before the trees have reached it" {
  var early = report_of(:first, 900)
  early.count.birthday = :second
  expect may_save("ann", "new", Group { ..new_group(), waiting: report_of(:second, 900) })
  expect not may_save("ann", "new", Group { ..new_group(), waiting: report_of(:third, 900) })
  expect not may_save("ann", "new", Group { ..new_group(), waiting: early })
}

test "a count is only accepted by an officer who didn't hand it in" {
  expect may_save("olga", "waiting", counted_group([(:first, 900)]))
  expect not may_save("ann", each("waiting", "another"), counted_group([(:first, 900)]))
  expect not may_save("olga", each("waiting", "new", "counted"), counted_group([(:first, 950)]))

  own = Accepted { report: olgas_report(), stamp: stamp_of("olga") }
  expect not may_save("olga", "olga's", Group { ..new_group(), accepted: [own] })
}

test "each birthday is paid once, on its own accepted count" {
  expect is_allowed("olga", db => db.payments.put(("counted", 1), payment_of(400)))
  expect not is_allowed("ann", db => db.payments.put(("counted", 1), payment_of(400)))
  expect not is_allowed("olga", db => db.payments.put(("counted", 1), payment_of(500)))
  expect not is_allowed("olga", db => db.payments.put(("counted", 1), payment_of(400, "canopy")))
  expect not is_allowed("olga", db => db.payments.put(("counted", each(2, 4)), payment_of(400)))
  expect not is_allowed("olga", db => db.payments.put(("waiting", 1), payment_of(450)))
  expect not is_allowed(
    "olga",
    db => db.payments.put(("paid", 1), payment_of(400, reference: "TR-2")),
  )
  expect not is_allowed("olga", db => db.payments.remove(("paid", 1)))
}

test "a count that has been paid doesn't change" {
  expect may_save("olga", "counted", new_group())
  expect not may_save("ann", "counted", new_group())
  expect not may_save("olga", "paid", new_group())
}
