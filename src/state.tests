// The sample rows and the edits that the tests in rules/ share. Those break each rule and invariant
// on purpose. The mutations never do, so nothing else would notice if a rule were weakened or
// removed. Each test names the rule that it expects, or another rule that refused the same edit
// could hide that.
import time { Date }
import ./cast { acacias, plot_named, usual_terms }
import ./group { Dismissal, Report, counted_group, new_group, report_of, stamp_of }
import ../share/approval { Approval }
import ../share/details { Alive, Planted, Planting }
import ../share/money { Rates }
import ../share/words { Reference }

// Ann works for Roots, and Bo for Canopy. Roots has a group at each stage, which its id names.
fn sample_state() -> State {
  var db = State {}
  db.partners.put("roots", Partner { details: usual_terms("Roots") })
  db.partners.put("canopy", Partner { details: usual_terms("Canopy") })
  db.placements.put("ann", "roots")
  db.placements.put("bo", "canopy")
  db.placements.put("cy", "nobody")  // No change could have saved this.
  db.plots.put("ridge", Private("roots", Plot { details: plot_named("Ridge") }))
  db.plots.put("valley", Private("roots", Plot { details: plot_named("Valley") }))
  db.plots.put("lagoon", Private("canopy", Plot { details: plot_named("Lagoon") }))
  db.groups.put("new", Private("roots", new_group()))
  db.groups.put("corrected", Private("roots", corrected_group()))
  db.groups.put("on old terms", Private("roots", group_on_old_terms()))
  db.groups.put("counted", Private("roots", counted_group([(:first, 800)])))
  db.groups.put("replaced", Private("roots", new_group()))
  db.groups.put("young", Private("roots", replacement("2024-06-01")))
  db.groups.put("waiting", Private("roots", waiting_group(900)))
  db.groups.put("withdrawn", Private("roots", dismissed_by("ann", :withdrawn)))
  db.groups.put("olga's", Private("roots", Group { ..new_group(), waiting: olgas_report() }))
  db.groups.put("counted twice", Private("roots", counted_group([(:first, 800), (:second, 700)])))
  db.groups.put("waiting again", Private("roots", waiting_again()))
  db.groups.put("dead", Private("roots", counted_group([(:first, 0)])))
  db.groups.put("paid", Private("roots", counted_group([(:first, 800)])))
  db.groups.put("awaiting", Private("roots", unapproved_group()))
  db.groups.put("returned", Private("roots", returned_group()))

  // An earlier release saved these, which have more replacements than gaps.
  db.groups.put("overfilled", Private("roots", waiting_again()))
  db.groups.put("too many", Private("roots", filling("overfilled", 5_000, "2024-06-01")))
  db.payments.put(("paid", 1), payment_of(400))

  // Each of these plots has only a removed group, which has the same id.
  for (id, how) in [("cleared", Dismissal.withdrawn), ("disputed", :returned("No."))] {
    db.plots.put(id, Private("roots", Plot { details: plot_named("Glade") }))
    db.removed_groups.put(id, removed(Group { ..dismissed_by("ann", how), plot_id: id }))
  }

  db.plots.put("refused", Private("roots", Plot { details: plot_named("Glade") }))
  db.removed_groups.put("refused", removed(Group { ..returned_group(), plot_id: "refused" }))
  db.plots.put("raised", Private("roots", Plot { details: plot_named("Glade") }))
  db.removed_groups.put("raised", removed(Group {
    ..with_raise(new_group(), third_raised),
    plot_id: "raised",
  }))

  db
}

fn payment_of(
  amount: Usd,
  partner_id: Str = "roots",
  reference: Reference = "TR-1",
  recorded: Stamp = stamp_of("olga"),
) -> Private<Payment> {
  transfer = Transfer { paid_on: Date { year: 2026, month: 1, day: 1 }, reference }
  Private(partner_id, Payment { birthday: :first, amount, transfer, recorded })
}

fn removed(group: Group, stamp: Stamp = stamp_of("ann")) -> Private<RemovedGroup> {
  Private("roots", RemovedGroup { group, stamp })
}

fn olgas_report() -> Report {
  Report { ..report_of(:first, 900), handed_in: stamp_of("olga") }
}

fn unapproved_group() -> Group { Group { ..new_group(), approval: :awaiting } }

fn stepped(group: Group, to: Approval, stamp: Stamp = stamp_of("olga")) -> Group {
  step = ApprovalStep { to, version: group.corrections.size, stamp }
  Group { ..group, approval: to, approval_steps: group.approval_steps + [step] }
}

fn returned_group() -> Group { stepped(unapproved_group(), :returned("No.")) }

fn filling(older_id: Str, trees: Planted, planted_on: Str) -> Group {
  Group { ..unapproved_group(), replaces: older_id, planting: acacias(trees, planted_on) }
}

fn replacement(planted_on: Str) -> Group { filling("replaced", 50, planted_on) }

fn corrected(group: Group, planting: Planting, stamp: Stamp = stamp_of("ann")) -> Group {
  corrections = group.corrections + [Correction { was: group.planting, stamp }]
  Group { ..group, planting, corrections, approval: :awaiting }
}

fn corrected_group() -> Group { corrected(new_group(), acacias(900, "2024-01-10")) }

fn group_on_old_terms() -> Group {
  var group = new_group()
  group.rates.second = 9
  group
}

fn waiting_group(alive: Alive) -> Group {
  Group { ..new_group(), waiting: report_of(:first, alive) }
}

fn waiting_again() -> Group {
  Group { ..counted_group([(:first, 800)]), waiting: report_of(:second, 700) }
}

// What becomes of the group "waiting".
fn dismissed_by(user_id: Str, how: Dismissal) -> Group {
  var group = waiting_group(900)
  group.dismiss("first", how, stamp_of(user_id))
  group
}

// What becomes of the group "counted".
fn taken_back_by(user_id: Str) -> Group {
  var group = counted_group([(:first, 800)])
  _ = group.take_back("first", "Count again.", stamp_of(user_id))
  group
}

// Returns the first rule that someone would break by this edit. Olga is an officer.
fn editing(user_id: Str, make_edit: fn(edit State)) -> Text? {
  editing_from(sample_state(), user_id, make_edit)
}

fn editing_from(before: State, user_id: Str, make_edit: fn(edit State)) -> Text? {
  role = if user_id == "olga" { Role.officer } else { Role.partner }
  now = stamp_of(user_id).at
  var after = copy before, tx = saved_state.fake_tx(user_id, now, role.rank())
  make_edit(edit after)
  saved_state.run_rules(before, after, edit tx)
  tx.broken_rule.map(e => Text(e.text()))
}

fn saving(user_id: Str, id: Str, saved: Group) -> Text? {
  editing(user_id, db => db.groups.put(id, Private("roots", saved)))
}

fn removing(user_id: Str, id: Str, kept: Private<RemovedGroup>) -> Text? {
  editing(user_id, db => {
    db.groups.remove(id)
    db.removed_groups.put(id, kept)
  })
}

fn paying(user_id: Str, key: (Text, Int), payment: Private<Payment>) -> Text? {
  editing(user_id, db => db.payments.put(key, payment))
}

// The tests of more than one section expect these two.
const ownership_rule = "only a partner's own people report its plots and trees"
const review_rule = "a count is only accepted by an officer who didn't hand it in"

// On the stamps' day, only a sample group's third birthday is still to come.
const third_raised = Rates { first: 0.50, second: 0.75, third: 1.50 }

fn with_raise(group: Group, rates: Rates, stamp: Stamp = stamp_of("olga")) -> Group {
  Group { ..group, rates, raises: group.raises + [Raise { was: group.rates, now: rates, stamp }] }
}

// Each is wrong in one way for this user.
fn false_stamps(user_id: Str) -> List<Stamp> {
  [stamp_of("bo"), Stamp { by: user_id, at: stamp_of(user_id).at - 24h }]
}
