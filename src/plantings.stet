// Recording the trees that have been planted, and putting right a mistake in that.
import calls { Edit, Seen }
import server/backend { Tx, User }
import server/private_rows { Private }
import ../share/details { Planting }
import ./access { Found }
import ./group { Group, RemovedGroup }
import ./state { State }
import ./today

// `replaces` is the id of the group whose gaps these trees fill, if they do. Either way they're a
// new group, which takes nothing from that one.
export mutation record(
  user: User,
  edit db: State,
  edit tx: Tx,
  plot_id: Text,
  replaces: Text?,
  planting: Planting,
) -> Text {
  partner_id = access.own_plot(db, user, plot_id).partner_id
  new_group = Group {
    plot_id,
    number: next_number(db, user, plot_id),
    replaces,
    planting,
    rates: access.partner(db, user, partner_id).details.rates,
    recorded: access.stamp(tx),
    approval: :awaiting,
  }

  check_date(db, user, new_group, tx.now)
  id = tx.new_id()
  check_has_gaps(db, user, id, new_group)
  db.groups.insert(id, Private(partner_id, new_group))
  id
}

export mutation correct(
  user: User,
  edit db: State,
  edit tx: Tx,
  id: Text,
  change: Edit<Planting>,
) -> Planting {
  var found = uncounted_group(db, user, id)
  was = copy found.row.planting
  planting = change.over(was)
  if planting == was { return planting }

  found.row.correct(planting, access.stamp(tx))
  check_correction(db, user, found, was, tx.now)
  db.groups.put(id, Private(found.partner_id, found.row))
  planting
}

// What the store asks of a group that has just been corrected from `was`.
fn check_correction(db: State, user: User, corrected: Found<Group>, was: Planting, now: Moment) {
  (id, planting) = (corrected.id, corrected.row.planting)
  if planting.planted_on != was.planted_on { check_has_no_replacements(db, id) }
  check_date(db, user, corrected.row, now)
  if planting.trees > was.trees { check_has_current_rates(db, user, corrected) }

  // Each limit is only tested by a correction that moves toward it, so that a group which an
  // earlier release saved beyond it can still be mended.
  if planting.trees < was.trees { check_covers_replacements(db, user, id, planting) }
  if planting.trees > was.trees or planting.planted_on < was.planted_on {
    check_has_gaps(db, user, id, corrected.row)
  }
}

// Asks again for approval of a returned planting, unchanged. `seen` is the group's revision.
export mutation send_again(user: User, edit db: State, edit tx: Tx, id: Text, seen: Seen<Int>) {
  var found = access.own_group(db, user, id)
  seen.check_unchanged(found.row.revision())
  found.row.send_again(access.stamp(tx))
  db.groups.put(id, Private(found.partner_id, found.row))
}

export mutation remove(user: User, edit db: State, edit tx: Tx, id: Text, seen: Seen<Planting>) {
  saved = uncounted_group(db, user, id)
  seen.check_unchanged(saved.row.planting)
  check_has_no_replacements(db, id)

  // A group's plot is always its partner's. This shows a proof that the removed group's is too.
  _ = access.own_plot(db, user, saved.row.plot_id)
  removed = RemovedGroup { group: saved.row, stamp: access.stamp(tx) }
  db.groups.remove(id)
  db.removed_groups.insert(id, Private(saved.partner_id, removed))
}

// The history still knows a removed group by its number.
fn next_number(db: State, user: User, plot_id: Str) -> Int {
  used = access.groups_on(db, user, plot_id).map(it => it.row.number)
    + access.removed_groups_on(db, user, plot_id).map(it => it.row.group.number)
  (used.max() else 0) + 1
}

fn uncounted_group(db: State, user: User, id: Str) -> Found<Group> {
  saved = access.own_group(db, user, id)
  if saved.row.has_counts() {
    fail calls.invalid(
      "This group has a count that's waiting or accepted, so its planting can't change."
    )
  }

  saved
}

fn check_has_no_replacements(db: State, id: Str) {
  if db.has_replacements(id) {
    fail calls.invalid("This group has replacements, so it can't be removed or given another date.")
  }
}

fn check_has_current_rates(db: State, user: User, saved: Found<Group>) {
  if saved.row.rates != access.partner(db, user, saved.partner_id).details.rates {
    fail calls.invalid(
      "Your rates have changed since this group was recorded, so it can't grow. Record the added trees as a new group.",
      field: "trees",
    )
  }
}

fn check_covers_replacements(db: State, user: User, id: Str, planting: Planting) {
  replanted = access.replacements_for(db, user, id).sum(it => it.trees)
  if planting.trees < replanted {
    fail calls.invalid(
      "One gap takes one replacement, so this group needs at least {replanted.with_commas()} trees for its replacements.",
      field: "trees",
    )
  }
}

// If these trees are replacements, the older group has to have room for them.
fn check_has_gaps(db: State, user: User, id: Str, group: Group) {
  older = access.group(db, user, group.replaces else return)
  others = access.replacements_for(db, user, older.id, except: id)
  older.row.check_has_room(group.planting, others)
}

fn check_date(db: State, user: User, group: Group, now: Moment) {
  planted_on = group.planting.planted_on
  if today.is_in_future(planted_on, now) {
    fail calls.invalid("That day hasn't come yet.", field: "planted_on")
  }

  older = access.group(db, user, group.replaces else return).row
  if older.plot_id != group.plot_id {
    fail calls.invalid("Replacements go on the same plot as the trees that they replace.")
  }

  if planted_on <= older.planting.planted_on {
    fail calls.invalid(
      "Replacements start at their own age. Enter the day that they were planted, which is after {older.planting.planted_on}.",
      field: "planted_on",
    )
  }
}
