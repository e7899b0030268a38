// The counts and plantings that wait for an officer, and the decisions on them. The cards that show
// them are built in review/.
part raise_rates

import calls { Seen }
import time
import server/backend { Now, Staff, Tx, User }
import server/private_rows { Private }
import ../share/money { Rates }
import ../share/raise_offer { RaiseOffer }
import ../share/words { Reason }
import ./access
import ./group { Group, Stamp }
import ./state { State }
import ./partners
import ./review/count_card { WaitingCount }
import ./review/neighbors { Neighbors }
import ./review/planting_card { WaitingPlanting }

// ## Counts
// A decision takes the count's id, and needs no `Seen`, since neither a waiting count nor what it
// would earn can change.

export query queue(staff: Staff, db: State, now: Now) -> List<WaitingCount> {
  officer = User.of_staff(staff)
  access.groups_with_waiting_count(db, officer).map(found => WaitingCount(db, officer, found, now))
}

export mutation accept(staff: Staff, edit db: State, edit tx: Tx, group_id: Text, id: Text) {
  officer = User.of_staff(staff)
  var found = access.group(db, officer, group_id)
  replacements = access.replacements_for(db, officer, group_id)
  spec earlier = found.row
  found.row.accept(id, replacements, access.stamp(tx))
  prove found.row.planting == earlier.planting  // for the proof of the rule about age
  db.groups.put(group_id, Private(found.partner_id, found.row))
}

export mutation send_back(
  staff: Staff,
  edit db: State,
  edit tx: Tx,
  group_id: Text,
  id: Text,
  reason: Reason,
) {
  var found = access.group(db, User.of_staff(staff), group_id)
  found.row.dismiss(id, :returned(reason), access.stamp(tx))
  db.groups.put(group_id, Private(found.partner_id, found.row))
}

// Returns a count that was accepted by mistake, which would otherwise limit every later one.
export mutation take_back(
  staff: Staff,
  edit db: State,
  edit tx: Tx,
  group_id: Text,
  id: Text,
  reason: Reason,
) {
  var found = access.group(db, User.of_staff(staff), group_id)
  birthday = found.row.take_back(id, reason, access.stamp(tx))
  if db.is_paid(group_id, birthday) {
    fail calls.invalid("That count has been paid, so it can't be taken back.")
  }

  db.groups.put(group_id, Private(found.partner_id, found.row))
  partners.check_within_budget(db, found.partner_id)
}

// ## Plantings
// A planting can change while it waits, so `seen` is the revision that the officer had open.

export query planting_queue(staff: Staff, db: State) -> List<WaitingPlanting> {
  officer = User.of_staff(staff)
  var plots = Map<Text, Neighbors>(), queue = List<WaitingPlanting>()
  for found in access.groups_awaiting_approval(db, officer) {
    plot_id = found.row.plot_id
    if not plots.has(plot_id) { plots[plot_id] = Neighbors(db, officer, plot_id) }
    queue.push(WaitingPlanting(db, officer, found, plots[plot_id]))
  }

  queue
}

export mutation approve_planting(
  staff: Staff,
  edit db: State,
  edit tx: Tx,
  id: Text,
  seen: Seen<Int>,
) {
  officer = User.of_staff(staff)
  var found = access.group(db, officer, id)
  seen.check_unchanged(found.row.revision())
  replaced = found.row.replaces.map(older => access.group(db, officer, older).row)
  found.row.approve(replaced, access.stamp(tx))
  db.groups.put(id, Private(found.partner_id, found.row))
  partners.check_within_budget(db, found.partner_id)
}

export mutation return_planting(
  staff: Staff,
  edit db: State,
  edit tx: Tx,
  id: Text,
  seen: Seen<Int>,
  reason: Reason,
) {
  var found = access.group(db, User.of_staff(staff), id)
  seen.check_unchanged(found.row.revision())
  found.row.return_planting(reason, access.stamp(tx))
  db.groups.put(id, Private(found.partner_id, found.row))
}
