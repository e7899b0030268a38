// An officer's decisions on counts and plantings.
import calls { Seen }
import time { Date }
import server/backend { Now, Staff, Tx, User }
import server/private_rows { Private }
import ../share/details { Planting }
import ../share/words { Reason }
import ./access { Found }
import ./group { Group, Stamp }
import ./state { State }
import ./account
import ./milestones { Milestone, ShownCount }
import ./partners
import ./portfolio { ShownGroup }

// ## Counts
// These take the count's id, and need no `Seen`, since neither a waiting count nor what it would
// earn can change.

pub data WaitingCount {
  report: ShownCount,
  plot_id: Text,
  plot_name: Text,
  partner_name: Text,
  group: ShownGroup,
  milestone: Milestone,
  first_recorded: Planting,
  handed_in_by: Text,
  handed_in_at: Moment,
  is_own: Bool,          // The officer handed it in, while they worked for the partner.
  days_to_record: Int,   // from the planting's date until it was recorded
  days_to_correct: Int,  // from the planting's date until its last correction, or 0 if it had none
  days_to_hand_in: Int,  // from the count's date until it was handed in
}

export query queue(staff: Staff, db: State, now: Now) -> List<WaitingCount> {
  officer = User.of_staff(staff)
  access.waiting_groups(db, officer).map(found => describe(db, officer, found, now))
}

fn describe(db: State, officer: User, found: Found<Group>, now: Moment) -> WaitingCount {
  proved require db.groups.row(found.id) == Private(found.partner_id, found.row)

  Group { plot_id, planting, recorded, corrections, waiting, .. } = found.row
  report = waiting else panic("the queue has only groups that are waiting")
  shown = portfolio.show_group(db, officer, found, now)
  WaitingCount {
    report: ShownCount(report),
    plot_id,
    plot_name: access.plot(db, officer, plot_id).row.details.name,
    partner_name: access.partner(db, officer, found.partner_id).details.name,
    group: shown,
    milestone: shown.milestones[Int(report.count.birthday)],
    first_recorded: found.row.first_recorded(),
    handed_in_by: account.name_of(db, report.handed_in.by),
    handed_in_at: report.handed_in.at,
    is_own: report.handed_in.by == officer.id,
    days_to_record: days_until(planting.planted_on, recorded),
    days_to_correct: corrections.last().map(it => days_until(planting.planted_on, it.stamp)) else 0,
    days_to_hand_in: days_until(report.count.counted_on, report.handed_in),
  }
}

fn days_until(day: Date, stamp: Stamp) -> Int { time.days_between(day, time.date(stamp.at)) }

export mutation accept(staff: Staff, edit db: State, edit tx: Tx, group_id: Text, id: Text) {
  officer = User.of_staff(staff)
  var found = access.group(db, officer, group_id)
  replacements = access.replacements_for(db, officer, group_id)
  found.row.accept(id, replacements, Stamp { by: tx.user_id, at: tx.now })
  db.groups.put(group_id, Private(found.partner_id, found.row))
}

export mutation send_back(
  staff: Staff,
  edit db: State,
  edit tx: Tx,
  group_id: Text,
  id: Text,
  reason: Reason,
) {
  var found = access.group(db, User.of_staff(staff), group_id)
  found.row.dismiss(id, :returned(reason), Stamp { by: tx.user_id, at: tx.now })
  db.groups.put(group_id, Private(found.partner_id, found.row))
}

// Returns a count that was accepted by mistake, which would otherwise limit every later one.
export mutation take_back(
  staff: Staff,
  edit db: State,
  edit tx: Tx,
  group_id: Text,
  id: Text,
  reason: Reason,
) {
  var found = access.group(db, User.of_staff(staff), group_id)
  birthday = found.row.take_back(id, reason, Stamp { by: tx.user_id, at: tx.now })
  if db.is_paid(group_id, birthday) {
    fail calls.invalid("That count has been paid, so it can't be taken back.")
  }

  db.groups.put(group_id, Private(found.partner_id, found.row))
  partners.check_within_budget(db, found.partner_id)
}

// ## Plantings
// A planting can change while it waits, so `seen` is the revision that the officer had open.

export mutation approve_planting(
  staff: Staff,
  edit db: State,
  edit tx: Tx,
  id: Text,
  seen: Seen<Int>,
) {
  officer = User.of_staff(staff)
  var found = access.group(db, officer, id)
  seen.check_unchanged(found.row.revision())
  replaced = found.row.replaces.map(older => access.group(db, officer, older).row)
  found.row.approve(replaced, Stamp { by: tx.user_id, at: tx.now })
  db.groups.put(id, Private(found.partner_id, found.row))
  partners.check_within_budget(db, found.partner_id)
}

export mutation return_planting(
  staff: Staff,
  edit db: State,
  edit tx: Tx,
  id: Text,
  seen: Seen<Int>,
  reason: Reason,
) {
  var found = access.group(db, User.of_staff(staff), id)
  seen.check_unchanged(found.row.revision())
  found.row.return_planting(reason, Stamp { by: tx.user_id, at: tx.now })
  db.groups.put(id, Private(found.partner_id, found.row))
}
