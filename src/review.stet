// An officer's decisions on counts, plantings and raises.
import calls { Seen }
import time { Date }
import unicode
import server/backend { Now, Staff, Tx, User }
import server/private_rows { Private }
import ../share/approval { Approval }
import ../share/details { Planting }
import ../share/funds { Funds }
import ../share/money { Rates, Usd }
import ../share/raise_offer { RaiseOffer }
import ../share/words { Reason }
import ./access { Found }
import ./group { Group, Stamp }
import ./state { State }
import ./account
import ./history { Event }
import ./milestones { Milestone, ShownCount }
import ./partners
import ./portfolio { ShownGroup }

// How long after its date a planting was reported.
pub data Recording {
  first_recorded: Planting,
  days_to_record: Int,
  days_to_correct: Int,  // until its last correction, or 0 if it had none
}

fn recording_of(trees: Group) -> Recording {
  planted_on = trees.planting.planted_on
  Recording {
    first_recorded: trees.first_recorded(),
    days_to_record: days_until(planted_on, trees.recorded),
    days_to_correct: trees.corrections.last().map(it => days_until(planted_on, it.stamp)) else 0,
  }
}

pub data ReplacedGroup { number: Int, planting: Planting, approval: Approval }

fn replaced_by(db: State, officer: User, trees: Group) -> ReplacedGroup? {
  Group { number, planting, approval, .. } = try access.replaced_group(db, officer, trees)
  ReplacedGroup { number, planting, approval }
}

// ## Counts
// These take the count's id, and need no `Seen`, since neither a waiting count nor what it would
// earn can change.

pub data WaitingCount {
  report: ShownCount,
  plot_id: Text,
  plot_name: Text,
  partner_name: Text,
  group: ShownGroup,
  milestone: Milestone,
  replaces: ReplacedGroup?,
  returns: List<Event>,  // of the group's counts, for any birthday
  recording: Recording,
  handed_in_by: Text,
  handed_in_at: Moment,
  is_own: Bool,          // The officer handed it in, while they worked for the partner.
  days_to_hand_in: Int,  // from the count's date until it was handed in
}

export query queue(staff: Staff, db: State, now: Now) -> List<WaitingCount> {
  officer = User.of_staff(staff)
  access.waiting_groups(db, officer).map(found => describe(db, officer, found, now))
}

fn describe(db: State, officer: User, found: Found<Group>, now: Moment) -> WaitingCount {
  proved require db.groups.row(found.id) == Private(found.partner_id, found.row)

  // Nobody is asked to accept a count without being told of each that was returned before it.
  claim every earlier in found.row.dismissed {
    if succeeds and earlier.how is :returned(reason) {
      any it in result.returns {
        it.deed == :returned(earlier.report.count, reason) and it.at == earlier.stamp.at
      }
    }
  }

  Group { plot_id, waiting, .. } = found.row
  report = waiting else panic("the queue has only groups that are waiting")
  shown = portfolio.show_group(db, officer, found, now)
  WaitingCount {
    report: ShownCount(report),
    plot_id,
    plot_name: access.plot(db, officer, plot_id).row.details.name,
    partner_name: access.partner(db, officer, found.partner_id).details.name,
    group: shown,
    milestone: shown.milestones[Int(report.count.birthday)],
    replaces: replaced_by(db, officer, found.row),
    returns: history.count_returns(db, found.row),
    recording: recording_of(found.row),
    handed_in_by: account.name_of(db, report.handed_in.by),
    handed_in_at: report.handed_in.at,
    is_own: report.handed_in.by == officer.id,
    days_to_hand_in: days_until(report.count.counted_on, report.handed_in),
  }
}

fn days_until(day: Date, stamp: Stamp) -> Int { time.days_between(day, time.date(stamp.at)) }

export mutation accept(staff: Staff, edit db: State, edit tx: Tx, group_id: Text, id: Text) {
  officer = User.of_staff(staff)
  var found = access.group(db, officer, group_id)
  replacements = access.replacements_for(db, officer, group_id)
  spec earlier = found.row
  found.row.accept(id, replacements, Stamp { by: tx.user_id, at: tx.now })
  prove found.row.planting == earlier.planting  // for the proof of the rule about age
  db.groups.put(group_id, Private(found.partner_id, found.row))
}

export mutation send_back(
  staff: Staff,
  edit db: State,
  edit tx: Tx,
  group_id: Text,
  id: Text,
  reason: Reason,
) {
  var found = access.group(db, User.of_staff(staff), group_id)
  found.row.dismiss(id, :returned(reason), Stamp { by: tx.user_id, at: tx.now })
  db.groups.put(group_id, Private(found.partner_id, found.row))
}

// Returns a count that was accepted by mistake, which would otherwise limit every later one.
export mutation take_back(
  staff: Staff,
  edit db: State,
  edit tx: Tx,
  group_id: Text,
  id: Text,
  reason: Reason,
) {
  var found = access.group(db, User.of_staff(staff), group_id)
  birthday = found.row.take_back(id, reason, Stamp { by: tx.user_id, at: tx.now })
  if db.is_paid(group_id, birthday) {
    fail calls.invalid("That count has been paid, so it can't be taken back.")
  }

  db.groups.put(group_id, Private(found.partner_id, found.row))
  partners.check_within_budget(db, found.partner_id)
}

// ## Plantings
// A planting can change while it waits, so `seen` is the revision that the officer had open.

pub data WaitingPlanting {
  key id: Text,
  revision: Int,
  number: Int,
  plot_id: Text,
  plot_name: Text,
  partner_name: Text,
  planting: Planting,
  replaces: ReplacedGroup?,
  returns: List<Event>,  // of this planting
  has_removed_return: Bool,  // A group that had anything returned was removed from its plot.
  twin: Int?,  // the lowest number of another group on its plot that has the same planting
  rates: Rates,
  partner_rates: Rates,  // what a planting that was recorded today would get
  would_commit: Usd,
  funds: Funds,
  recording: Recording,
  sent_by: Text,
  sent_at: Moment,
  is_own: Bool,  // The officer recorded or corrected it, while they worked for the partner.
}

export query planting_queue(staff: Staff, db: State) -> List<WaitingPlanting> {
  officer = User.of_staff(staff)
  var plots = Map<Text, Neighbors>(), queue = List<WaitingPlanting>()
  for found in access.groups_awaiting_approval(db, officer) {
    plot_id = found.row.plot_id
    if not plots.has(plot_id) { plots[plot_id] = neighbors_on(db, officer, plot_id) }
    queue.push(describe_planting(db, officer, found, plots[plot_id]))
  }

  queue
}

// What a card needs of its plot's other groups. It's read once for all of a plot's cards, since
// there may be thousands of both.
data Neighbors {
  numbers: Map<PlantingKey, List<Int>>,  // of the groups that have each planting, the lowest first
  has_removed_return: Bool,
}

data PlantingKey { planted_on: Date, trees: Int, species: Text }

fn PlantingKey.new(planting: Planting) -> PlantingKey {
  Planting { planted_on, trees, species } = planting
  PlantingKey { planted_on, trees, species: unicode.name_key(species) }
}

fn neighbors_on(db: State, officer: User, plot_id: Str) -> Neighbors {
  var numbers = Map<PlantingKey, List<Int>>()
  for found in access.groups_on(db, officer, plot_id).sorted_by(it => it.row.number) {
    numbers.get_or_insert(PlantingKey(found.row.planting), []).push(found.row.number)
  }

  removed = access.removed_groups_on(db, officer, plot_id)
  Neighbors { numbers, has_removed_return: removed.any(it => it.row.group.has_returns()) }
}

fn Neighbors.twin_of(self, trees: Group) -> Int? {
  @numbers[PlantingKey(trees.planting)].first_where(number => number != trees.number)
}

fn describe_planting(
  db: State,
  officer: User,
  found: Found<Group>,
  neighbors: Neighbors,
) -> WaitingPlanting {
  // Nobody is asked to approve a planting without being told of each time that it was returned.
  claim every step in found.row.approval_steps {
    if succeeds and step.to is :returned(reason) {
      any it in result.returns {
        it.deed is :returned_planting(_, shown) and shown == reason and it.at == step.stamp.at
      }
    }
  }

  (trees, sent) = (found.row, found.row.last_sent())
  partner = access.partner(db, officer, found.partner_id).details
  WaitingPlanting {
    id: found.id,
    revision: trees.revision(),
    number: trees.number,
    plot_id: trees.plot_id,
    plot_name: access.plot(db, officer, trees.plot_id).row.details.name,
    partner_name: partner.name,
    planting: trees.planting,
    replaces: replaced_by(db, officer, trees),
    returns: history.planting_returns(db, trees),
    has_removed_return: neighbors.has_removed_return,
    twin: neighbors.twin_of(trees),
    rates: trees.rates,
    partner_rates: partner.rates,
    would_commit: trees.greatest_cost(),
    funds: access.funds(db, officer, found.partner_id) else panic("its partner has just been read"),
    recording: recording_of(trees),
    sent_by: account.name_of(db, sent.by),
    sent_at: sent.at,
    is_own: trees.is_work_of(officer.id),
  }
}

export mutation approve_planting(
  staff: Staff,
  edit db: State,
  edit tx: Tx,
  id: Text,
  seen: Seen<Int>,
) {
  officer = User.of_staff(staff)
  var found = access.group(db, officer, id)
  seen.check_unchanged(found.row.revision())
  replaced = found.row.replaces.map(older => access.group(db, officer, older).row)
  found.row.approve(replaced, Stamp { by: tx.user_id, at: tx.now })
  db.groups.put(id, Private(found.partner_id, found.row))
  partners.check_within_budget(db, found.partner_id)
}

export mutation return_planting(
  staff: Staff,
  edit db: State,
  edit tx: Tx,
  id: Text,
  seen: Seen<Int>,
  reason: Reason,
) {
  var found = access.group(db, User.of_staff(staff), id)
  seen.check_unchanged(found.row.revision())
  found.row.return_planting(reason, Stamp { by: tx.user_id, at: tx.now })
  db.groups.put(id, Private(found.partner_id, found.row))
}

// ## Raises

// Passes the partner's higher rates on to a group's birthdays that are still to come.
export mutation raise_rates(
  staff: Staff,
  edit db: State,
  edit tx: Tx,
  id: Text,
  seen: Seen<RaiseOffer>,
) {
  officer = User.of_staff(staff)
  var found = access.group(db, officer, id)
  agreed = access.partner(db, officer, found.partner_id).details.rates
  stamp = Stamp { by: tx.user_id, at: tx.now }
  check_is_as_seen(found.row, agreed, stamp, seen)
  spec earlier = found.row
  found.row.raise(agreed, stamp)
  prove found.row.waiting == earlier.waiting  // for the proof of the rule about age
  db.groups.put(id, Private(found.partner_id, found.row))
  partners.check_within_budget(db, found.partner_id)
}

// Where there's no offer, `Group.raise` says why.
fn check_is_as_seen(trees: Group, agreed: Rates, stamp: Stamp, seen: Seen<RaiseOffer>) {
  offer = trees.raise_offer(agreed, time.date(stamp.at), stamp.by) else return
  seen.check_unchanged(offer, message: "This raise has changed since you saw it. Check it again.")
}
