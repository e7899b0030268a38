// Who may see and do what. Queries and mutations get their rows from these functions, and don't
// test the user themselves. What only officers may do takes `Staff`.
import calls
import server/backend { Tx, User }
import server/private_rows { Private }
import ./privacy
import ./roles { Role }
import ./state { Partner, Payment, Plot, State }
import ./group { Group, RemovedGroup, Stamp }
import ../share/birthday { Birthday }
import ../share/details { Planting }
import ../share/funds { Funds }
import ../share/money { Rates }

pub fn is_officer(user: User) -> Bool { user.role >= Role.officer.rank() }

// The id of the partner that this person reports for. An officer reports for none.
pub fn own_partner(db: State, user: User) -> Text? {
  if is_officer(user) { none } else { db.placements.get(user.id) }
}

fn may_see(db: State, user: User, partner_id: Str) -> Bool {
  is_officer(user) or own_partner(db, user) == partner_id
}

pub fn partner(db: State, user: User, id: Str) -> Partner {
  if may_see(db, user, id) and db.partners.get(id) is some(found) { return found }
  fail calls.not_found("There's no such partner.")
}

// Another partner's funds are none, as are those of one that doesn't exist.
pub fn funds(db: State, user: User, partner_id: Str) -> Funds? {
  claim if result is not none { privacy.may_know(db, user, partner_id) }

  if may_see(db, user, partner_id) and db.partners.has(partner_id) {
    db.funds(partner_id)
  } else {
    none
  }
}

// The rates that this person may raise a partner's groups to. Only an officer has any.
pub fn rates_to_offer(db: State, user: User, partner_id: Str) -> Rates? {
  if is_officer(user) { db.partners.get(partner_id)?.details.rates } else { none }
}

// Returns the id of the partner that this person may report for, or tells them why there's none.
pub fn reporting_for(db: State, user: User) -> Text {
  if is_officer(user) {
    fail calls.forbidden("Only a partner's own people can report its plots and trees.")
  }

  own_partner(db, user)
    else fail calls.forbidden("A program officer has to place you with a partner first.")
}

// Who is making this change, and when. The store's rules check it with stamps of their own.
pub fn stamp(tx: Tx) -> Stamp { Stamp { by: tx.user_id, at: tx.now } }

// ## Private rows

// This is the only way for an export to look inside a partner's row (see main.stet).
pub fn open<T: Copy + Owned>(db: State, user: User, stored: Private<T>) -> T? {
  claim (result is not none)
    == (user.role >= Role.officer.rank() or db.placements.row(user.id) == stored.owner)

  if not may_see(db, user, stored.owner) { return none }
  stored.read(private_rows.read_as(stored.owner))
}

// A row that the user may see.
pub data Found<T> { id: Text, partner_id: Text, row: T }

fn found<T: Copy + Owned>(db: State, user: User, id: Str, row: Private<T>?) -> Found<T>? {
  stored = try row
  Found { id, partner_id: stored.owner, row: try open(db, user, stored) }
}

// Another partner's plot gets the same answer as one that doesn't exist.
pub fn plot(db: State, user: User, id: Str) -> Found<Plot> {
  found(db, user, id, db.plots.get(id))
    else fail calls.not_found("There's no such plot. It may have been removed.")
}

pub fn group(db: State, user: User, id: Str) -> Found<Group> {
  found(db, user, id, db.groups.get(id))
    else fail calls.not_found("There's no such group. It may have been removed.")
}

// Returns a plot for its partner to report on. `reporting_for` refuses an officer, who may see it.
pub fn own_plot(db: State, user: User, id: Str) -> Found<Plot> {
  _ = reporting_for(db, user)
  plot(db, user, id)
}

pub fn own_group(db: State, user: User, id: Str) -> Found<Group> {
  _ = reporting_for(db, user)
  group(db, user, id)
}

// All the plots that the user may see.
pub fn plots(db: State, user: User) -> List<Found<Plot>> {
  claim every it in result { privacy.may_know(db, user, db.plots.row(it.id)?.owner) }
  claim every id: Text {
    if privacy.may_know(db, user, db.plots.row(id)?.owner) {
      any it in result { it.id == id }
    }
  }

  ids = if is_officer(user) {
    db.plots.all().keys()
  } else {
    db.plots.all_with_key(it => it.partner, own_partner(db, user) else return []).keys()
  }

  ids.filter_map(id => found(db, user, id, db.plots.get(id)))
}

// A plot's groups, in the order that they were recorded.
pub fn groups_on(db: State, user: User, plot_id: Str) -> List<Found<Group>> {
  claim every it in result { db.groups.row(it.id) == Private(it.partner_id, it.row) }

  ids = db.groups.all_with_key(it => it.plot, plot_id).keys()
  ids.filter_map(id => found(db, user, id, db.groups.get(id)))
}

pub fn removed_groups_on(db: State, user: User, plot_id: Str) -> List<Found<RemovedGroup>> {
  claim every it in result {
    db.removed_groups.row(it.id) == Private(it.partner_id, it.row)
      and it.row.group.plot_id == plot_id
  }

  ids = db.removed_groups.all_with_key(it => it.plot, plot_id).keys()
  ids.filter_map(id => found(db, user, id, db.removed_groups.get(id)))
}

// The group whose gaps these trees fill, if they do.
pub fn replaced_group(db: State, user: User, group: Group) -> Group? {
  open(db, user, try db.groups.get(try group.replaces))
}

// What was planted in one group's gaps, leaving out the group whose id is `except`.
pub fn replacements_for(
  db: State,
  user: User,
  group_id: Str,
  except: Str? = none,
) -> List<Planting> {
  var plantings = List<Planting>()
  for row in db.groups.all_with_key(it => it.replaces, group_id) {
    if row.key() != except and open(db, user, row.value()) is some(group) {
      plantings.push(group.planting)
    }
  }

  plantings
}

// The groups that have a count waiting, from the one that has waited longest.
pub fn groups_with_waiting_count(db: State, user: User) -> List<Found<Group>> {
  claim every it in result { db.groups.row(it.id) == Private(it.partner_id, it.row) }

  db.groups.all_by(it => it.waiting).keys().filter_map(id => found(db, user, id, db.groups.get(id)))
}

// The same for the groups whose planting awaits approval.
pub fn groups_awaiting_approval(db: State, user: User) -> List<Found<Group>> {
  ids = db.groups.all_by(it => it.awaiting_approval).keys()
  ids.filter_map(id => found(db, user, id, db.groups.get(id)))
}

pub fn payment(db: State, user: User, group_id: Str, birthday: Birthday) -> Payment? {
  open(db, user, try db.payments.get((group_id, birthday.years)))
}
