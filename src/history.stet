// Who did what on a plot, read from the stamps on its groups and payments.
import server/backend { User }
import ../share/birthday { Birthday }
import ../share/details { Count, Planting }
import ../share/money { Rates, Usd }
import ./access
import ./account
import ./group { Group, Stamp }
import ./state { State }

pub type Deed =
  | recorded(Planting)
  | corrected(was: Planting, now: Planting)
  | approved(Planting)
  | returned_planting(planting: Planting, reason: Text)
  | sent_again
  | raised(was: Rates, now: Rates)
  | handed_in(Count)
  | accepted(Count)
  | returned(count: Count, reason: Text)
  | withdrew(Count)
  | paid(birthday: Birthday, amount: Usd)
  | removed

pub data Event { at: Moment, by: Text, group_number: Int, deed: Deed }

// Gives the newest first.
export query of_plot(user: User, db: State, id: Text) -> List<Event> {
  plot_id = access.plot(db, user, id).id
  var events = List<Event>()
  for found in access.groups_on(db, user, plot_id) {
    payments = Birthday.all.filter_map(birthday => access.payment(db, user, found.id, birthday))
    paid = payments.map(it => (it.recorded, Deed.paid(it.birthday, it.amount)))
    events.append(events_of(db, found.row, paid))
  }

  for found in access.removed_groups_on(db, user, plot_id) {
    events.append(events_of(db, found.row.group, [(found.row.stamp, Deed.removed)]))
  }

  events.sorted_by(event => event.at).reversed()
}

// A group's counts that were returned or taken back, the newest first.
pub fn count_returns(db: State, group: Group) -> List<Event> {
  group.dismissed.reversed().filter_map(it => {
    :returned(reason) = it.how else return none
    event_of(db, group, it.stamp, :returned(it.report.count, reason))
  })
}

// The same for the returns of its planting, whatever has been corrected since.
pub fn planting_returns(db: State, group: Group) -> List<Event> {
  group.approval_steps.reversed().filter_map(it => {
    :returned(reason) = it.to else return none
    event_of(db, group, it.stamp, :returned_planting(group.planting_at(it.version), reason))
  })
}

// `later` has the deeds that aren't stamped on the group itself.
fn events_of(db: State, group: Group, later: [(Stamp, Deed)]) -> List<Event> {
  (deeds_of(group) + later).map(((stamp, deed)) => event_of(db, group, stamp, deed))
}

fn event_of(db: State, group: Group, stamp: Stamp, deed: Deed) -> Event {
  Event { at: stamp.at, by: account.name_of(db, stamp.by), group_number: group.number, deed }
}

// These go by the planting's versions, so that those of one moment stay in order.
fn planting_deeds(group: Group) -> List<(Stamp, Deed)> {
  var deeds: List<(Int, Stamp, Deed)> = [(0, group.recorded, :recorded(group.first_recorded()))]
  for position, correction in group.corrections {
    version = position + 1
    deeds.push((version, correction.stamp, :corrected(correction.was, group.planting_at(version))))
  }

  for step in group.approval_steps {
    planting = group.planting_at(step.version)
    deeds.push(
      (
        step.version,
        step.stamp,
        match step.to {
          :approved => :approved(planting)
          :returned(reason) => :returned_planting(planting, reason)
          :awaiting => :sent_again
        },
      )
    )
  }

  deeds.sorted_by(it => it.0).map(((_, stamp, deed)) => (stamp, deed))
}

fn deeds_of(group: Group) -> List<(Stamp, Deed)> {
  var deeds = planting_deeds(group)
  for raise in group.raises { deeds.push((raise.stamp, :raised(raise.was, raise.now))) }
  for dismissed in group.dismissed {
    count = dismissed.report.count
    deeds.push((dismissed.report.handed_in, :handed_in(count)))
    if dismissed.acceptance is some(stamp) { deeds.push((stamp, :accepted(count))) }
    match dismissed.how {
      :returned(reason) => deeds.push((dismissed.stamp, :returned(count, reason)))
      :withdrawn => deeds.push((dismissed.stamp, :withdrew(count)))
    }
  }

  for accepted in group.accepted {
    deeds.push((accepted.report.handed_in, :handed_in(accepted.report.count)))
    deeds.push((accepted.stamp, :accepted(accepted.report.count)))
  }

  if group.waiting is some(report) { deeds.push((report.handed_in, :handed_in(report.count))) }
  deeds
}
