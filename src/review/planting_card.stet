// What an officer is shown of a planting that awaits approval.
import server/backend { User }
import ../../share/details { Planting }
import ../../share/funds { Funds }
import ../../share/money { Rates, Usd }
import ../access { Found }
import ../account
import ../group { Group }
import ../history { Event }
import ../state { State }
import ./background { Recording, ReplacedGroup, replaced_by }
import ./neighbors { Neighbors }

pub data WaitingPlanting {
  key id: Text,
  revision: Int,
  number: Int,
  plot_id: Text,
  plot_name: Text,
  partner_name: Text,
  planting: Planting,
  replaces: ReplacedGroup?,
  returns: List<Event>,  // of this planting
  has_removed_return: Bool,  // A group that had anything returned was removed from its plot.
  twin: Int?,  // the lowest number of another group on its plot that has the same planting
  rates: Rates,
  partner_rates: Rates,  // what a planting that was recorded today would get
  would_commit: Usd,
  funds: Funds,
  recording: Recording,
  sent_by: Text,
  sent_at: Moment,
  is_own: Bool,  // The officer recorded or corrected it, while they worked for the partner.
}

pub fn WaitingPlanting.new(
  db: State,
  officer: User,
  found: Found<Group>,
  neighbors: Neighbors,
) -> WaitingPlanting {
  // Nobody is asked to approve a planting without being told of each time that it was returned.
  claim every step in found.row.approval_steps {
    if succeeds and step.to is :returned(reason) {
      any it in result.returns {
        it.deed is :returned_planting(_, shown) and shown == reason and it.at == step.stamp.at
      }
    }
  }

  (group, sent) = (found.row, found.row.last_sent())
  partner = access.partner(db, officer, found.partner_id).details
  WaitingPlanting {
    id: found.id,
    revision: group.revision(),
    number: group.number,
    plot_id: group.plot_id,
    plot_name: access.plot(db, officer, group.plot_id).row.details.name,
    partner_name: partner.name,
    planting: group.planting,
    replaces: replaced_by(db, officer, group),
    returns: history.planting_returns(db, group),
    has_removed_return: neighbors.has_removed_return,
    twin: neighbors.twin_of(group),
    rates: group.rates,
    partner_rates: partner.rates,
    would_commit: group.greatest_cost(),
    funds: access.funds(db, officer, found.partner_id) else panic("its partner has just been read"),
    recording: Recording(group),
    sent_by: account.name_of(db, sent.by),
    sent_at: sent.at,
    is_own: group.is_work_of(officer.id),
  }
}
