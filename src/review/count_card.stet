// What an officer is shown of a count that's waiting.
import server/backend { User }
import server/private_rows { Private }
import ../access { Found }
import ../account
import ../group { Group }
import ../history { Event }
import ../milestones { Milestone, ShownCount }
import ../portfolio { ShownGroup }
import ../state { State }
import ./background { Recording, ReplacedGroup, days_until, replaced_by }

pub data WaitingCount {
  report: ShownCount,
  plot_id: Text,
  plot_name: Text,
  partner_name: Text,
  group: ShownGroup,
  milestone: Milestone,
  replaces: ReplacedGroup?,
  returns: List<Event>,  // of the group's counts, for any birthday
  recording: Recording,
  handed_in_by: Text,
  handed_in_at: Moment,
  is_own: Bool,          // The officer handed it in, while they worked for the partner.
  days_to_hand_in: Int,  // from the count's date until it was handed in
}

pub fn WaitingCount.new(
  db: State,
  officer: User,
  found: Found<Group>,
  now: Moment,
) -> WaitingCount {
  proved require db.groups.row(found.id) == Private(found.partner_id, found.row)

  // Nobody is asked to accept a count without being told of each that was returned before it.
  claim every earlier in found.row.dismissed {
    if succeeds and earlier.how is :returned(reason) {
      any it in result.returns {
        it.deed == :returned(earlier.report.count, reason) and it.at == earlier.stamp.at
      }
    }
  }

  Group { plot_id, waiting, .. } = found.row
  report = waiting else panic("the queue has only groups that are waiting")
  shown = portfolio.show_group(db, officer, found, now)
  WaitingCount {
    report: ShownCount(report),
    plot_id,
    plot_name: access.plot(db, officer, plot_id).row.details.name,
    partner_name: access.partner(db, officer, found.partner_id).details.name,
    group: shown,
    milestone: shown.milestones[Int(report.count.birthday)],
    replaces: replaced_by(db, officer, found.row),
    returns: history.count_returns(db, found.row),
    recording: Recording(found.row),
    handed_in_by: account.name_of(db, report.handed_in.by),
    handed_in_at: report.handed_in.at,
    is_own: report.handed_in.by == officer.id,
    days_to_hand_in: days_until(report.count.counted_on, report.handed_in),
  }
}
