// What both kinds of card say of a group's planting: how late it was reported, and what it
// replaces.
import time { Date }
import server/backend { User }
import ../../share/approval { Approval }
import ../../share/details { Planting }
import ../access
import ../group { Group, Stamp }
import ../state { State }

// How long after its date a planting was reported.
pub data Recording {
  first_recorded: Planting,
  days_to_record: Int,
  days_to_correct: Int,  // until its last correction, or 0 if it had none
}

pub fn Recording.new(group: Group) -> Recording {
  planted_on = group.planting.planted_on
  Recording {
    first_recorded: group.first_recorded(),
    days_to_record: days_until(planted_on, group.recorded),
    days_to_correct: group.corrections.last().map(it => days_until(planted_on, it.stamp)) else 0,
  }
}

pub fn days_until(day: Date, stamp: Stamp) -> Int { time.days_between(day, time.date(stamp.at)) }

pub data ReplacedGroup { number: Int, planting: Planting, approval: Approval }

pub fn replaced_by(db: State, officer: User, group: Group) -> ReplacedGroup? {
  Group { number, planting, approval, .. } = try access.replaced_group(db, officer, group)
  ReplacedGroup { number, planting, approval }
}
