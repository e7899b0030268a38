// Where each of a group's three birthdays stands, as the screens show it.
import time { Date }
import ../share/birthday { Birthday, latest_birthday }
import ../share/details { Count, Transfer }
import ../share/money { Usd }
import ../share/stage { Stage, grace_days }
import ./group { Group, Report }
import ./state { Payment }

pub data ShownCount { id: Text, count: Count, has_photo: Bool }

pub fn ShownCount.new(report: Report) -> ShownCount {
  ShownCount { id: report.id, count: report.count, has_photo: report.photo is not none }
}

pub data Milestone {
  key birthday: Birthday,
  date: Date,
  stage: Stage,
  rate: Usd,
  amount: Usd,  // what its accepted or waiting count earns, or else what it could still earn
  report: ShownCount?,  // the count that's accepted, waiting or returned
  reason: Text?,  // why that was returned
  transfer: Transfer?,
}

pub fn Milestone.new(
  group: Group,
  birthday: Birthday,
  payment: Payment?,
  today: Date,
) -> Milestone {
  // A planting can be corrected once its count is returned. Even then, nobody is shown more
  // survivors than were planted, or asked to count for a birthday that hasn't come.
  claim if result.stage.needs_count {
    match result.report?.count {
      some(count) => count.alive <= group.planting.trees and result.date <= count.counted_on
      none => result.date <= today
    }
  }

  // Nobody is promised money, or asked for a count, once it's too late to make one.
  claim if payment is none
      and result.report is none
      and (result.amount > 0 or result.stage.needs_count) {
    (latest_birthday(group.planting.planted_on, today)?.years else 0) <= birthday.years
  }

  stage = if payment is none { unpaid_stage(group, birthday, today) } else { Stage.paid }
  returned = if stage is :returned { group.returned_at(birthday) } else { none }
  waiting = if stage is :waiting { group.waiting } else { none }
  report = group.accepted_at(birthday)?.report else waiting else returned?.report
  rate = group.rates.at(birthday)
  Milestone {
    birthday,
    date: birthday.date(group.planting.planted_on),
    stage,
    rate,
    amount: waiting.map(it => rate * it.count.alive)
      else (group.earned_at(birthday) + group.attainable_at(birthday, today)),
    report: report.map(it => ShownCount(it)),
    reason: if returned?.how is some(:returned(reason)) { reason } else { none },
    transfer: payment?.transfer,
  }
}

fn unpaid_stage(group: Group, birthday: Birthday, today: Date) -> Stage {
  if group.earned_at(birthday) > 0 { return :owed }
  if group.accepted_at(birthday) is not none { return :settled }
  if birthday.years < group.counted_years() { return :skipped }
  if group.waiting?.count.birthday == birthday { return :waiting }
  if group.standing() == 0 { return :ended }
  if group.returned_at(birthday) is not none { return :returned }
  if group.has_missed(birthday, today) { return :missed }

  days_since = time.days_between(birthday.date(group.planting.planted_on), today)
  if days_since < 0 { :upcoming } else if days_since <= grace_days { :due } else { :overdue }
}
