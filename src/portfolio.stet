// The plots that someone may see, with the progress of their groups. Every screen's figures come
// from here, so that they agree.
import time { Date }
import server/backend { User }
import server/private_rows { Private }
import ../share/approval { Approval }
import ../share/birthday { Birthday }
import ../share/details { Planting, PlotDetails }
import ../share/money { Usd }
import ../share/raise_offer { RaiseOffer }
import ../share/totals { Totals }
import ./access { Found }
import ./group { Group }
import ./milestones { Milestone }
import ./state { Payment, Plot, State }
import ../share/survival { Curve, Point }

pub data ShownGroup {
  key id: Text,
  number: Int,
  replaces: Int?,                // the number of the group whose gaps it fills
  replacements: List<Planting>,  // what has been planted in its own gaps
  replanted: Int,                // how many trees that is
  planting: Planting,
  approval: Approval,
  revision: Int,
  has_counts: Bool,
  raise: RaiseOffer?,           // if this person can make one
  milestones: List<Milestone>,  // empty until it's approved
  curve: Curve,
  totals: Totals,
}

pub data ShownPlot {
  key id: Text,
  details: PlotDetails,
  partner_id: Text,
  partner_name: Text,
  groups: List<ShownGroup>,
  totals: Totals,
}

pub fn plots(db: State, user: User, now: Moment) -> List<ShownPlot> {
  claim if succeeds and db.pays_only_earnings() {
    every it in result { it.totals.are_sound() }
  }

  access.plots(db, user).map(found => show_plot(db, user, found, now))
}

pub fn plot(db: State, user: User, id: Str, now: Moment) -> ShownPlot {
  show_plot(db, user, access.plot(db, user, id), now)
}

fn show_plot(db: State, user: User, found: Found<Plot>, now: Moment) -> ShownPlot {
  claim if succeeds and db.pays_only_earnings() {
    result.totals.are_sound() and every shown in result.groups { shown.totals.are_sound() }
  }

  groups = access.groups_on(db, user, found.id).map(it => show_group(db, user, it, now))
  ShownPlot {
    id: found.id,
    details: found.row.details,
    partner_id: found.partner_id,
    partner_name: access.partner(db, user, found.partner_id).details.name,
    totals: Totals.of(groups.map(it => it.totals)),
    groups,
  }
}

pub fn show_group(db: State, user: User, found: Found<Group>, now: Moment) -> ShownGroup {
  proved require db.groups.row(found.id) == Private(found.partner_id, found.row)
  claim if db.pays_only_earnings() { result.totals.are_sound() }
  claim if found.row.approval is not :approved {
    result.totals == Totals {} and result.milestones.is_empty() and result.curve.points.is_empty()
  }

  (group, today) = (found.row, time.date(now))
  payments = payments_for(db, user, found)
  replacements = access.replacements_for(db, user, found.id)
  birthdays: [Birthday] = if group.is_approved() { Birthday.all } else { [] }
  agreed = access.rates_to_offer(db, user, found.partner_id)
  paid = payments.sum(it => it?.amount else 0)
  ShownGroup {
    id: found.id,
    number: group.number,
    replaces: access.replaced_group(db, user, group)?.number,
    replanted: replacements.sum(it => it.trees),
    replacements,
    planting: group.planting,
    approval: group.approval,
    revision: group.revision(),
    has_counts: group.has_counts(),
    raise: if agreed is some(rates) { group.raise_offer(rates, today, user.id) } else { none },
    milestones: birthdays.map(it => Milestone(group, it, payments[Int(it)], today)),
    curve: curve_of(group),
    totals: if group.is_approved() { totals_of(group, today, paid) } else { Totals {} },
  }
}

// Gives one for each birthday, which is none until it's paid.
fn payments_for(db: State, user: User, found: Found<Group>) -> List<Payment?> {
  proved require db.groups.row(found.id) == Private(found.partner_id, found.row)
  claim result.size == 3
  claim if db.pays_only_earnings() {
    every birthday: Birthday {
      0 <= (result[Int(birthday)]?.amount else 0) <= found.row.earned_at(birthday)
    }
  }

  Birthday.all.map(birthday => access.payment(db, user, found.id, birthday))
}

fn curve_of(group: Group) -> Curve {
  counts = group.accepted.map(it => it.report.count)
  Curve {
    label: "Group {group.number}",
    is_replacement: group.replaces is not none,
    points: counts.map(it => Point {
      birthday: it.birthday,
      planted: group.planting.trees,
      alive: it.alive,
    }),
  }
}

fn totals_of(group: Group, today: Date, paid: Usd) -> Totals {
  spec rates = group.rates
  claim result.earned
    == group.accepted.sum(it => rates.at(it.report.count.birthday) * it.report.count.alive)
  claim result.earned
    == group.earned_at(:first) + group.earned_at(:second) + group.earned_at(:third)
  claim result.attainable
    == group.attainable_at(:first, today)
      + group.attainable_at(:second, today)
      + group.attainable_at(:third, today)

  // Each cent of the most that the group could have earned is counted once.
  claim result.earned + result.attainable + result.lost
    == (rates.first + rates.second + rates.third) * group.planting.trees
  claim if 0 <= paid <= result.earned { result.are_sound() }

  earned = Birthday.all.sum(it => group.earned_at(it))
  attainable = Birthday.all.sum(it => group.attainable_at(it, today))
  if_all_lived = Birthday.all.sum(it => group.rates.at(it) * group.planting.trees)
  Totals {
    planted: group.planting.trees,
    standing: group.standing(),
    uncounted: if group.accepted.is_empty() { group.planting.trees } else { 0 },
    earned,
    paid,
    attainable,
    lost: if_all_lived - earned - attainable,
  }
}

// One birthday of one group, for a list that mixes plots.
pub data Entry {
  key id: Text,
  partner_id: Text,
  partner_name: Text,
  plot_id: Text,
  group_id: Text,
  title: Text,
  milestone: Milestone,
}

pub fn ShownPlot.entry(self, shown: ShownGroup, milestone: Milestone) -> Entry {
  Entry {
    id: "{shown.id}-{milestone.birthday.years}",
    partner_id: @partner_id,
    partner_name: @partner_name,
    plot_id: @id,
    group_id: shown.id,
    title: "{@details.name}, Group {shown.number}",
    milestone,
  }
}
