// What a group has earned, what it still could, and what it commits of its partner's budget.
part of group

// A birthday earns nothing until its own count is accepted.
pub fn Group.earned_at(self, birthday: Birthday) -> Usd {
  claim every accepted in @accepted {
    if accepted.report.count.birthday == birthday {
      result == @rates.at(birthday) * accepted.report.count.alive
    }
  }

  claim result == 0 or any accepted in @accepted { accepted.report.count.birthday == birthday }

  // Nobody is paid for more trees than they planted, and nobody owes money for trees that died.
  claim 0 <= result <= @rates.at(birthday) * @planting.trees

  @rates.at(birthday) * (@accepted_at(birthday)?.report.count.alive else 0)
}

// Whether a birthday's year has passed with no count to show for it. One that was made in that year
// can still be handed in.
pub fn Group.has_missed(self, birthday: Birthday, today: Date) -> Bool {
  // The third has no next birthday, so it's never missed.
  spec is_over = any next: Birthday {
    next.years == birthday.years + 1 and next.date(@planting.planted_on) <= today
  }

  claim result
    == (is_over
      and (every it in @accepted { it.report.count.birthday.years < birthday.years })
      and @waiting?.count.birthday != birthday
      and @returned_at(birthday) is none)

  age = latest_birthday(@planting.planted_on, today)?.years else 0
  @counted_years() < birthday.years < age
    and @waiting?.count.birthday != birthday
    and @returned_at(birthday) is none
}

// What a birthday that's still to be counted would earn if no more trees died.
pub fn Group.attainable_at(self, birthday: Birthday, today: Date) -> Usd {
  // A birthday that has been counted or skipped can earn nothing more.
  spec is_past = any it in @accepted { it.report.count.birthday.years >= birthday.years }
  claim if is_past or @has_missed(birthday, today) {
    result == 0
  } else {
    result == @rates.at(birthday) * @standing()
  }

  if birthday.years <= @counted_years() or @has_missed(birthday, today) { return 0 }
  @rates.at(birthday) * @standing()
}

// No count that could be accepted earns more than the partner was told to hope for, and one that
// finds every tree still standing earns just that. The one exception is a count for a missed
// birthday, which has to have been made already.
pub fn attainable_is_the_most(
  group: Group,
  count: Count,
  replacements: [Planting],
  today: Date,
) -> Bool {
  claim result

  group.check_count(count, replacements) catch _ { return true }
  if group.has_missed(count.birthday, today) { return count.counted_on < today }
  (grant, most) =
    (group.rates.at(count.birthday) * count.alive, group.attainable_at(count.birthday, today))
  if count.alive == group.standing() { grant == most } else { grant <= most }
}

// The most that these trees could cost in all. That includes missed birthdays, since a late count
// can still be paid.
pub fn Group.greatest_cost(self) -> Usd {
  Birthday.all.sum(it => {
    if it.years > @counted_years() { @rates.at(it) * @standing() } else { @earned_at(it) }
  })
}

pub fn Group.committed(self) -> Usd {
  if @is_approved() { @greatest_cost() } else { 0 }
}

// These stand apart from `committed`, where they would slow the proofs of the store's rules.
pub proof fn commits_what_it_could_cost(group: Group, today: Date) {
  spec earned = group.earned_at(:first) + group.earned_at(:second) + group.earned_at(:third)
  spec rates_to_come = Birthday.all.sum(later => {
    if every it in group.accepted { it.report.count.birthday.years < later.years } {
      group.rates.at(later)
    } else {
      0
    }
  })

  claim group.committed()
    == if group.approval is :approved { earned + rates_to_come * group.standing() } else { 0 }

  // Nobody earns, or is told to hope for, money that wasn't set aside for them.
  claim group.committed() >= earned >= 0
  claim if group.approval is :approved {
    group.committed() >= earned + Birthday.all.sum(it => group.attainable_at(it, today))
  }
}

pub fn Group.commits_more_than(self, earlier: Group) -> Bool {
  claim result == not @commits_no_more_than(earlier)

  @committed() > earlier.committed()
}

// This is opaque so that its arithmetic stays out of the proofs of the store's other rules.
pub spec fn Group.commits_no_more_than(self, earlier: Group) -> Bool {
  opaque

  @committed() <= earlier.committed()
}
