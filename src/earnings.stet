// What a group has earned, and what it still could.
part of group

// A birthday earns nothing until its own count is accepted.
pub fn Group.earned_at(self, birthday: Birthday) -> Usd {
  claim every accepted in @accepted {
    if accepted.report.count.birthday == birthday {
      result == @rates.at(birthday) * accepted.report.count.alive
    }
  }

  claim result == 0 or any accepted in @accepted { accepted.report.count.birthday == birthday }

  // Nobody is paid for more trees than they planted, and nobody owes money for trees that died.
  claim 0 <= result <= @rates.at(birthday) * @planting.trees

  @rates.at(birthday) * (@accepted_at(birthday)?.report.count.alive else 0)
}

// What a birthday that's still to be counted would earn if no more trees died.
pub fn Group.attainable_at(self, birthday: Birthday) -> Usd {
  // A birthday that has been counted or skipped can earn nothing more.
  spec is_past = any it in @accepted { it.report.count.birthday.years >= birthday.years }
  claim if is_past { result == 0 } else { result == @rates.at(birthday) * @standing() }

  if birthday.years > @counted_years() { @rates.at(birthday) * @standing() } else { 0 }
}

// No count that could be accepted earns more than the partner was told to hope for, and one that
// finds every tree still standing earns just that.
pub fn attainable_is_the_most(group: Group, count: Count, replacements: [Planting]) -> Bool {
  claim result

  group.check_count(count, replacements) catch _ { return true }
  (grant, most) =
    (group.rates.at(count.birthday) * count.alive, group.attainable_at(count.birthday))
  if count.alive == group.standing() { grant == most } else { grant <= most }
}
