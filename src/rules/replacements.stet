// Replacements never take the age of the trees that they replace, and one gap takes one of them.
part of state

// A change to either of the two groups could break this. It only has to watch their dates, since
// `origins_are_kept` lets no group change its plot or what it replaces.
fn replacements_are_younger(before: State, after: State) -> Bool {
  after.groups.all_changes(before.groups, (id, old_row, new_row) => {
    later = opened(new_row) else return old_row is none or not before.has_replacements(id)
    earlier = opened(old_row) else return after.is_younger_than_replaced(later)
    later.planting.planted_on == earlier.planting.planted_on
      or (after.is_younger_than_replaced(later) and not before.has_replacements(id))
  })
}

fn State.is_younger_than_replaced(self, group: Group) -> Bool {
  older = opened(@groups.get(group.replaces else return true)) else return false
  older.plot_id == group.plot_id and older.planting.planted_on < group.planting.planted_on
}

// Otherwise replacements could be cut loose from the older group, and then take its date.
fn origins_are_kept(before: State, after: State) -> Bool {
  after.groups.all_changes(before.groups, (_, old_row, new_row) => {
    (some(earlier), some(later)) = (opened(old_row), opened(new_row)) else return true
    later.plot_id == earlier.plot_id
      and later.number == earlier.number
      and later.replaces == earlier.replaces
      and later.recorded == earlier.recorded
  })
}

// A change to a group or to one of its replacements could break this.
fn gaps_are_filled_once(before: State, after: State) -> Bool {
  after.groups.all_changes(before.groups, (id, _, new_row) => {
    later = opened(new_row) else return true
    is_not_overfilled(before, after, id)
      and is_not_overfilled(before, after, later.replaces else return true)
  })
}

// An earlier release may have saved too many trees. That may stay, but not grow or be accepted.
fn is_not_overfilled(before: State, after: State, id: Str) -> Bool {
  (earlier, later) = (opened(before.groups.get(id)), opened(after.groups.get(id)) else return true)
  if after.excess(id, none) > max(before.excess(id, none), 0) { return false }
  if later.waiting is some(report) {
    allowed = if earlier?.waiting == report { max(before.excess(id, report), 0) } else { 0 }
    if after.excess(id, report) > allowed { return false }
  }

  later.accepted.all(it => {
    is_old = (earlier?.accepted else []).has(it)
    after.excess(id, it.report) <= if is_old { max(before.excess(id, it.report), 0) } else { 0 }
  })
}

// By how many trees a count and the replacements up to its day exceed a group's planting. With no
// count, it's by how many all the replacements do.
fn State.excess(self, id: Str, report: Report?) -> Int {
  older = opened(@groups.get(id)) else return 0
  younger = @groups.all_with_key(it => it.replaces, id).values().filter_map(it => opened(it))
  there = younger.filter(it => {
    it.planting.planted_on <= (report?.count.counted_on else return true)
  })

  (report?.count.alive else 0) + there.sum(it => it.planting.trees) - older.planting.trees
}
