// A group begins at its partner's rates, and only an officer's raise changes them.
part of state

fn rates_never_fall(before: State, after: State) -> Bool {
  after.groups.all_changes(before.groups, (_, old_row, new_row) => {
    (some(stored), some(later)) = (new_row, opened(new_row)) else return true
    earlier =
      opened(old_row) else return later.rates == before.partners.get(stored.owner)?.details.rates
    later.rates.first >= earlier.rates.first
      and later.rates.second >= earlier.rates.second
      and later.rates.third >= earlier.rates.third
  })
}

fn raises_are_agreed(before: State, after: State, tx: Tx) -> Bool {
  after.groups.all_changes(before.groups, (_, old_row, new_row) => {
    (some(stored), some(earlier), some(later)) =
      (old_row, opened(old_row), opened(new_row)) else return true
    if later.rates == earlier.rates { return true }
    agreed = before.partners.get(stored.owner)?.details.rates else return false
    is_officer(tx)
      and earlier.is_approved()
      and later.is_approved()
      and earlier.may_take(later.rates, agreed, tx.now)
  })
}

// This goes by who did the work and not by their role, which a promotion changes.
fn own_groups_keep_rates(before: State, after: State, tx: Tx) -> Bool {
  after.groups.all_changes(before.groups, (_, old_row, new_row) => {
    (some(earlier), some(later)) = (opened(old_row), opened(new_row)) else return true
    later.rates == earlier.rates or not earlier.is_work_of(tx.user_id)
  })
}

fn raises_are_kept(before: State, after: State, tx: Tx) -> Bool {
  after.groups.all_changes(before.groups, (_, old_row, new_row) => {
    later = opened(new_row) else return true
    earlier = opened(old_row) else return later.raises.is_empty()
    if later.rates == earlier.rates { return later.raises == earlier.raises }
    stamp = Stamp { by: tx.user_id, at: tx.now }
    has_one_more(later.raises, earlier.raises)
      and later.raises.last() == Raise { was: earlier.rates, now: later.rates, stamp }
  })
}

fn added_trees_have_current_rates(before: State, after: State) -> Bool {
  after.groups.all_changes(before.groups, (_, old_row, new_row) => {
    (some(stored), some(later)) = (new_row, opened(new_row)) else return true
    later.planting.trees <= (opened(old_row)?.planting.trees else 0)
      or later.rates == before.partners.get(stored.owner)?.details.rates
  })
}
