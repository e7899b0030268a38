// Who may change what: officers set the terms, and a partner's own people report its trees.
part of state

// An officer's placement wouldn't show until they were demoted, and would then let them in. Either
// a placement or a role could break this.
fn officers_are_unplaced(before: State, after: State, tx: Tx) -> Bool {
  after.placements.all_changes(before.placements, (id, _, _) => not after.is_placed_officer(tx, id))
    and tx.members.new_roles().all(it => not after.is_placed_officer(tx, it.id))
}

fn State.is_placed_officer(self, tx: Tx, user_id: Str) -> Bool {
  @placements.has(user_id)
    and tx.members.get(user_id) is some(member)
    and member.role >= Role.officer.rank()
}

fn only_own_plots(before: State, after: State, tx: Tx) -> Bool {
  after.plots.all_changes(before.plots, (_, old_row, new_row) => {
    before.may_report(tx, old_row) and before.may_report(tx, new_row)
  })
}

fn only_own_groups(before: State, after: State, tx: Tx) -> Bool {
  after.groups.all_changes(before.groups, (_, old_row, new_row) => {
    if is_officer(tx) {
      return old_row?.owner == new_row?.owner and reports_nothing(opened(old_row), opened(new_row))
    }

    before.may_report(tx, old_row) and before.may_report(tx, new_row)
  })
}

fn State.may_report<T>(self, tx: Tx, row: Private<T>?) -> Bool {
  stored = row else return true
  not is_officer(tx) and @placements.get(tx.user_id) == stored.owner
}

// Whether a change leaves the planting alone, and hands in no count.
fn reports_nothing(old_row: Group?, new_row: Group?) -> Bool {
  (some(earlier), some(later)) = (old_row, new_row) else return false
  later.planting == earlier.planting and (later.waiting is none or later.waiting == earlier.waiting)
}
