// A plot's history says truly who did what, and keeps its corrections and its removed groups.
part of state

// A plot's history is read from the stamps, and so is who may not accept a count. This looks only
// at the end of each list of counts, since `counts_are_kept` lets nothing else in them change.
fn stamps_are_true(before: State, after: State, tx: Tx) -> Bool {
  after.payments.all_changes(before.payments, (_, _, new_row) => has_own_stamp(new_row, tx))
    and after.groups.all_changes(before.groups, (_, old_row, new_row) => {
      later = opened(new_row) else return true
      if later.waiting != opened(old_row)?.waiting and not is_own(later.waiting?.handed_in, tx) {
        return false
      }

      earlier = opened(old_row) else return is_own(later.recorded, tx)
      is_own(added(earlier.accepted, later.accepted)?.stamp, tx)
        and is_own(added(earlier.dismissed, later.dismissed)?.stamp, tx)
    })
}

pub fn has_own_stamp(payment: Private<Payment>?, tx: Tx) -> Bool {
  is_own(opened(payment)?.recorded, tx)
}

// Whether a stamp, if there is one, is this change's.
fn is_own(stamp: Stamp?, tx: Tx) -> Bool {
  stamp is none or stamp == Stamp { by: tx.user_id, at: tx.now }
}

// Otherwise trees could be added to an old planting, and take its age unnoticed.
fn corrections_are_kept(before: State, after: State, tx: Tx) -> Bool {
  after.groups.all_changes(before.groups, (_, old_row, new_row) => {
    later = opened(new_row) else return true
    earlier = opened(old_row) else return later.corrections.is_empty()
    if later.planting == earlier.planting { return later.corrections == earlier.corrections }
    made = Correction { was: earlier.planting, stamp: Stamp { by: tx.user_id, at: tx.now } }
    has_one_more(later.corrections, earlier.corrections) and later.corrections.last() == made
  })
}

fn removals_are_recorded(before: State, after: State, tx: Tx) -> Bool {
  after.groups.all_changes(before.groups, (id, old_row, new_row) => {
    if old_row is none or new_row is not none { return true }
    kept = after.removed_groups.get(id)
    kept?.owner == old_row?.owner
      and opened(kept)?.group == opened(old_row)
      and is_own(opened(kept)?.stamp, tx)
  })
}

// One is only added by a removal, and is never edited.
fn removed_groups_are_kept(before: State, after: State) -> Bool {
  after.removed_groups.all_changes(before.removed_groups, (id, old_row, new_row) => {
    plot_id =
      opened(old_row)?.group.plot_id else return before.groups.has(id) and not after.groups.has(id)
    new_row is none and may_be_erased_with_plot(old_row, plot_id) and not after.plots.has(plot_id)
  })
}

pub fn may_be_erased_with_plot(removed: Private<RemovedGroup>?, plot_id: Str) -> Bool {
  group = opened(removed)?.group else return false
  group.plot_id == plot_id and not group.has_returns() and group.raises.is_empty()
}
