// What each rule in `State.rules` asks of a change. `was` and `now` are one row before and after
// it, and are none where there's no such row.
part of state

// Whether two lists are the same, but for one item at the end of the first.
fn has_one_more<T: Equal>(longer: [T], shorter: [T]) -> Bool {
  longer.size == shorter.size + 1 and longer[..shorter.size] == shorter
}

// A plot's history is read from the stamps, and so is who may not accept a count. This looks only
// at the end of each list of counts, since `counts_are_kept` lets nothing else in them change.
fn stamps_are_true(before: State, after: State, tx: Tx) -> Bool {
  after.payments.all_changes(before.payments, (_, _, now) => has_own_stamp(now, tx))
    and after.groups.all_changes(before.groups, (_, was, now) => {
      later = opened(now) else return true
      if later.waiting != opened(was)?.waiting and not is_own(later.waiting?.handed_in, tx) {
        return false
      }

      earlier = opened(was) else return is_own(later.recorded, tx)
      is_own(added(earlier.accepted, later.accepted)?.stamp, tx)
        and is_own(added(earlier.dismissed, later.dismissed)?.stamp, tx)
    })
}

// Otherwise trees could be added to an old planting, and take its age unnoticed.
fn corrections_are_kept(before: State, after: State, tx: Tx) -> Bool {
  after.groups.all_changes(before.groups, (_, was, now) => {
    later = opened(now) else return true
    earlier = opened(was) else return later.corrections.is_empty()
    if later.planting == earlier.planting { return later.corrections == earlier.corrections }
    made = Correction { was: earlier.planting, stamp: Stamp { by: tx.user_id, at: tx.now } }
    has_one_more(later.corrections, earlier.corrections) and later.corrections.last() == made
  })
}

// A group's type lets it have a waiting or accepted count only while it's approved.
fn plantings_are_reviewed(before: State, after: State, tx: Tx) -> Bool {
  after.groups.all_changes(before.groups, (_, was, now) => {
    later = opened(now) else return true
    earlier = opened(was) else return later.approval is :awaiting
    if later.planting != earlier.planting { return later.approval is :awaiting }
    match (earlier.approval, later.approval) {
      (:awaiting, :approved) =>
        is_officer(tx) and not earlier.is_work_of(tx.user_id) and after.replaces_approved(later)
      (:awaiting | :approved, :returned(_)) => is_officer(tx)
      (:returned(_), :awaiting) => not is_officer(tx)
      else => later.approval == earlier.approval
    }
  })
}

fn State.replaces_approved(self, planted: Group) -> Bool {
  opened(@groups.get(planted.replaces else return true))?.approval is some(:approved)
}

// A correction is its own line in the history, so it adds no step.
fn approval_steps_are_kept(before: State, after: State, tx: Tx) -> Bool {
  after.groups.all_changes(before.groups, (_, was, now) => {
    later = opened(now) else return true
    earlier = opened(was) else return later.approval_steps.is_empty()
    if later.approval == earlier.approval or later.planting != earlier.planting {
      return later.approval_steps == earlier.approval_steps
    }

    stamp = Stamp { by: tx.user_id, at: tx.now }
    made = ApprovalStep { to: later.approval, version: earlier.corrections.size, stamp }
    has_one_more(later.approval_steps, earlier.approval_steps)
      and later.approval_steps.last() == made
  })
}

fn removals_are_recorded(before: State, after: State, tx: Tx) -> Bool {
  after.groups.all_changes(before.groups, (id, was, now) => {
    if was is none or now is not none { return true }
    kept = after.removed_groups.get(id)
    kept?.owner == was?.owner
      and opened(kept)?.group == opened(was)
      and is_own(opened(kept)?.stamp, tx)
  })
}

// One is only added by a removal, and is never edited.
fn removed_groups_are_kept(before: State, after: State) -> Bool {
  after.removed_groups.all_changes(before.removed_groups, (id, was, now) => {
    plot_id =
      opened(was)?.group.plot_id else return before.groups.has(id) and not after.groups.has(id)
    now is none and may_be_erased_with_plot(was, plot_id) and not after.plots.has(plot_id)
  })
}

pub fn may_be_erased_with_plot(removed: Private<RemovedGroup>?, plot_id: Str) -> Bool {
  trees = opened(removed)?.group else return false
  trees.plot_id == plot_id and not trees.has_returns() and trees.raises.is_empty()
}

pub fn has_own_stamp(payment: Private<Payment>?, tx: Tx) -> Bool {
  is_own(opened(payment)?.recorded, tx)
}

// Whether a stamp, if there is one, is this change's.
fn is_own(stamp: Stamp?, tx: Tx) -> Bool {
  stamp is none or stamp == Stamp { by: tx.user_id, at: tx.now }
}

// The last item of a list that has grown.
fn added<T: Copy + Owned>(earlier: [T], later: [T]) -> T? {
  if later.size > earlier.size { later.last() } else { none }
}

fn is_officer(tx: Tx) -> Bool { tx.role >= Role.officer.rank() }

// The rules judge every partner's rows, so they read each one as its owner.
fn opened<T: Copy + Owned>(row: Private<T>?) -> T? {
  stored = try row
  stored.read(private_rows.read_as(stored.owner))
}
