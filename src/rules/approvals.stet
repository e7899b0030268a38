// Who may approve a planting, return it or send it again, and the record of each such step.
part of state

// A group's type lets it have a waiting or accepted count only while it's approved.
fn plantings_are_reviewed(before: State, after: State, tx: Tx) -> Bool {
  after.groups.all_changes(before.groups, (_, old_row, new_row) => {
    later = opened(new_row) else return true
    earlier = opened(old_row) else return later.approval is :awaiting
    if later.planting != earlier.planting { return later.approval is :awaiting }
    match (earlier.approval, later.approval) {
      (:awaiting, :approved) =>
        is_officer(tx) and not earlier.is_work_of(tx.user_id) and after.replaces_approved(later)
      (:awaiting | :approved, :returned(_)) => is_officer(tx)
      (:returned(_), :awaiting) => not is_officer(tx)
      else => later.approval == earlier.approval
    }
  })
}

fn State.replaces_approved(self, group: Group) -> Bool {
  opened(@groups.get(group.replaces else return true))?.approval is some(:approved)
}

// A correction is its own line in the history, so it adds no step.
fn approval_steps_are_kept(before: State, after: State, tx: Tx) -> Bool {
  after.groups.all_changes(before.groups, (_, old_row, new_row) => {
    later = opened(new_row) else return true
    earlier = opened(old_row) else return later.approval_steps.is_empty()
    if later.approval == earlier.approval or later.planting != earlier.planting {
      return later.approval_steps == earlier.approval_steps
    }

    stamp = Stamp { by: tx.user_id, at: tx.now }
    made = ApprovalStep { to: later.approval, version: earlier.corrections.size, stamp }
    has_one_more(later.approval_steps, earlier.approval_steps)
      and later.approval_steps.last() == made
  })
}
