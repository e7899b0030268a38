// The life of a planting: it's approved or returned, and may be sent again or corrected.
part of group

pub fn Group.is_approved(self) -> Bool { @approval is :approved }

// This rises with each correction and each step, so a decision names the one that was seen.
pub fn Group.revision(self) -> Int { @corrections.size + @approval_steps.size }

// Whether someone recorded the planting, or has ever corrected it.
pub fn Group.is_work_of(self, user_id: Str) -> Bool {
  claim result == (@recorded.by == user_id or any it in @corrections { it.stamp.by == user_id })

  @recorded.by == user_id or @corrections.any(it => it.stamp.by == user_id)
}

// Who last recorded or corrected the planting, or sent it again, and when.
pub fn Group.last_sent(self) -> Stamp {
  step = @approval_steps.last_where(it => it.to is :awaiting and it.version == @corrections.size)
  step?.stamp else @corrections.last()?.stamp else @recorded
}

// `replaced` is the group whose gaps these trees fill, if they do.
pub fn Group.approve(edit self, replaced: Group?, stamp: Stamp) {
  claim succeeds
    == (old @approval is :awaiting
      and not (old self).is_work_of(stamp.by)
      and (if replaced is some(older) { older.approval is :approved }))

  if @approval is not :awaiting { fail calls.invalid("That planting isn't awaiting approval.") }
  if @is_work_of(stamp.by) {
    fail calls.forbidden(
      "You recorded or corrected this planting, so another officer has to approve it."
    )
  }

  if replaced is some(older) and not older.is_approved() {
    fail calls.invalid("These trees replace Group {older.number}, which has to be approved first.")
  }

  @step_to(:approved, stamp)
}

pub fn Group.return_planting(edit self, reason: Reason, stamp: Stamp) {
  claim succeeds == (old @approval is not :returned(_) and not (old self).has_counts())

  if @approval is :returned(_) {
    fail calls.invalid("That planting has already been returned.")
  }

  if @has_counts() {
    fail calls.invalid(
      "This group has a count that's waiting or accepted, so its planting can't be returned."
    )
  }

  @step_to(:returned(reason), stamp)
}

pub fn Group.send_again(edit self, stamp: Stamp) {
  claim succeeds == (old @approval is :returned(_))

  if @approval is not :returned(_) {
    fail calls.invalid("Only a planting that has been returned can be sent again.")
  }

  @step_to(:awaiting, stamp)
}

// Whatever the planting's state, it then has to be approved as it now stands. The correction is its
// own line in the history, so it adds no step.
pub fn Group.correct(edit self, planting: Planting, stamp: Stamp) {
  require not @has_counts() and planting != @planting

  @corrections.push(Correction { was: @planting, stamp })
  @planting = planting
  @approval = :awaiting
}

fn Group.step_to(edit self, approval: Approval, stamp: Stamp) {
  @approval_steps.push(ApprovalStep { to: approval, version: @corrections.size, stamp })
  @approval = approval
}
