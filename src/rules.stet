// What each rule in `State.rules` asks of a change. `was` and `now` are one row before and after
// it, and are none where there's no such row.
part of state

fn counted_plantings_are_kept(before: State, after: State) -> Bool {
  after.groups.all_changes(before.groups, (_, was, now) => {
    earlier = opened(was) else return true
    not earlier.has_counts() or opened(now)?.planting == earlier.planting
  })
}

// A change to either of the two groups could break this. It only has to watch their dates, since
// `origins_are_kept` lets no group change its plot or what it replaces.
fn replacements_are_younger(before: State, after: State) -> Bool {
  after.groups.all_changes(before.groups, (id, was, now) => {
    later = opened(now) else return was is none or not before.has_replacements(id)
    earlier = opened(was) else return after.is_younger_than_replaced(later)
    later.planting.planted_on == earlier.planting.planted_on
      or (after.is_younger_than_replaced(later) and not before.has_replacements(id))
  })
}

// A change to a group or to one of its replacements could break this.
fn gaps_are_filled_once(before: State, after: State) -> Bool {
  after.groups.all_changes(before.groups, (id, _, now) => {
    later = opened(now) else return true
    is_not_overfilled(before, after, id)
      and is_not_overfilled(before, after, later.replaces else return true)
  })
}

// An earlier release may have saved too many trees. That may stay, but not grow or be accepted.
fn is_not_overfilled(before: State, after: State, id: Str) -> Bool {
  (earlier, later) = (opened(before.groups.get(id)), opened(after.groups.get(id)) else return true)
  if after.excess(id, none) > max(before.excess(id, none), 0) { return false }
  if later.waiting is some(report) {
    allowed = if earlier?.waiting == report { max(before.excess(id, report), 0) } else { 0 }
    if after.excess(id, report) > allowed { return false }
  }

  later.accepted.all(it => {
    is_old = (earlier?.accepted else []).has(it)
    after.excess(id, it.report) <= if is_old { max(before.excess(id, it.report), 0) } else { 0 }
  })
}

// By how many trees a count and the replacements up to its day exceed a group's planting. With no
// count, it's by how many all the replacements do.
fn State.excess(self, id: Str, report: Report?) -> Int {
  older = opened(@groups.get(id)) else return 0
  younger = @groups.all_with_key(it => it.replaces, id).values().filter_map(it => opened(it))
  there = younger.filter(it => {
    it.planting.planted_on <= (report?.count.counted_on else return true)
  })

  (report?.count.alive else 0) + there.sum(it => it.planting.trees) - older.planting.trees
}

// Otherwise replacements could be cut loose from the older group, and then take its date.
fn origins_are_kept(before: State, after: State) -> Bool {
  after.groups.all_changes(before.groups, (_, was, now) => {
    (some(earlier), some(later)) = (opened(was), opened(now)) else return true
    later.plot_id == earlier.plot_id
      and later.number == earlier.number
      and later.replaces == earlier.replaces
      and later.recorded == earlier.recorded
  })
}

fn counts_are_timely(before: State, after: State, tx: Tx) -> Bool {
  after.groups.all_changes(before.groups, (_, was, now) => {
    later = opened(now) else return true
    report = later.waiting else return true
    opened(was)?.waiting == report or is_timely(later.planting, report.count, tx.now)
  })
}

pub fn is_timely(planting: Planting, count: Count, now: Moment) -> Bool {
  claim result == fits_its_dates(planting, count, now)

  latest_birthday(planting.planted_on, count.counted_on) == count.birthday
    and not today.is_in_future(count.counted_on, now)
}

// This is opaque so that its dates stay out of the proofs for changes that hand in no count.
pub spec fn fits_its_dates(planting: Planting, count: Count, now: Moment) -> Bool {
  opaque

  latest_birthday(planting.planted_on, count.counted_on) == count.birthday
    and not today.is_in_future(count.counted_on, now)
}

fn counts_are_reviewed(before: State, after: State, tx: Tx) -> Bool {
  after.groups.all_changes(before.groups, (_, was, now) => {
    later = opened(now) else return true
    earlier = opened(was) else return later.accepted.is_empty()
    if later.accepted == earlier.accepted { return true }
    is_officer(tx)
      and (accepts_waiting_count(earlier, later, tx)
        or has_one_more(earlier.accepted, later.accepted))
  })
}

fn accepts_waiting_count(earlier: Group, later: Group, tx: Tx) -> Bool {
  newest = later.accepted.last() else return false
  earlier.waiting == newest.report
    and newest.report.handed_in.by != tx.user_id
    and has_one_more(later.accepted, earlier.accepted)
}

// Whether two lists are the same, but for one item at the end of the first.
fn has_one_more<T: Equal>(longer: [T], shorter: [T]) -> Bool {
  longer.size == shorter.size + 1 and longer[..shorter.size] == shorter
}

fn payments_are_earned(before: State, after: State, tx: Tx) -> Bool {
  after.payments.all_changes(before.payments, (key, _, now) => {
    is_officer(tx) and is_earned(now, after.groups.get(key.0), key.1)
  })
}

// Whether a payment is just what a group earned at this age, and goes to the group's partner.
pub fn is_earned(payment: Private<Payment>?, paid_for: Private<Group>?, years: Int) -> Bool {
  (some(paid), some(trees)) = (opened(payment), opened(paid_for)) else return false
  payment?.owner == paid_for?.owner
    and paid.birthday.years == years
    and paid.amount > 0
    and paid.amount == trees.earned_at(paid.birthday)
}

fn paid_counts_are_kept(before: State, after: State) -> Bool {
  after.groups.all_changes(before.groups, (id, was, now) => {
    (earlier, later) = (opened(was)?.accepted else [], opened(now)?.accepted else [])
    earlier.all(it => not before.is_paid(id, it.report.count.birthday) or later.has(it))
  })
}

// An officer decides on a count by its id, so that has to stand for the one that they saw.
fn counts_are_kept(before: State, after: State) -> Bool {
  after.groups.all_changes(before.groups, (_, was, now) => {
    later = opened(now) else return true
    earlier = opened(was) else return later.dismissed.is_empty()
    if later.dismissed != earlier.dismissed { return dismisses_one_count(earlier, later) }
    if later.accepted != earlier.accepted {
      return has_one_more(later.accepted, earlier.accepted) and later.waiting is none
    }

    later.waiting == earlier.waiting
      or (earlier.waiting is none
        and later.waiting is some(report)
        and not earlier.has_report(report.id))
  })
}

// Whether the waiting count, or else the latest accepted one, has moved to the dismissed ones.
fn dismisses_one_count(earlier: Group, later: Group) -> Bool {
  newest = later.dismissed.last() else return false
  if not has_one_more(later.dismissed, earlier.dismissed) or later.waiting is not none {
    return false
  }

  match newest.acceptance {
    none => earlier.waiting == newest.report and later.accepted == earlier.accepted
    some(stamp) => earlier.waiting is none
      and earlier.accepted.last() == Accepted { report: newest.report, stamp }
      and has_one_more(earlier.accepted, later.accepted)
  }
}

// This and the next rule look only at the end of each list, since `counts_are_kept` lets nothing
// else in them change.
fn dismissals_suit_roles(before: State, after: State, tx: Tx) -> Bool {
  after.groups.all_changes(before.groups, (_, was, now) => {
    (some(earlier), some(later)) = (opened(was), opened(now)) else return true
    match added(earlier.dismissed, later.dismissed)?.how {
      some(:returned(_)) => is_officer(tx)
      some(:withdrawn) => not is_officer(tx)
      none => true
    }
  })
}

// A plot's history is read from the stamps, and so is who may not accept a count.
fn stamps_are_true(before: State, after: State, tx: Tx) -> Bool {
  after.payments.all_changes(before.payments, (_, _, now) => has_own_stamp(now, tx))
    and after.groups.all_changes(before.groups, (_, was, now) => {
      later = opened(now) else return true
      if later.waiting != opened(was)?.waiting and not is_own(later.waiting?.handed_in, tx) {
        return false
      }

      earlier = opened(was) else return is_own(later.recorded, tx)
      is_own(added(earlier.accepted, later.accepted)?.stamp, tx)
        and is_own(added(earlier.dismissed, later.dismissed)?.stamp, tx)
    })
}

// Otherwise trees could be added to an old planting, and take its age unnoticed.
fn corrections_are_kept(before: State, after: State, tx: Tx) -> Bool {
  after.groups.all_changes(before.groups, (_, was, now) => {
    later = opened(now) else return true
    earlier = opened(was) else return later.corrections.is_empty()
    if later.planting == earlier.planting { return later.corrections == earlier.corrections }
    made = Correction { was: earlier.planting, stamp: Stamp { by: tx.user_id, at: tx.now } }
    has_one_more(later.corrections, earlier.corrections) and later.corrections.last() == made
  })
}

// A group's type lets it have a waiting or accepted count only while it's approved.
fn plantings_are_reviewed(before: State, after: State, tx: Tx) -> Bool {
  after.groups.all_changes(before.groups, (_, was, now) => {
    later = opened(now) else return true
    earlier = opened(was) else return later.approval is :awaiting
    if later.planting != earlier.planting { return later.approval is :awaiting }
    match (earlier.approval, later.approval) {
      (:awaiting, :approved) =>
        is_officer(tx) and not earlier.is_work_of(tx.user_id) and after.replaces_approved(later)
      (:awaiting | :approved, :returned(_)) => is_officer(tx)
      (:returned(_), :awaiting) => not is_officer(tx)
      else => later.approval == earlier.approval
    }
  })
}

fn State.replaces_approved(self, planted: Group) -> Bool {
  opened(@groups.get(planted.replaces else return true))?.approval is some(:approved)
}

// A correction is its own line in the history, so it adds no step.
fn approval_steps_are_kept(before: State, after: State, tx: Tx) -> Bool {
  after.groups.all_changes(before.groups, (_, was, now) => {
    later = opened(now) else return true
    earlier = opened(was) else return later.approval_steps.is_empty()
    if later.approval == earlier.approval or later.planting != earlier.planting {
      return later.approval_steps == earlier.approval_steps
    }

    stamp = Stamp { by: tx.user_id, at: tx.now }
    made = ApprovalStep { to: later.approval, version: earlier.corrections.size, stamp }
    has_one_more(later.approval_steps, earlier.approval_steps)
      and later.approval_steps.last() == made
  })
}

fn removals_are_recorded(before: State, after: State, tx: Tx) -> Bool {
  after.groups.all_changes(before.groups, (id, was, now) => {
    if was is none or now is not none { return true }
    kept = after.removed_groups.get(id)
    kept?.owner == was?.owner
      and opened(kept)?.group == opened(was)
      and is_own(opened(kept)?.stamp, tx)
  })
}

// One is only added by a removal, and is never edited.
fn removed_groups_are_kept(before: State, after: State) -> Bool {
  after.removed_groups.all_changes(before.removed_groups, (id, was, now) => {
    plot_id =
      opened(was)?.group.plot_id else return before.groups.has(id) and not after.groups.has(id)
    now is none and may_be_erased_with_plot(was, plot_id) and not after.plots.has(plot_id)
  })
}

pub fn may_be_erased_with_plot(removed: Private<RemovedGroup>?, plot_id: Str) -> Bool {
  trees = opened(removed)?.group else return false
  trees.plot_id == plot_id and not trees.has_returns() and trees.raises.is_empty()
}

pub fn has_own_stamp(payment: Private<Payment>?, tx: Tx) -> Bool {
  is_own(opened(payment)?.recorded, tx)
}

// Whether a stamp, if there is one, is this change's.
fn is_own(stamp: Stamp?, tx: Tx) -> Bool {
  stamp is none or stamp == Stamp { by: tx.user_id, at: tx.now }
}

// The last item of a list that has grown.
fn added<T: Copy + Owned>(earlier: [T], later: [T]) -> T? {
  if later.size > earlier.size { later.last() } else { none }
}

fn is_officer(tx: Tx) -> Bool { tx.role >= Role.officer.rank() }

// The rules judge every partner's rows, so they read each one as its owner.
fn opened<T: Copy + Owned>(row: Private<T>?) -> T? {
  stored = try row
  stored.read(private_rows.read_as(stored.owner))
}

fn State.is_younger_than_replaced(self, planted: Group) -> Bool {
  older = opened(@groups.get(planted.replaces else return true)) else return false
  older.plot_id == planted.plot_id and older.planting.planted_on < planted.planting.planted_on
}
