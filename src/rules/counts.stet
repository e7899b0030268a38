// A count is made at the right age, is decided on by an officer, and stays as it was handed in.
part of state

fn counted_plantings_are_kept(before: State, after: State) -> Bool {
  after.groups.all_changes(before.groups, (_, old_row, new_row) => {
    earlier = opened(old_row) else return true
    not earlier.has_counts() or opened(new_row)?.planting == earlier.planting
  })
}

fn counts_are_timely(before: State, after: State, tx: Tx) -> Bool {
  after.groups.all_changes(before.groups, (_, old_row, new_row) => {
    later = opened(new_row) else return true
    report = later.waiting else return true
    opened(old_row)?.waiting == report or is_timely(later.planting, report.count, tx.now)
  })
}

pub fn is_timely(planting: Planting, count: Count, now: Moment) -> Bool {
  claim result == fits_its_dates(planting, count, now)

  latest_birthday(planting.planted_on, count.counted_on) == count.birthday
    and not today.is_in_future(count.counted_on, now)
}

// This is opaque so that its dates stay out of the proofs for changes that hand in no count.
pub spec fn fits_its_dates(planting: Planting, count: Count, now: Moment) -> Bool {
  opaque

  latest_birthday(planting.planted_on, count.counted_on) == count.birthday
    and not today.is_in_future(count.counted_on, now)
}

fn counts_are_reviewed(before: State, after: State, tx: Tx) -> Bool {
  after.groups.all_changes(before.groups, (_, old_row, new_row) => {
    later = opened(new_row) else return true
    earlier = opened(old_row) else return later.accepted.is_empty()
    if later.accepted == earlier.accepted { return true }
    is_officer(tx)
      and (accepts_waiting_count(earlier, later, tx)
        or has_one_more(earlier.accepted, later.accepted))
  })
}

fn accepts_waiting_count(earlier: Group, later: Group, tx: Tx) -> Bool {
  newest = later.accepted.last() else return false
  earlier.waiting == newest.report
    and newest.report.handed_in.by != tx.user_id
    and has_one_more(later.accepted, earlier.accepted)
}

// An officer decides on a count by its id, so that has to stand for the one that they saw.
fn counts_are_kept(before: State, after: State) -> Bool {
  after.groups.all_changes(before.groups, (_, old_row, new_row) => {
    later = opened(new_row) else return true
    earlier = opened(old_row) else return later.dismissed.is_empty()
    if later.dismissed != earlier.dismissed { return dismisses_one_count(earlier, later) }
    if later.accepted != earlier.accepted {
      return has_one_more(later.accepted, earlier.accepted) and later.waiting is none
    }

    later.waiting == earlier.waiting
      or (earlier.waiting is none
        and later.waiting is some(report)
        and not earlier.has_report(report.id))
  })
}

// Whether the waiting count, or else the latest accepted one, has moved to the dismissed ones.
fn dismisses_one_count(earlier: Group, later: Group) -> Bool {
  newest = later.dismissed.last() else return false
  if not has_one_more(later.dismissed, earlier.dismissed) or later.waiting is not none {
    return false
  }

  match newest.acceptance {
    none => earlier.waiting == newest.report and later.accepted == earlier.accepted
    some(stamp) => earlier.waiting is none
      and earlier.accepted.last() == Accepted { report: newest.report, stamp }
      and has_one_more(earlier.accepted, later.accepted)
  }
}

// This looks only at the end of the list, since `counts_are_kept` lets nothing else in it change.
fn dismissals_suit_roles(before: State, after: State, tx: Tx) -> Bool {
  after.groups.all_changes(before.groups, (_, old_row, new_row) => {
    (some(earlier), some(later)) = (opened(old_row), opened(new_row)) else return true
    match added(earlier.dismissed, later.dismissed)?.how {
      some(:returned(_)) => is_officer(tx)
      some(:withdrawn) => not is_officer(tx)
      none => true
    }
  })
}
