// A birthday is paid once, and the count that it was paid on then stays.
part of state

fn payments_are_earned(before: State, after: State, tx: Tx) -> Bool {
  after.payments.all_changes(before.payments, (key, _, new_row) => {
    is_officer(tx) and is_earned(new_row, after.groups.get(key.0), key.1)
  })
}

// Whether a payment is just what a group earned at this age, and goes to the group's partner.
pub fn is_earned(payment: Private<Payment>?, paid_for: Private<Group>?, years: Int) -> Bool {
  (some(paid), some(group)) = (opened(payment), opened(paid_for)) else return false
  payment?.owner == paid_for?.owner
    and paid.birthday.years == years
    and paid.amount > 0
    and paid.amount == group.earned_at(paid.birthday)
}

fn paid_counts_are_kept(before: State, after: State) -> Bool {
  after.groups.all_changes(before.groups, (id, old_row, new_row) => {
    (earlier, later) = (opened(old_row)?.accepted else [], opened(new_row)?.accepted else [])
    earlier.all(it => not before.is_paid(id, it.report.count.birthday) or later.has(it))
  })
}
