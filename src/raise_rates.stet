// The call by which an officer raises a group's rates, from its plot's screen. It's a part of
// review only so that its address stays /_calls/review/raise_rates.
part of review

// Passes the partner's higher rates on to a group's birthdays that are still to come.
export mutation raise_rates(
  staff: Staff,
  edit db: State,
  edit tx: Tx,
  id: Text,
  seen: Seen<RaiseOffer>,
) {
  officer = User.of_staff(staff)
  var found = access.group(db, officer, id)
  agreed = access.partner(db, officer, found.partner_id).details.rates
  stamp = access.stamp(tx)
  check_is_as_seen(found.row, agreed, stamp, seen)
  spec earlier = found.row
  found.row.raise(agreed, stamp)
  prove found.row.waiting == earlier.waiting  // for the proof of the rule about age
  db.groups.put(id, Private(found.partner_id, found.row))
  partners.check_within_budget(db, found.partner_id)
}

// Where there's no offer, `Group.raise` says why.
fn check_is_as_seen(group: Group, agreed: Rates, stamp: Stamp, seen: Seen<RaiseOffer>) {
  offer = group.raise_offer(agreed, time.date(stamp.at), stamp.by) else return
  seen.check_unchanged(offer, message: "This raise has changed since you saw it. Check it again.")
}
