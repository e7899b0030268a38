// An officer's side of a count: accepting or returning it. These take the count's id, and need no
// `Seen`, since nothing that the decision rests on can change while a count is waiting.
import calls
import server/backend { Staff, Tx, User }
import server/private_rows { Private }
import ../share/words { Reason }
import ./access
import ./group { Stamp }
import ./state { State }

export mutation accept(staff: Staff, edit db: State, edit tx: Tx, group_id: Text, id: Text) {
  var found = access.group(db, User.of_staff(staff), group_id)
  found.row.accept(id, Stamp { by: tx.user_id, at: tx.now })
  db.groups.put(group_id, Private(found.partner_id, found.row))
}

export mutation send_back(
  staff: Staff,
  edit db: State,
  edit tx: Tx,
  group_id: Text,
  id: Text,
  reason: Reason,
) {
  var found = access.group(db, User.of_staff(staff), group_id)
  found.row.dismiss(id, :returned(reason), Stamp { by: tx.user_id, at: tx.now })
  db.groups.put(group_id, Private(found.partner_id, found.row))
}

// Returns a count that was accepted by mistake, which would otherwise limit every later one.
export mutation take_back(
  staff: Staff,
  edit db: State,
  edit tx: Tx,
  group_id: Text,
  id: Text,
  reason: Reason,
) {
  var found = access.group(db, User.of_staff(staff), group_id)
  birthday = found.row.take_back(id, reason, Stamp { by: tx.user_id, at: tx.now })
  if db.is_paid(group_id, birthday) {
    fail calls.invalid("That count has been paid, so it can't be taken back.")
  }

  db.groups.put(group_id, Private(found.partner_id, found.row))
}
