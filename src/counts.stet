// A partner's side of a count: handing it in, and withdrawing it.
import calls
import server/backend { Tx, User }
import server/private_rows { Private }
import ../share/details { Count }
import ./access
import ./group { Report, Stamp }
import ./state { State }
import ./today

export mutation hand_in(
  user: User,
  edit db: State,
  edit tx: Tx,
  group_id: Text,
  count: Count,
) -> Text {
  var found = access.own_group(db, user, group_id)
  if today.is_in_future(count.counted_on, tx.now) {
    fail calls.invalid("That day hasn't come yet.", field: "counted_on")
  }

  id = tx.new_id()
  found.row.hand_in(Report { id, count, handed_in: Stamp { by: user.id, at: tx.now } })
  db.groups.put(group_id, Private(found.partner_id, found.row))
  id
}

export mutation withdraw(user: User, edit db: State, edit tx: Tx, group_id: Text, id: Text) {
  var found = access.own_group(db, user, group_id)
  found.row.dismiss(id, :withdrawn, Stamp { by: user.id, at: tx.now })
  db.groups.put(group_id, Private(found.partner_id, found.row))
}
