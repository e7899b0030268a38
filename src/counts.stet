// A partner's side of a count: handing it in with its photo, and withdrawing it.
import calls
import codec
import server/backend { After, Request, Tx, User }
import server/backend_uploads { SavedFile }
import server/http
import server/private_rows { Private }
import ../share/details { Count }
import ./access
import ./group { Group, Report }
import ./state { database, State }
import ./today

// The count and its photo are saved together, so an officer never decides on one without the other.
// This returns the count's id.
export mutation hand_in(
  _: User,
  group_id: Text,
  count: Count,
  photo: calls.Upload<10_000_000>? = none,
) -> After<HandIn, Text> {
  // An id from `tx.new_id` has a counter, which would show whether anyone had sent a photo before.
  After(HandIn { id: codec.hex(Random.bytes(16)), group_id, count, photo })
}

data HandIn { id: Text, group_id: Text, count: Count, photo: calls.Upload<10_000_000>? }

HandIn is backend_uploads.Change {
  fn save(self, user: User, edit db: State, edit tx: Tx, photo: SavedFile?) -> Text {
    var found = access.own_group(db, user, @group_id)
    if today.is_in_future(@count.counted_on, tx.now) {
      fail calls.invalid("That day hasn't come yet.", field: "counted_on")
    }

    if photo is some(file) and not file.is_picture() {
      fail calls.invalid("Choose a JPEG, PNG or WebP picture.", field: "photo")
    }

    handed_in = access.stamp(tx)
    replacements = access.replacements_for(db, user, @group_id)
    spec earlier = found.row
    found.row.hand_in(Report { id: @id, count: @count, handed_in, photo }, replacements)

    // The proofs of the rules about age need these two facts spelled out.
    prove identical(found.row, Group { ..earlier, waiting: found.row.waiting })
    prove state.is_timely(found.row.planting, @count, tx.now)
    db.groups.put(@group_id, Private(found.partner_id, found.row))
    @id
  }
}

export mutation withdraw(user: User, edit db: State, edit tx: Tx, group_id: Text, id: Text) {
  var found = access.own_group(db, user, group_id)
  found.row.dismiss(id, :withdrawn, access.stamp(tx))
  db.groups.put(group_id, Private(found.partner_id, found.row))
}

pub fn send_photo(
  caller: http.SignedIn<Text>,
  edit out: http.Stream,
  request: Request,
  group_id: Str,
  id: Str,
) {
  folder = database.upload_folder()
  backend_uploads.send(request, caller, database.state(), folder, edit out, (db, user) => {
    photo_of(db, user, group_id, id)
  })
}

pub fn photo_of(db: State, user: User, group_id: Str, id: Str) -> SavedFile {
  reports = access.group(db, user, group_id).row.reports()
  reports.first_where(report => report.id == id)?.photo else fail calls.not_found()
}
