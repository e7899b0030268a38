// Who may see and do what. Queries and mutations get their rows from these functions, and don't
// test the user themselves. What only officers may do takes `Staff`.
import calls
import server/backend { User }
import ./roles { Role }
import ./state { Partner, State }

pub fn is_officer(user: User) -> Bool { user.role >= Role.officer.rank() }

// The id of the partner that this person reports for. An officer reports for none.
pub fn own_partner(db: State, user: User) -> Text? {
  if is_officer(user) { none } else { db.placements.get(user.id) }
}

fn may_see(db: State, user: User, partner_id: Str) -> Bool {
  is_officer(user) or own_partner(db, user) == partner_id
}

pub fn partner(db: State, user: User, id: Str) -> Partner {
  if may_see(db, user, id) and db.partners.get(id) is some(found) { return found }
  fail calls.not_found("There's no such partner.")
}
