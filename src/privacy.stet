// Proofs that a partner sees only what's its own. Nothing calls this code. Most of its functions
// ask something, change a row that's another partner's, and ask again.
//
// The prover can't tell that an index finds the same rows after a change. So the rest of each reply
// is left to the two_worlds tests in access.tests.
import calls { CallError }
import error
import server/backend { Now, User }
import server/backend_uploads { SavedFile }
import server/private_rows { Private }
import ./access { Found }
import ./account
import ./counts
import ./group { Group }
import ./plots
import ./portfolio { ShownPlot }
import ./state { Partner, Plot, State }

// Another partner's plot is refused just as a missing one is, whatever is in it.
pub fn others_plots_are_hidden(
  edit db: State,
  user: User,
  now: Now,
  asked: Text,
  id: Text,
  other: Private<Plot>?,
) -> ProofOnly<Bool> fails nothing {
  claim result

  if may_know(db, user, db.plots.get(id)?.owner) or may_know(db, user, other?.owner) {
    return proof_only(true)
  }

  before = ask_for_plot(db, user, now, asked)
  if other is some(row) { db.plots.put(id, row) } else { db.plots.remove(id) }
  after = ask_for_plot(db, user, now, asked)
  proof_only(identical(before, after))
}

// The same goes for a group, and for the photos of its counts.
pub fn others_groups_are_hidden(
  edit db: State,
  user: User,
  asked: Text,
  report_id: Text,
  id: Text,
  other: Private<Group>?,
) -> ProofOnly<Bool> fails nothing {
  claim result

  if may_know(db, user, db.groups.get(id)?.owner) or may_know(db, user, other?.owner) {
    return proof_only(true)
  }

  before = ask_for_group(db, user, asked, report_id)
  if other is some(row) { db.groups.put(id, row) } else { db.groups.remove(id) }
  after = ask_for_group(db, user, asked, report_id)
  proof_only(identical(before, after))
}

// A partner's row isn't `Private`, so the compiler doesn't guard its name, rates and budget.
pub fn others_terms_are_hidden(
  edit db: State,
  user: User,
  asked: Text,
  id: Text,
  other: Partner,
) -> ProofOnly<Bool> fails nothing {
  claim result

  if may_know(db, user, id) { return proof_only(true) }
  before = ask_for_terms(db, user, asked)
  db.partners.put(id, other)
  after = ask_for_terms(db, user, asked)
  proof_only(identical(before, after))
}

// A server that showed nothing would pass those. This says that the list has just the right plots.
pub fn lists_just_own_plots(db: State, user: User, now: Now, id: Text) -> Bool {
  claim if succeeds { result }

  plots.list(user, db, now).any(it => it.id == id) == may_know(db, user, db.plots.get(id)?.owner)
}

// This doesn't ask access.stet or roles.stet, or a mistake there would change the rule too.
pub fn may_know(db: State, user: User, owner: Text?) -> Bool {
  owner is not none and (user.role > 0 or db.placements.get(user.id) == owner)
}

fn ask_for_plot(
  db: State,
  user: User,
  now: Now,
  id: Text,
) -> (Outcome<Found<Plot>>, Outcome<ShownPlot>) {
  (outcome(() => access.plot(db, user, id)), outcome(() => plots.one(user, db, now, id)))
}

fn ask_for_group(
  db: State,
  user: User,
  id: Text,
  report_id: Text,
) -> (Outcome<Found<Group>>, Outcome<SavedFile>) {
  (
    outcome(() => access.group(db, user, id)),
    outcome(() => counts.photo_of(db, user, id, report_id)),
  )
}

fn ask_for_terms(db: State, user: User, id: Text) -> (Outcome<Partner>, Outcome<account.Me>) {
  (outcome(() => access.partner(db, user, id)), outcome(() => account.me(user, db)))
}

// A refusal can give a secret away too.
type Outcome<T> = replied(T) | refused(CallError) | failed(error.Error)

fn outcome<T>(ask: fn() -> T fails CallError | error.Error) -> Outcome<T> {
  reply = ask() catch failure {
    match failure {
      CallError(refusal) => return :refused(refusal)
      error.Error(cause) => return :failed(cause)
    }
  }

  :replied(reply)
}
