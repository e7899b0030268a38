// What the server saves, and the rules that it follows. Rows are held in memory, and each change is
// synced to a log on disk before the reply is sent.
import server/members
import server/saved_state
import server/store
import ./roles { Role }
import ../share/details { PartnerDetails }
import ../share/words { Name }

// An organization that plants trees. A new group of its trees gets its current rates.
pub data Partner { details: PartnerDetails }

pub type State {
  // By user id. Show these to others, and not email addresses.
  pub names: store.Table<Text, Name> = store.Table(),
  pub partners: store.Table<Text, Partner> = store.Table(),  // by id
  // The id of the partner that each person works for, by user id.
  pub placements: store.Table<Text, Text> = store.Table(),
}

pub State is store.Tables

pub const database = saved_state.Database<State>.new()

// Users sign in with an email address that they've shown is theirs. Their session is in a cookie.
pub const store_options: saved_state.Options = saved_state.Options {
  members: members.Options {
    token_transport: :cookie,
    names: :confirmed_emails,
    // So that an admin who leaves can be removed by another. Any admin can then demote or disable
    // the rest, so say that in your README.
    top_role: Role.admin.rank(),
  },
}

pub State is saved_state.Stored {
  keeps_members = true
  keeps_jobs = true
  staff_role = Role.officer.rank()  // The lowest rank for an export that takes `Staff`.

  // This runs after every change, whichever mutation, job or sign-up made it. If a rule is broken,
  // nothing is saved. To add a rule, copy one of these, and test it in state.tests.
  fn rules(before: State, after: State, edit tx: saved_state.Tx) {
    // A new table won't compile until it's listed here. Give it a rule, or write `name: _`.
    State { names, partners, placements } = after
    is_officer = tx.role >= Role.officer.rank()

    only_own_name = names.all_changes(before.names, (member_id, _, _) => member_id == tx.user_id)
    tx.guard_rule("only an officer can set someone else's name", only_own_name or is_officer)

    same_partners = partners.all_changes(before.partners, (_, _, _) => false)
    kept_partners =
      tx.keeps_rule("only an officer sets a partner's rates", same_partners or is_officer)
    proved require kept_partners

    same_placements = placements.all_changes(before.placements, (_, _, _) => false)
    kept_placements =
      tx.keeps_rule("only an officer places someone with a partner", same_placements or is_officer)
    proved require kept_placements
  }
}
