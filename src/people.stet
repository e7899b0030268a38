// What officers and admins do to other people's accounts. Each can change those of a lower rank,
// and admins can also demote or disable each other. Nobody can change their own, so an admin is
// always left.
//
// Nothing here sets a password or an address, since whoever can do that can sign in as anyone, and
// read what's private to them. People choose their own passwords, by a link that's mailed to them.
import calls { Edit }
import server/backend { After, Staff, Tx, User }
import server/members
import server/password_reset
import ./account
import ./account_mail
import ./roles
import ./roles { Role }
import ./state { database, State }
import ../share/words { Name }
import ./access

// If the role went to whoever joined first, a stranger could take over a new server. If no admin
// can sign in, a new ADMIN_EMAIL adds another, who can then disable the old ones.
pub fn add_first_admin() {
  members.add_admin_from_env_with(
    "ADMIN_EMAIL",
    "ADMIN_PASSWORD",
    database,
    Role.admin.rank(),
    (draft, admin) => { draft.state.names.insert(admin.id, "Admin") },
  )
}

pub data Person {
  key id: Text,
  name: Text,
  email: Text,
  role: Role,
  partner_id: Text?,
  partner_name: Text,
  is_invited: Bool,
  is_disabled: Bool,
  may_change: Bool,
}

export query list(staff: Staff) -> List<Person> {
  db = database.state()
  database.members().list().items.map(member => Person {
    id: member.id,
    name: account.name_of(db, member.id),
    email: member.name,
    role: roles.with_rank(member.role),
    partner_id: db.placements.get(member.id),
    partner_name: partner_name_of(db, member.id) else "",
    is_invited: member.invited,
    is_disabled: member.disabled,
    may_change: member.role < staff.role
      or (member.role == staff.role and staff.role >= Role.admin.rank() and member.id != staff.id),
  })
}

fn partner_name_of(db: State, user_id: Str) -> Text? {
  db.partners.get(try db.placements.get(user_id))?.details.name
}

// Adds a member, and mails them a link. Until they've used it, inviting them again sends a new one.
// Checking the mail settings needs a port, which a transaction can't use. So this returns `After`,
// and Invitation's `save` is the transaction. That returns their id.
export mutation invite(
  _: Staff,
  name: Name,
  email: Text,
  role: Role,
  partner_id: Text? = none,
) -> After<Invitation, Text> {
  account_mail.check_can_send()
  After(Invitation { name, email, role, partner_id })
}

data Invitation { name: Name, email: Text, role: Role, partner_id: Text? }

Invitation is backend.Change {
  fn save(self, staff: Staff, edit db: State, edit tx: Tx) -> Text {
    if @role is not :partner { roles.check_at_least(staff.role, :admin) }
    member = password_reset.invite(edit tx, @email, members.as_staff(staff), database)
    members.set_role(edit tx, member.id, @role.rank(), members.as_staff(staff), database)
    db.names.put(member.id, @name)
    set_placement(staff, edit db, tx, member.id, @partner_id)
    member.id
  }
}

pub data Placement { partner_id: Text? }

// Lets someone see a partner's plots and report for it. With none, they see no partner's.
export mutation place(
  staff: Staff,
  edit db: State,
  edit tx: Tx,
  id: Text,
  change: Edit<Placement>,
) -> Placement {
  if not db.names.has(id) { fail calls.not_found("There's no such person.") }
  placement = change.over(Placement { partner_id: db.placements.get(id) })
  set_placement(staff, edit db, tx, id, placement.partner_id)
  placement
}

fn set_placement(staff: Staff, edit db: State, tx: Tx, user_id: Str, partner_id: Text?) {
  if partner_id is some(id) {
    if tx.members.get(user_id)?.role != Role.partner.rank() {
      fail calls.invalid("An officer can't be placed with a partner.")
    }

    _ = access.partner(db, User.of_staff(staff), id)  // This refuses an id that's no partner's.
    db.placements.put(user_id, id)
  } else {
    db.placements.remove(user_id)
  }
}

// Removes someone who hasn't accepted, which ends their link and frees their address.
export mutation withdraw(staff: Staff, edit db: State, edit tx: Tx, id: Text) {
  members.withdraw_invitation(edit tx, id, members.as_staff(staff), database)
  db.names.remove(id)
  db.placements.remove(id)
}

// A new role ends their placement, so whoever is demoted sees no partner until they're placed.
export mutation set_role(staff: Staff, edit db: State, edit tx: Tx, id: Text, role: Role) {
  roles.check_at_least(staff.role, :admin)
  if tx.members.get(id)?.role != role.rank() { db.placements.remove(id) }
  members.set_role(edit tx, id, role.rank(), members.as_staff(staff), database)
}

// For someone who has left. They're signed out and can't sign in, and their rows stay.
export mutation set_disabled(
  staff: Staff,
  edit _db: State,
  edit tx: Tx,
  id: Text,
  is_disabled: Bool,
) {
  if is_disabled {
    members.disable(edit tx, id, members.as_staff(staff), database)
  } else {
    members.enable(edit tx, id, members.as_staff(staff), database)
  }
}
