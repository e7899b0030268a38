// The officers' list of accounts. For anyone else the query is refused, and they get the error
// page.
import fields
import icons { Icon }
import extra/data_table { DataTable, column }
import widgets/menus { Menu, MenuItem }
import ../../src/account
import ../../src/people { Person }
import ../../src/roles { Role }
import ./layout { Shell }
import ./marks { Mark, MarkBadge, labels_of }
import ./people_forms { InviteDialog, PlaceDialog }
import ../../src/partners

data PersonRow {
  name: Text,
  email: Text,
  role: Text,
  partner: Text,
  marks: List<Mark>,
  shown: PersonWording,
  person: Person,
}

// The cells draw these, and the search reads them.
data PersonWording { employer: Text, marks: Text }

PersonRow is fields.Fields

fn PersonRow.new(person: Person) -> PersonRow {
  Person { name, email, role, partner_name, .. } = person
  marks = marks_of(person)
  PersonRow {
    name,
    email,
    role: role.name,
    partner: partner_name,
    shown: PersonWording { employer: employer_text(person), marks: labels_of(marks) },
    marks,
    person,
  }
}

fn marks_of(person: Person) -> List<Mark> {
  var marks = List<Mark>()
  if person.is_invited { marks.push(:invited) }
  if person.is_disabled { marks.push(:disabled) }
  marks
}

fn employer_text(person: Person) -> Text {
  if person.role is not :partner { return "The program" }
  if person.partner_id is none { "Not placed" } else { person.partner_name }
}

view PeopleScreen() at "/people" in Shell {
  live everyone = await Server.people.list()
  live choices = await Server.partners.list()
  live me = await Server.account.me()
  live columns = [
    column("name", "Name", also_shows: ["email", "shown"]),
    column("role", "Role", filter: true),
    column("partner", "Works for"),
    data_table.actions_column("Changes"),
  ]
  live table = data_table.table(
    @everyone.map(it => PersonRow(it)),
    row => row.email,
    @columns,
    default_sort: "name",
  )
  var is_inviting = false
  var placing_id: Text? = none

  <title>"People"</title>
  <header>
    <hgroup><h1>"People"</h1><p>"Who can sign in, and whose plots they see."</p></hgroup>
    <button class="primary" on.click={@is_inviting = true}>
      <Icon name={icons.user_plus}/>"Invite someone"
    </button>
  </header>
  <DataTable table={@table} label="People">
    view cell(row, field) {
      match field {
        "name" => <div class="titled">{row.name}<small>{row.email}</small></div>
        "role" => <RoleBadges row={row}/>
        "partner" => <Employer row={row}/>
        else => <PersonMenu
          person={row.person}
          is_admin={@me.is_admin}
          on.place={@placing_id = row.person.id}
        />
      }
    }
  </DataTable>
  if @is_inviting {
    <InviteDialog choices={@choices} is_admin={@me.is_admin} on.close={@is_inviting = false}/>
  }
  if @everyone.first_where(it => it.id == @placing_id) is some(person) {
    <PlaceDialog choices={@choices} person={person} on.close={@placing_id = none}/>
  }
}

view RoleBadges(row: PersonRow) {
  <div class="row">
    <span class="badge" class.primary={row.person.role is not :partner}>{row.role}</span>
    for mark in row.marks { <MarkBadge mark={mark}/> }
  </div>
}

view Employer(row: PersonRow) {
  if row.person.role is not :partner {
    <span class="muted">{row.shown.employer}</span>
  } else if row.person.partner_id is none {
    <span class="status warning">{row.shown.employer}</span>
  } else {
    "{row.shown.employer}"
  }
}

view PersonMenu(person: Person, is_admin: Bool, on.place) {
  if person.may_change {
    <Menu class="ghost icon" aria-label="Change {person.email}">
      view label() { <Icon name={icons.ellipsis}/> }
      if person.role is :partner {
        <MenuItem on.click={on.place()}>"Choose their partner"</MenuItem>
      }
      for role in Role.all.filter(it => is_admin and it != person.role) key role {
        <MenuItem on.click={await Server.people.set_role(person.id, role)}>
          "Make {role.name}"
        </MenuItem>
      }
      <MenuItem on.click={await Server.people.set_disabled(person.id, not person.is_disabled)}>
        if person.is_disabled { "Enable" } else { "Disable" }
      </MenuItem>
      if person.is_invited {
        <MenuItem on.click={await Server.people.withdraw(person.id)}>
          "Withdraw the invitation"
        </MenuItem>
      }
    </Menu>
  }
}
