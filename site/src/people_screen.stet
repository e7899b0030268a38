// The officers' list of accounts. For anyone else the query is refused, and they get the error
// page.
import fields
import icons { Icon }
import extra/data_table { DataTable, column }
import widgets/menus { Menu, MenuItem }
import ../../src/account
import ../../src/people { Person }
import ../../src/roles { Role }
import ./layout { Shell }
import ./people_forms { InviteDialog, PlaceDialog }
import ../../src/partners

data PersonRow {
  name: Text,
  email: Text,
  role: Text,
  partner: Text,
  as_shown: Text,  // its marks as the cells write them, for the search
  person: Person,
}

PersonRow is fields.Fields

fn PersonRow.new(person: Person) -> PersonRow {
  Person { name, email, role, partner_name, .. } = person
  PersonRow {
    name,
    email,
    role: role.name,
    partner: partner_name,
    as_shown: as_shown(person),
    person,
  }
}

fn as_shown(person: Person) -> Text {
  var texts: List<Text> = [employer_text(person)]
  if person.is_invited { texts.push("invited") }
  if person.is_disabled { texts.push("disabled") }
  texts.join(" ")
}

fn employer_text(person: Person) -> Text {
  if person.role is not :partner { return "The program" }
  if person.partner_id is none { "Not placed" } else { person.partner_name }
}

view PeopleScreen() at "/people" in Shell {
  live everyone = await Server.people.list()
  live choices = await Server.partners.list()
  live me = await Server.account.me()
  live columns = [
    column("name", "Name", also_shows: ["email", "as_shown"]),
    column("role", "Role", filter: true),
    column("partner", "Works for"),
    data_table.actions_column("Changes"),
  ]
  live table = data_table.table(
    @everyone.map(it => PersonRow(it)),
    row => row.email,
    @columns,
    default_sort: "name",
  )
  var is_inviting = false
  var placing_id: Text? = none

  <title>"People"</title>
  <header>
    <hgroup><h1>"People"</h1><p>"Who can sign in, and whose plots they see."</p></hgroup>
    <button class="primary" on.click={@is_inviting = true}>
      <Icon name={icons.user_plus}/>"Invite someone"
    </button>
  </header>
  <DataTable table={@table} label="People">
    view cell(row, field) {
      match field {
        "name" => <div class="titled">{row.name}<small>{row.email}</small></div>
        "role" => <RoleBadges person={row.person}/>
        "partner" => <Employer person={row.person}/>
        else => <PersonMenu
          person={row.person}
          is_admin={@me.is_admin}
          on.place={@placing_id = row.person.id}
        />
      }
    }
  </DataTable>
  if @is_inviting {
    <InviteDialog choices={@choices} is_admin={@me.is_admin} on.close={@is_inviting = false}/>
  }
  if @everyone.first_where(it => it.id == @placing_id) is some(person) {
    <PlaceDialog choices={@choices} person={person} on.close={@placing_id = none}/>
  }
}

view RoleBadges(person: Person) {
  <div class="row">
    <span class="badge" class.primary={person.role is not :partner}>{person.role.name}</span>
    if person.is_invited { <span class="badge warning">"invited"</span> }
    if person.is_disabled { <span class="badge danger">"disabled"</span> }
  </div>
}

view Employer(person: Person) {
  if person.role is not :partner {
    <span class="muted">{employer_text(person)}</span>
  } else if person.partner_id is none {
    <span class="status warning">{employer_text(person)}</span>
  } else {
    "{person.partner_name}"
  }
}

view PersonMenu(person: Person, is_admin: Bool, on.place) {
  if person.may_change {
    <Menu class="ghost icon" aria-label="Change {person.email}">
      view label() { <Icon name={icons.ellipsis}/> }
      if person.role is :partner {
        <MenuItem on.click={on.place()}>"Choose their partner"</MenuItem>
      }
      for role in Role.all.filter(it => is_admin and it != person.role) key role {
        <MenuItem on.click={await Server.people.set_role(person.id, role)}>
          "Make {role.name}"
        </MenuItem>
      }
      <MenuItem on.click={await Server.people.set_disabled(person.id, not person.is_disabled)}>
        if person.is_disabled { "Enable" } else { "Disable" }
      </MenuItem>
      if person.is_invited {
        <MenuItem on.click={await Server.people.withdraw(person.id)}>
          "Withdraw the invitation"
        </MenuItem>
      }
    </Menu>
  }
}
