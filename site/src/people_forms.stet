// The dialogs in which an officer invites someone, or places them with a partner.
import editing { Draft }
import widgets/toasts
import ../../src/partners { ListedPartner }
import ../../src/people { Person, Placement }
import ../../src/roles { Role }
import ./forms { Field, FormButtons, FormDialog }

pub view InviteDialog(choices: [ListedPartner], is_admin: Bool, on.close) {
  var is_for_partner = true

  <FormDialog title="New invitation" on.close={on.close()}>
    <form
      on.submit={
        _ = await Server.people.invite(form)
        toasts.show("The invitation is on its way.", kind: :success)
        on.close()
      }
    >
      <Field label="Their name" name="name" required autocomplete="off" autofocus/>
      <Field label="Their email" name="email" type="email" required autocomplete="off"/>
      <label>
        "Their role"
        <select name="role" on.change={@is_for_partner = value == "partner"}>
          for role in Role.all.filter(it => is_admin or it is :partner) key role {
            <option value={role}>{role.name}</option>
          }
        </select>
        if not @is_for_partner {
          <small>
            "Officers see every partner. An admin can also demote any other admin, including you."
          </small>
        }
      </label>
      if @is_for_partner { <PartnerSelect choices={choices} name="partner_id"/> }
      <FormButtons submit="Invite" on.cancel={on.close()}/>
    </form>
  </FormDialog>
}

pub view PlaceDialog(person: Person, choices: [ListedPartner], on.close) {
  var draft = Draft.of(Placement { partner_id: person.partner_id })

  <FormDialog title="Who does {person.name} work for?" on.close={on.close()}>
    <form
      edits={edit @draft}
      key={person.id}
      on.submit={
        await Server.people.place(person.id, form)
        on.close()
      }
    >
      <p class="muted">
        "{person.email} will see that partner's plots and grants, and report for it."
      </p>
      <PartnerSelect choices={choices} value={edit @draft.partner_id}/>
      <FormButtons on.cancel={on.close()}/>
    </form>
  </FormDialog>
}

view PartnerSelect(choices: [ListedPartner], ...select) {
  <label>
    "Their partner"
    <select ...>
      <option value="">"None"</option>
      for partner in choices {
        <option value={partner.id}>{partner.details.name}</option>
      }
    </select>
  </label>
}
