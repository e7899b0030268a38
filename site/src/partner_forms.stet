// The dialogs in which an officer adds a partner, or changes its name, rates or budget.
import editing { Draft }
import ../../src/partners
import ../../share/details { PartnerDetails }
import ./forms { Field, FormButtons, FormDialog }

pub view NewPartnerDialog(on.close) {
  var draft = Draft<PartnerDetails>.blank()

  <FormDialog title="New partner" on.close={on.close()}>
    // A form with a draft needs a key. A new partner has no id yet, so any constant will do.
    <form
      edits={edit @draft}
      key={1}
      on.submit={
        _ = await Server.partners.add(form)
        on.close()
      }
    >
      <PartnerFields partner={edit @draft}/>
      <FormButtons on.cancel={on.close()}/>
    </form>
  </FormDialog>
}

pub view EditPartnerDialog(id: Text, partner: PartnerDetails, on.close) {
  var draft = Draft.of(partner)

  <FormDialog title="Edit the partner" on.close={on.close()}>
    <form
      edits={edit @draft}
      key={id}
      on.submit={
        await Server.partners.update(id, form)
        on.close()
      }
    >
      <PartnerFields partner={edit @draft}/>
      <FormButtons on.cancel={on.close()}/>
    </form>
  </FormDialog>
}

view PartnerFields(edit partner: Draft<PartnerDetails>) {
  <Field label="Name" value={edit @partner.name} required autofocus/>
  <Field label="Region" value={edit @partner.region}/>
  <fieldset>
    <legend>"Dollars for each living tree"</legend>
    <div class="side-by-side">
      <Field label="1st birthday" inputmode="decimal" value={edit @partner.rates.first} required/>
      <Field label="2nd birthday" inputmode="decimal" value={edit @partner.rates.second} required/>
      <Field label="3rd birthday" inputmode="decimal" value={edit @partner.rates.third} required/>
    </div>
    <small class="muted">
      "Trees that are already recorded keep the rates that they had, unless you raise them on their plot."
    </small>
  </fieldset>
  <Field
    label="Budget"
    hint="One total in dollars, for all time. Leave it blank for no ceiling."
    inputmode="decimal"
    value={edit @partner.budget}
  />
}
