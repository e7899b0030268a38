// The dialogs in which a partner records a planting or replacements, or corrects one.
import editing { Draft }
import ../../share/details { Planting }
import ../../src/plantings
import ../../src/portfolio { ShownGroup }
import ./forms { Field, FormButtons, FormDialog }

// `replaced` is the group whose gaps are being filled, if any.
pub view NewPlantingDialog(plot_id: Text, replaced: ShownGroup? = none, on.close) {
  live title = replaced.map(it => "Replacements for Group {it.number}") else "New planting"
  var draft = Draft<Planting>.blank().preset((edit new) => {
    if replaced is some(older) { new.species.set(older.planting.species) }
  })

  <FormDialog title={@title} on.close={on.close()}>
    <form
      edits={edit @draft}
      key={replaced?.id else plot_id}
      on.submit={
        _ = await Server.plantings.record(plot_id, replaced?.id, form)
        on.close()
      }
    >
      <p class="muted">
        if replaced is some(older) {
          "{gaps_text(older)} These trees form a new group, with birthdays of their own."
        } else {
          "Record trees that were planted together. If they take the place of dead ones, use “Fill gaps” on that group instead."
        }
      </p>
      <PlantingFields planting={edit @draft}/>
      <FormButtons on.cancel={on.close()}/>
    </form>
  </FormDialog>
}

fn gaps_text(group: ShownGroup) -> Text {
  gaps = group.totals.planted - group.totals.standing
  "Accepted counts have shown {gaps.with_noun("gap", "gaps")}, and you've replanted {group.replanted.with_commas()}."
}

pub view CorrectPlantingDialog(group: ShownGroup, on.close) {
  var draft = Draft.of(group.planting)

  <FormDialog title="Correct Group {group.number}" on.close={on.close()}>
    <form
      edits={edit @draft}
      key={group.id}
      on.submit={
        await Server.plantings.correct(group.id, form)
        on.close()
      }
    >
      <p class="muted">"A corrected planting has to be approved before it takes a count."</p>
      <PlantingFields planting={edit @draft}/>
      <FormButtons on.cancel={on.close()}/>
    </form>
  </FormDialog>
}

view PlantingFields(edit planting: Draft<Planting>) {
  <Field label="Species" value={edit @planting.species} required autofocus/>
  <div class="side-by-side">
    <Field label="Trees planted" inputmode="numeric" value={edit @planting.trees} required/>
    <Field label="Planted on" type="date" value={edit @planting.planted_on} required/>
  </div>
}
