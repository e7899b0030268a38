// The dialogs in which a partner adds a plot, or renames one.
import editing { Draft }
import router
import ../../share/details { PlotDetails }
import ../../src/plots
import ./forms { Field, FormButtons, FormDialog }

pub view NewPlotDialog(on.close) {
  var draft = Draft<PlotDetails>.blank()

  <FormDialog title="New plot" on.close={on.close()}>
    // A form with a draft needs a key. A new plot has no id yet, so any constant will do.
    <form
      edits={edit @draft}
      key={1}
      on.submit={
        id = await Server.plots.add(form)
        router.push("/plots/{id}")
      }
    >
      <PlotFields plot={edit @draft}/>
      <FormButtons on.cancel={on.close()}/>
    </form>
  </FormDialog>
}

pub view EditPlotDialog(id: Text, details: PlotDetails, on.close) {
  var draft = Draft.of(details)

  <FormDialog title="Name and place" on.close={on.close()}>
    <form
      edits={edit @draft}
      key={id}
      on.submit={
        await Server.plots.update(id, form)
        on.close()
      }
    >
      <PlotFields plot={edit @draft}/>
      <FormButtons on.cancel={on.close()}/>
    </form>
  </FormDialog>
}

view PlotFields(edit plot: Draft<PlotDetails>) {
  <Field label="Name" value={edit @plot.name} required autofocus/>
  <Field label="Where it is" hint="A village, a landmark or coordinates." value={edit @plot.place}/>
}
