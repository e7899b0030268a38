// The list of plots: a partner's own, or every partner's for an officer.
import fields
import icons { Icon }
import extra/data_table { DataTable, column }
import ../../share/money { Usd }
import ../../share/totals { Totals }
import ../../src/account
import ../../src/plots { ListedPlot }
import ./figures { StageBadge }
import ./layout { Shell }
import ./marks { Mark, MarkBadge, labels_of }
import ./plot_forms { NewPlotDialog }
import ./wording { dollars }

data PlotRow {
  name: Text,
  place: Text,
  partner: Text,
  planted: Int,
  standing: Int,
  earned: Usd,
  attainable: Usd,
  status: Text,
  marks: List<Mark>,
  shown: PlotWording,
  plot: ListedPlot,
}

// The cells draw these, and the search reads them.
data PlotWording { planted: Text, standing: Text, earned: Text, attainable: Text, marks: Text }

PlotRow is fields.Fields

fn PlotRow.new(plot: ListedPlot) -> PlotRow {
  Totals { planted, standing, earned, attainable, .. } = plot.totals
  marks = marks_of(plot)
  PlotRow {
    name: plot.details.name,
    place: plot.details.place,
    partner: plot.partner_name,
    planted,
    standing,
    earned,
    attainable,
    status: plot.stage?.label else if marks.is_empty() { "Not planted" } else { "Not approved" },
    shown: PlotWording {
      planted: planted.with_commas(),
      standing: standing.with_commas(),
      earned: dollars(earned),
      attainable: dollars(attainable),
      marks: labels_of(marks),
    },
    marks,
    plot,
  }
}

// A plot is only marked for a planting that isn't approved.
fn marks_of(plot: ListedPlot) -> List<Mark> {
  var marks = List<Mark>()
  if plot.has_returned_planting { marks.push(:planting_returned) }
  if plot.has_awaiting_planting { marks.push(:awaiting_approval) }
  marks
}

view PlotsScreen() at "/plots" in Shell {
  live me = await Server.account.me()
  live listed = await Server.plots.list()
  live columns = [
    column("name", "Plot", cell_class: "wrap", also_shows: ["place", "shown"]),
    column(
      "partner",
      "Partner",
      filter: @me.is_officer,
      hidden: not @me.is_officer,
      cell_class: "wrap",
    ),
    column("planted", "Planted"),
    column("standing", "Standing"),
    column("earned", "Earned"),
    column("attainable", "Could still earn"),
    column("status", "Status", filter: true),
  ]
  live table = data_table.table(
    @listed.map(it => PlotRow(it)),
    row => row.plot.id,
    @columns,
    default_sort: "name",
  )
  var is_adding = false

  <title>"Plots"</title>
  <header>
    <hgroup>
      <h1>"Plots"</h1><p>"The trees that stood at each group's latest accepted count."</p>
    </hgroup>
    if @me.partner is not none {
      <button class="primary" on.click={@is_adding = true}>
        <Icon name={icons.plus}/>"Add a plot"
      </button>
    }
  </header>
  <DataTable table={@table} label="Plots" empty="There are no plots yet.">
    view cell(row, field) { <PlotCell row={row} field={field}/> }
  </DataTable>
  if @is_adding { <NewPlotDialog on.close={@is_adding = false}/> }
}

view PlotCell(row: PlotRow, field: Str) {
  match field {
    "name" => <div class="titled">
      <a class="row-link" href="/plots/{row.plot.id}">{row.name}</a><small>{row.place}</small>
      for mark in row.marks { <MarkBadge mark={mark}/> }
    </div>
    "partner" => "{row.partner}"
    "planted" => "{row.shown.planted}"
    "standing" => "{row.shown.standing}"
    "earned" => "{row.shown.earned}"
    "attainable" => "{row.shown.attainable}"
    else => {
      if row.plot.stage is some(stage) {
        <StageBadge stage={stage}/>
      } else {
        <span class="muted">{row.status}</span>
      }
    }
  }
}
