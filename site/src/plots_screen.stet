// The list of plots: a partner's own, or every partner's for an officer.
import fields
import icons { Icon }
import extra/data_table { DataTable, column }
import ../../share/money { Usd }
import ../../share/totals { Totals }
import ../../src/account
import ../../src/plots { ListedPlot }
import ./figures { ApprovalBadge, StageBadge }
import ./layout { Shell }
import ./plot_forms { NewPlotDialog }
import ./wording { approval_mark, dollars }

data PlotRow {
  name: Text,
  place: Text,
  partner: Text,
  planted: Int,
  standing: Int,
  earned: Usd,
  attainable: Usd,
  status: Text,
  as_shown: Text,  // its figures and marks as the cells write them, for the search
  plot: ListedPlot,
}

PlotRow is fields.Fields

fn PlotRow.new(plot: ListedPlot) -> PlotRow {
  has_unapproved = plot.has_awaiting_planting or plot.has_returned_planting
  PlotRow {
    name: plot.details.name,
    place: plot.details.place,
    partner: plot.partner_name,
    planted: plot.totals.planted,
    standing: plot.totals.standing,
    earned: plot.totals.earned,
    attainable: plot.totals.attainable,
    status: plot.stage?.label else if has_unapproved { "Not approved" } else { "Not planted" },
    as_shown: as_shown(plot),
    plot,
  }
}

fn as_shown(plot: ListedPlot) -> Text {
  Totals { planted, standing, earned, attainable, .. } = plot.totals
  var texts: List<Text> = [
    planted.with_commas(),
    standing.with_commas(),
    dollars(earned),
    dollars(attainable),
  ]
  if plot.has_returned_planting { texts.push(approval_mark(true)) }
  if plot.has_awaiting_planting { texts.push(approval_mark(false)) }
  texts.join(" ")
}

view PlotsScreen() at "/plots" in Shell {
  live me = await Server.account.me()
  live listed = await Server.plots.list()
  live columns = [
    column("name", "Plot", cell_class: "wrap", also_shows: ["place", "as_shown"]),
    column(
      "partner",
      "Partner",
      filter: @me.is_officer,
      hidden: not @me.is_officer,
      cell_class: "wrap",
    ),
    column("planted", "Planted"),
    column("standing", "Standing"),
    column("earned", "Earned"),
    column("attainable", "Could still earn"),
    column("status", "Status", filter: true),
  ]
  live table = data_table.table(
    @listed.map(it => PlotRow(it)),
    row => row.plot.id,
    @columns,
    default_sort: "name",
  )
  var is_adding = false

  <title>"Plots"</title>
  <header>
    <hgroup>
      <h1>"Plots"</h1><p>"The trees that stood at each group's latest accepted count."</p>
    </hgroup>
    if @me.partner is not none {
      <button class="primary" on.click={@is_adding = true}>
        <Icon name={icons.plus}/>"Add a plot"
      </button>
    }
  </header>
  <DataTable table={@table} label="Plots" empty="There are no plots yet.">
    view cell(row, field) { <PlotCell row={row} field={field}/> }
  </DataTable>
  if @is_adding { <NewPlotDialog on.close={@is_adding = false}/> }
}

view PlotCell(row: PlotRow, field: Str) {
  match field {
    "name" => <div class="titled">
      <a class="row-link" href="/plots/{row.plot.id}">{row.name}</a><small>{row.place}</small>
      if row.plot.has_returned_planting { <ApprovalBadge is_returned={true}/> }
      if row.plot.has_awaiting_planting { <ApprovalBadge is_returned={false}/> }
    </div>
    "partner" => "{row.partner}"
    "planted" => "{row.planted.with_commas()}"
    "standing" => "{row.standing.with_commas()}"
    "earned" => "{dollars(row.earned)}"
    "attainable" => "{dollars(row.attainable)}"
    else => {
      if row.plot.stage is some(stage) {
        <StageBadge stage={stage}/>
      } else {
        <span class="muted">{row.status}</span>
      }
    }
  }
}
