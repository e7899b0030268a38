// One plot, with its groups and their birthdays.
import calls
import icons { Icon }
import router
import widgets/dialog
import widgets/menus { Menu, MenuItem }
import widgets/tabs
import ../../src/account
import ../../src/plots
import ../../src/portfolio { ShownGroup, ShownPlot }
import ./figures { KeyFigures }
import ./group_card { GroupCard }
import ./layout { Shell }
import ./planting_forms { NewPlantingDialog }
import ./plot_forms { EditPlotDialog }
import ./line_chart { LineChart }
import ./survival_charts
import ../../src/history
import ./plot_history { PlotHistory }

view PlotScreen(id: Text) at "/plots/{id}" in Shell {
  live me = await Server.account.me()
  live plot = await Server.plots.one(id)
  live events = await Server.history.of_plot(id)
  live whereabouts = [@plot.partner_name, @plot.details.place].filter(it => not it.is_blank())
  live approved = @plot.groups.filter(it => it.approval is :approved)
  live is_removable = @plot.groups.is_empty()
    and not @events.any(it => it.deed is :returned(_, _) | :returned_planting(_, _) | :raised(_, _))

  <title>{@plot.details.name}</title>
  <header>
    <hgroup><h1>{@plot.details.name}</h1><p>{@whereabouts.join(" · ")}</p></hgroup>
    if not @me.is_officer { <PlotButtons plot={@plot} is_removable={@is_removable}/> }
  </header>
  if @plot.groups.is_empty() and @events.is_empty() {
    <div class="empty">
      <Icon name={icons.shovel}/>
      <p>"No trees have been recorded here yet."</p>
    </div>
  } else {
    <KeyFigures totals={@plot.totals}/>
    for group in @plot.groups {
      <GroupCard plot_id={id} group={group} is_officer={@me.is_officer}/>
    }
    if not @approved.is_empty() { <Survival groups={@approved}/> }
    <PlotHistory events={@events}/>
  }
}

type Axis = age | date

view Survival(groups: [ShownGroup]) {
  var axis = Axis.age

  <div class="card stack">
    <hgroup>
      <h2>"Survival"</h2>
      <p>"Each dot is a planting or an accepted count. Dashed lines are replacements."</p>
    </hgroup>
    <tabs.Tabs
      id="axis"
      aria-label="Draw the curves"
      items={Axis.all}
      selected={@axis}
      on.select={@axis = value}
    >
      view label(choice) { "By {choice.name}" }
    </tabs.Tabs>
    <tabs.Panel id="axis">
      match @axis {
        :age => <LineChart chart={survival_charts.by_age(groups.map(it => it.curve))}/>
        :date => <LineChart chart={survival_charts.by_date(groups)}/>
      }
    </tabs.Panel>
  </div>
}

view PlotButtons(plot: ShownPlot, is_removable: Bool) {
  live decision = calls.deciding_on(plot.details)
  var is_planting = false
  var is_editing = false

  action remove() {
    skip if running

    if await dialog.confirm("Remove {plot.details.name}?", accept: "Remove", is_destructive: true) {
      await Server.plots.remove(plot.id, @decision.seen)
      router.replace("/plots")
    }
  }

  <div class="row">
    <button class="primary" on.click={@is_planting = true}>
      <Icon name={icons.shovel}/>"Record a planting"
    </button>
    <Menu class="ghost icon" aria-label="Change the plot">
      view label() { <Icon name={icons.ellipsis}/> }
      <MenuItem on.click={@is_editing = true}>"Edit its name or place"</MenuItem>
      if is_removable { <MenuItem on.click={remove()}>"Remove the plot"</MenuItem> }
    </Menu>
  </div>
  if @is_planting {
    <NewPlantingDialog plot_id={plot.id} on.close={@is_planting = false}/>
  }
  if @is_editing {
    <EditPlotDialog id={plot.id} details={plot.details} on.close={@is_editing = false}/>
  }
}
