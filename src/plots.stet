// The pieces of land that partners plant.
import calls { Edit, Seen }
import unicode
import server/backend { Now, Tx, User }
import server/private_rows { Private }
import ../share/details { PlotDetails }
import ./access
import ./state { Plot, State }
import ../share/stage { Stage }
import ../share/totals { Totals }
import ./portfolio { ShownPlot }

// `stage` is the most pressing of its birthdays' that's true of the whole plot, or none if it has
// no approved group.
pub data ListedPlot {
  key id: Text,
  details: PlotDetails,
  partner_name: Text,
  totals: Totals,
  stage: Stage?,
  has_awaiting_planting: Bool,
  has_returned_planting: Bool,
}

export query list(user: User, db: State, now: Now) -> List<ListedPlot> {
  // A plot with a tree standing never says "No trees left".
  claim if succeeds {
    every it in result {
      if it.totals.standing > 0 { it.stage != :ended }
    }
  }

  portfolio.plots(db, user, now).map(plot => {
    ShownPlot { id, details, partner_name, totals, .. } = plot
    ListedPlot {
      id,
      details,
      partner_name,
      totals,
      stage: most_pressing_stage(plot),
      has_awaiting_planting: plot.groups.any(it => it.approval is :awaiting),
      has_returned_planting: plot.groups.any(it => it.approval is :returned(_)),
    }
  })
}

fn most_pressing_stage(plot: ShownPlot) -> Stage? {
  // It's the stage of one of the plot's birthdays, and hides none that's more pressing.
  claim if result is some(stage) {
    any group in plot.groups {
      any it in group.milestones { it.stage == stage }
    }
  }

  claim every group in plot.groups {
    every it in group.milestones {
      (it.stage is :ended and plot.totals.standing > 0)
        or (result is some(stage) and Int(stage) <= Int(it.stage))
    }
  }

  Stage.all.first_where(stage => {
    // One group may have died out while another stands.
    if stage is :ended and plot.totals.standing > 0 { return false }
    plot.groups.any(group => group.milestones.any(it => it.stage == stage))
  })
}

export query one(user: User, db: State, now: Now, id: Text) -> ShownPlot {
  portfolio.plot(db, user, id, now)
}

export mutation add(user: User, edit db: State, edit tx: Tx, details: PlotDetails) -> Text {
  (id, partner_id) = (tx.new_id(), access.reporting_for(db, user))

  // A placement's partner always exists, but a proof starts from any rows at all. This shows it
  // that the new plot has one.
  _ = access.partner(db, user, partner_id)
  check_name_is_free(db, user, id, details.name)
  db.plots.insert(id, Private(partner_id, Plot { details }))
  id
}

export mutation update(
  user: User,
  edit db: State,
  id: Text,
  change: Edit<PlotDetails>,
) -> PlotDetails {
  plot = access.own_plot(db, user, id)
  details = change.over(plot.row.details)
  check_name_is_free(db, user, id, details.name)
  db.plots.put(id, Private(plot.partner_id, Plot { details }))
  details
}

export mutation remove(user: User, edit db: State, id: Text, seen: Seen<PlotDetails>) {
  seen.check_unchanged(access.own_plot(db, user, id).row.details)
  if db.has_groups(id) {
    fail calls.invalid("Trees have been recorded on this plot, so it can't be removed.")
  }

  history = access.removed_groups_on(db, user, id)
  if history.any(it => it.row.group.has_returns()) {
    fail calls.invalid(
      "This plot's history has a returned count or planting, so it can't be removed."
    )
  }

  if history.any(it => not it.row.group.raises.is_empty()) {
    fail calls.invalid("This plot's history has a raise, so it can't be removed.")
  }

  spec earlier = db.removed_groups
  for removed in history {
    // So far, the loop has only dropped groups that may go with this plot.
    invariant every key: Text {
      db.removed_groups.row(key) == earlier.row(key)
        or (db.removed_groups.row(key) is none
          and state.may_be_erased_with_plot(earlier.row(key), id))
    }

    db.removed_groups.remove(removed.id)
  }

  if db.has_removed_groups(id) { panic("a plot's removed groups are all its own partner's") }
  db.plots.remove(id)
}

// Only the partner's own plots are compared, or a refusal would give away another's.
fn check_name_is_free(db: State, user: User, id: Str, name: Str) {
  for plot in access.plots(db, user) {
    if plot.id != id and unicode.name_key(plot.row.details.name) == unicode.name_key(name) {
      fail calls.invalid("You already have a plot with that name.", field: "name")
    }
  }
}
