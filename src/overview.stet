// The totals, curves and next counts for the first screen.
import unicode
import server/backend { Now, User }
import ../share/funds { Funds }
import ../share/survival { Curve, pooled }
import ../share/totals { Totals }
import ./access
import ./milestones { Milestone }
import ./portfolio { Entry, ShownGroup, ShownPlot }
import ./state { State }

// What groups are pooled by.
pub type Facet = planting | partner | plot | species | year

// The curves that rest on the most trees come first.
pub data Comparison { facet: Facet, curves: List<Curve> }

pub data Overview {
  totals: Totals,
  unapproved: Int,  // how many groups are left out of everything else here
  funds: Funds?,    // if it's of one partner
  next_counts: List<Entry>,
  comparisons: List<Comparison>,
}

// This covers all the plots that the user may see, or just one partner's among those.
export query summary(user: User, db: State, now: Now, partner_id: Text?) -> Overview {
  claim if succeeds and db.pays_only_earnings() { result.totals.are_sound() }

  plots =
    portfolio.plots(db, user, now).filter(it => partner_id is none or it.partner_id == partner_id)
  whose = partner_id else access.own_partner(db, user)
  Overview {
    totals: Totals.of(plots.map(plot => plot.totals)),
    unapproved: plots.sum(plot => plot.groups.count(it => it.approval is not :approved)),
    funds: if whose is some(id) { access.funds(db, user, id) } else { none },
    next_counts: next_counts(plots),
    comparisons: Facet.all.map(facet => Comparison { facet, curves: curves_by(facet, plots) }),
  }
}

const most_upcoming = 5

// Every count that's needed now, the most pressing first, and then the next few that will be.
fn next_counts(plots: [ShownPlot]) -> List<Entry> {
  var entries = plots.flat_map(plot => {
    plot.groups.flat_map(group => to_count(group.milestones).map(it => plot.entry(group, it)))
  })

  entries.sort_by(it => (Int(it.milestone.stage), it.milestone.date))
  needed = entries.count(it => it.milestone.stage.needs_count)
  entries.truncate(min(entries.size, needed + most_upcoming))
  entries
}

// The birthdays of one group that need a count, or if none does, the next that will.
fn to_count(milestones: [Milestone]) -> List<Milestone> {
  if milestones.any(it => it.stage is :waiting) { return [] }
  needed = milestones.filter(it => it.stage.needs_count)
  if not needed.is_empty() { return needed }
  [milestones.first_where(it => it.stage is :upcoming) else return []]
}

fn curves_by(facet: Facet, plots: [ShownPlot]) -> List<Curve> {
  var pools = Map<Text, List<Curve>>()
  for plot in plots {
    for group in plot.groups {
      if group.curve.points.is_empty() { continue }
      (key, label) = pool_of(facet, plot, group)
      pools.get_or_insert(key, []).push(Curve { ..group.curve, label })
    }
  }

  largest_first = pools.values().sorted_by(pool => -pool.sum(curve => curve.points[0].planted))
  largest_first.map(pool => Curve {
    label: pool[0].label,
    is_replacement: facet is :planting and pool[0].is_replacement,
    points: pooled(pool),
  })
}

// Returns the key and the label of a group's pool. Two partners may give their plots the same name,
// and one species may be typed in several ways.
fn pool_of(facet: Facet, plot: ShownPlot, group: ShownGroup) -> (Text, Text) {
  label: Text = match facet {
    :planting => if group.replaces is none { "First plantings" } else { "Replacements" }
    :partner => plot.partner_name
    :plot => plot.details.name
    :species => group.planting.species
    :year => "Planted in {group.planting.planted_on.year}"
  }

  (if facet is :plot { plot.id } else { unicode.name_key(label) }, label)
}
