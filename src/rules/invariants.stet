// How the rows have to agree with one another, as `State.invariants` asks. A reference can be
// broken from either end, so each rule looks at both.
part of state

// Nothing removes a partner, so that's simply ruled out.
fn partners_exist(before: State, after: State) -> Bool {
  after.plots.all_new_values(before.plots, plot => plot.owner, id => after.partners.has(id))
    and after.placements.all_new_values(before.placements, id => id, id => after.partners.has(id))
    and after.partners.all_changes(before.partners, (_, _, new_row) => new_row is not none)
}

fn groups_are_on_own_plots(before: State, after: State) -> Bool {
  after.groups.all_new_values(
    before.groups,
    row => (row.owner, opened(row)?.plot_id),
    ((owner, plot_id)) => plot_id is some(id) and after.plots.get(id)?.owner == owner,
  )
    and after.plots.all_changes(before.plots, (id, old_row, new_row) => {
      old_row is none or old_row?.owner == new_row?.owner or not after.has_groups(id)
    })
}

// A history can only be read through its plot, so removing that would erase it too.
fn removed_groups_are_on_own_plots(before: State, after: State) -> Bool {
  after.removed_groups.all_new_values(
    before.removed_groups,
    row => (row.owner, opened(row)?.group.plot_id),
    ((owner, plot_id)) => plot_id is some(id) and after.plots.get(id)?.owner == owner,
  )
    and after.plots.all_changes(before.plots, (id, old_row, new_row) => {
      old_row is none or old_row?.owner == new_row?.owner or not after.has_removed_groups(id)
    })
}

// A budget can only be exceeded by changing it, or by having a group commit more.
fn budgets_are_kept(before: State, after: State) -> Bool {
  after.partners.all_changes(before.partners, (id, _, _) => after.is_within_budget(id))
    and after.groups.all_changes(before.groups, (_, old_row, new_row) => {
      (some(stored), some(later)) = (new_row, opened(new_row)) else return true
      has_grown = match opened(old_row) {
        some(earlier) if old_row?.owner == stored.owner => later.commits_more_than(earlier)
        else => true
      }

      not later.is_approved() or not has_grown or after.is_within_budget(stored.owner)
    })
}

fn State.is_within_budget(self, partner_id: Str) -> Bool {
  Funds { budget, committed } = @funds(partner_id)
  committed <= (budget else return true)
}

// This is true at all times, and it's why no partner is ever owed less than nothing.
pub spec fn State.pays_only_earnings(self) -> Bool {
  every key: (Text, Int) {
    @payments.row(key) is none or is_earned(@payments.row(key), @groups.row(key.0), key.1)
  }
}

pub proof fn nothing_is_paid_at_first() { claim State {}.pays_only_earnings() }

fn State.has_only_earned_payments(self) -> Bool {
  claim result == @pays_only_earnings()

  @payments.all().keys().all(key => is_earned(@payments.get(key), @groups.get(key.0), key.1))
}
