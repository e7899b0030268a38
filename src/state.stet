// What the server saves. Rows are held in memory, and each change is synced to a log on disk before
// the reply is sent.
part rules/permissions
part rules/rates
part rules/payments
part rules/replacements
part rules/counts
part rules/history
part rules/approvals
part rules/invariants
part rules/helpers

import server/members
import server/private_rows { Private }
import server/saved_state { Tx }
import server/store
import ./roles { Role }
import ../share/details { Count, PartnerDetails, Planting, PlotDetails, Transfer }
import ../share/funds { Funds }
import ../share/words { Name }
import ./group { Accepted, ApprovalStep, Correction, Group, Raise, RemovedGroup, Report, Stamp }
import ./today
import ../share/birthday { Birthday, latest_birthday }
import ../share/money { Usd }

// An organization that plants trees. A new group of its trees gets its current rates.
pub data Partner { details: PartnerDetails }

pub data Plot { details: PlotDetails }

pub data PlotIndexes { partner: store.Index<Text> }

pub PlotIndexes is store.Indexes<Text, Private<Plot>> {
  fn add_keys(edit self, _id: Text, stored: Private<Plot>) { @partner.add(stored.owner) }
}

pub data GroupIndexes {
  plot: store.Index<Text>,
  replaces: store.Index<Text>,
  waiting: store.Index<Moment>,
  awaiting_approval: store.Index<Moment>,
  committed: store.Index<Text>,  // adds up the cents that each partner's groups commit
}

pub GroupIndexes is store.Indexes<Text, Private<Group>> {
  fn add_keys(edit self, _id: Text, stored: Private<Group>) {
    @plot.add(stored.read_for_index(@plot).plot_id)
    if stored.read_for_index(@replaces).replaces is some(older) { @replaces.add(older) }
    if stored.read_for_index(@waiting).waiting is some(report) { @waiting.add(report.handed_in.at) }
    if stored.read_for_index(@awaiting_approval).approval is :awaiting {
      @awaiting_approval.add(stored.read_for_index(@awaiting_approval).last_sent().at)
    }

    @committed.add_amount(stored.owner, Size(stored.read_for_index(@committed).committed().units))
  }
}

pub data RemovedGroupIndexes { plot: store.Index<Text> }

pub RemovedGroupIndexes is store.Indexes<Text, Private<RemovedGroup>> {
  fn add_keys(edit self, _id: Text, stored: Private<RemovedGroup>) {
    @plot.add(stored.read_for_index(@plot).group.plot_id)
  }
}

// What was paid for one birthday of one group. A transfer may cover several.
pub data Payment { birthday: Birthday, amount: Usd, transfer: Transfer, recorded: Stamp }

pub type State {
  // By user id. Show these to others, and not email addresses.
  pub names: store.Table<Text, Name> = store.Table(),
  pub partners: store.Table<Text, Partner> = store.Table(),  // by id
  // The id of the partner that each person works for, by user id.
  pub placements: store.Table<Text, Text> = store.Table(),

  // These are by id, and each row's owner is a partner.
  pub plots: store.Table<Text, Private<Plot>, store.InMemory, PlotIndexes> = store.Table(),
  pub groups: store.Table<Text, Private<Group>, store.InMemory, GroupIndexes> = store.Table(),
  // These have a table of their own, so that no figure or list can include one by mistake.
  pub removed_groups: store.Table<Text, Private<RemovedGroup>, store.InMemory, RemovedGroupIndexes> =
    store.Table(),

  // By group id and age in years, so that a birthday has room for only one.
  pub payments: store.Table<(Text, Int), Private<Payment>> = store.Table(),
}

pub State is store.Tables

pub fn State.has_groups(self, plot_id: Str) -> Bool { @groups.count_by(it => it.plot, plot_id) > 0 }

pub fn State.has_removed_groups(self, plot_id: Str) -> Bool {
  @removed_groups.count_by(it => it.plot, plot_id) > 0
}

pub fn State.has_replacements(self, group_id: Str) -> Bool {
  @groups.count_by(it => it.replaces, group_id) > 0
}

pub fn State.is_paid(self, group_id: Str, birthday: Birthday) -> Bool {
  @payments.has((group_id, birthday.years))
}

// This doesn't ask who wants to know, so a query uses `access.funds`.
pub fn State.funds(self, partner_id: Str) -> Funds {
  Funds {
    budget: @partners.get(partner_id)?.details.budget,
    committed: Usd.units(@groups.sum_by(it => it.committed, partner_id)),
  }
}

pub const database = saved_state.Database<State>.new()

// Users sign in with an email address that they've shown is theirs. Their session is in a cookie.
pub const store_options: saved_state.Options = saved_state.Options {
  members: members.Options {
    token_transport: :cookie,
    names: :confirmed_emails,
    // So that an admin who leaves can be removed by another. Any admin can then demote or disable
    // the rest, so say that in your README.
    top_role: Role.admin.rank(),
  },
}

pub State is saved_state.Stored {
  keeps_members = true
  keeps_jobs = true
  keeps_files = true
  staff_role = Role.officer.rank()  // The lowest rank for an export that takes `Staff`.

  // This runs after every change. Each section has a file of its name in rules/, which says what
  // its rules ask, and tests that try to break them.
  fn rules(before: State, after: State, edit tx: Tx) {
    // A new table won't compile until it's listed here, as a reminder to give it rules.
    State { names, partners, placements, plots: _, groups: _, removed_groups: _, payments } = after

    // ## Permissions
    only_own_name = names.all_changes(before.names, (id, _, _) => id == tx.user_id)
    tx.guard_rule("only an officer can set someone else's name", only_own_name or is_officer(tx))

    tx.guard_rule("an officer works for no partner", officers_are_unplaced(before, after, tx))

    kept_officers_setting_terms = tx.keeps_rule(
      "only an officer sets a partner's rates or budget, or places someone with it",
      is_officer(tx)
        or (partners.all_changes(before.partners, (_, _, _) => false)
          and placements.all_changes(before.placements, (_, _, _) => false)),
    )
    proved require kept_officers_setting_terms

    kept_partners_reporting = tx.keeps_rule(
      "only a partner's own people report its plots and trees",
      only_own_plots(before, after, tx) and only_own_groups(before, after, tx),
    )
    proved require kept_partners_reporting

    // ## Rates
    kept_rates_from_falling = tx.keeps_rule(
      "a group begins at its partner's rates, and they never fall",
      rates_never_fall(before, after),
    )
    proved require kept_rates_from_falling

    kept_raises_agreed = tx.keeps_rule(
      "only an officer raises an approved group's rates, to its partner's, for birthdays to come",
      raises_are_agreed(before, after, tx),
    )
    proved require kept_raises_agreed

    kept_own_groups_unraised = tx.keeps_rule(
      "nobody changes the rates of a group that they recorded or corrected",
      own_groups_keep_rates(before, after, tx),
    )
    proved require kept_own_groups_unraised

    kept_raise_history = tx.keeps_rule(
      "each raise is kept, with the old and new rates, who made it and when",
      raises_are_kept(before, after, tx),
    )
    proved require kept_raise_history

    kept_added_trees_at_current_rates = tx.keeps_rule(
      "trees are only added at their partner's current rates",
      added_trees_have_current_rates(before, after),
    )
    proved require kept_added_trees_at_current_rates

    // ## Payments
    kept_payments_earned = tx.keeps_rule(
      "each birthday is paid once, on its own accepted count",
      payments.all_old_rows(before.payments, _ => false) and payments_are_earned(before, after, tx),
    )
    proved require kept_payments_earned

    kept_paid_counts = tx.keeps_rule(
      "a count that has been paid doesn't change",
      paid_counts_are_kept(before, after),
    )
    proved require kept_paid_counts

    // ## Replacements
    kept_replacements_younger = tx.keeps_rule(
      "replacements are a younger group on the same plot",
      replacements_are_younger(before, after),
    )
    proved require kept_replacements_younger

    kept_group_origins = tx.keeps_rule(
      "a group keeps its plot, its number, what it replaces and who recorded it",
      origins_are_kept(before, after),
    )
    proved require kept_group_origins

    tx.guard_rule("one gap takes one replacement", gaps_are_filled_once(before, after))

    // ## Counts
    kept_counted_plantings = tx.keeps_rule(
      "a planting that has counts doesn't change",
      counted_plantings_are_kept(before, after),
    )
    proved require kept_counted_plantings

    kept_counts_timely = tx.keeps_rule(
      "a count is for the latest birthday that its trees had reached, on a day that has come",
      counts_are_timely(before, after, tx),
    )
    proved require kept_counts_timely

    kept_counts_reviewed = tx.keeps_rule(
      "a count is only accepted by an officer who didn't hand it in",
      counts_are_reviewed(before, after, tx),
    )
    proved require kept_counts_reviewed

    kept_count_history = tx.keeps_rule(
      "a count is never edited or dropped, and its id isn't used again",
      counts_are_kept(before, after),
    )
    proved require kept_count_history

    kept_dismissals_to_roles = tx.keeps_rule(
      "only a partner withdraws a count, and only an officer returns one",
      dismissals_suit_roles(before, after, tx),
    )
    proved require kept_dismissals_to_roles

    // ## History
    kept_stamps_true = tx.keeps_rule(
      "each new stamp says who made the change, and when",
      stamps_are_true(before, after, tx),
    )
    proved require kept_stamps_true

    kept_correction_history = tx.keeps_rule(
      "a planting only changes by a correction, which keeps what it was, who changed it and when",
      corrections_are_kept(before, after, tx),
    )
    proved require kept_correction_history

    kept_removed_groups = tx.keeps_rule(
      "a removed group is kept as it was, and only goes with its plot if nothing was returned or raised",
      removals_are_recorded(before, after, tx) and removed_groups_are_kept(before, after),
    )
    proved require kept_removed_groups

    // ## Approvals
    kept_plantings_reviewed = tx.keeps_rule(
      "a planting is only approved as it stands, by an officer who didn't record or correct it",
      plantings_are_reviewed(before, after, tx),
    )
    proved require kept_plantings_reviewed

    kept_approval_history = tx.keeps_rule(
      "each approval, return and sending again is kept, with who did it and when",
      approval_steps_are_kept(before, after, tx),
    )
    proved require kept_approval_history
  }

  // This runs after every change too, and on all the rows when a new release starts on them. The
  // rules are in rules/invariants.stet.
  fn invariants(before: State, after: State, edit checks: saved_state.Checks) {
    kept_partners_existing = checks.keeps_rule(
      "plots and people belong to partners that exist",
      partners_exist(before, after),
    )
    proved require kept_partners_existing

    kept_groups_on_own_plots = checks.keeps_rule(
      "a group is on a plot of its own partner's",
      groups_are_on_own_plots(before, after),
    )
    proved require kept_groups_on_own_plots

    kept_removed_groups_on_own_plots = checks.keeps_rule(
      "a removed group is on a plot of its own partner's",
      removed_groups_are_on_own_plots(before, after),
    )
    proved require kept_removed_groups_on_own_plots

    kept_within_budgets = checks.keeps_rule(
      "a partner's groups commit no more than its budget",
      budgets_are_kept(before, after),
    )
    proved require kept_within_budgets

    // `before` is empty at a start, so that reads every payment. The proof covers later changes.
    are_earned = before.payments.size() > 0 or after.has_only_earned_payments()
    prove if before.payments.size() == 0 and are_earned { after.pays_only_earnings() }
    checks.guard_rule("every payment is what its birthday has earned", are_earned)
    proved require if before.pays_only_earnings() and checks.have_passed() {
      after.pays_only_earnings()
    }
  }
}
