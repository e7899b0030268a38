// One birthday of one group: its count, what that earns, and the next step.
import icons { Icon }
import locale
import widgets/dialog
import ../../src/milestones { Milestone }
import ../../src/portfolio { ShownGroup }
import ./figures { StageBadge }
import ./wording { dollars, percent }
import ../../src/counts
import ./count_form { CountDialog }
import ../../src/review
import ./reason_form { ReasonDialog }
import ./count_photo { CountPhoto }

pub view BirthdayTile(group: ShownGroup, milestone: Milestone, is_officer: Bool) {
  <li class="birthday" class.accepted={milestone.stage.is_accepted}>
    <div class="row">
      <div class="titled">
        <strong>"{milestone.birthday.ordinal} birthday"</strong>
        <small>{locale.date(milestone.date)}</small>
      </div>
      <StageBadge stage={milestone.stage}/>
    </div>
    if milestone.report?.count is some(count) {
      <p class="alive">
        <b>{count.alive.with_commas()}</b>
        " alive · {percent(count.alive, group.planting.trees)}"
      </p>
      <Grove alive={count.alive} planted={group.planting.trees}/>
    }
    if milestone.reason is some(reason) { <p class="quoted danger">{reason}</p> }
    <p class="worth">{worth_text(milestone, group.totals.standing)}</p>
    if milestone.transfer is some(transfer) {
      <small class="muted">"Paid on {locale.date(transfer.paid_on)} · {transfer.reference}"</small>
    }
    if milestone.report is some(report) { <CountPhoto group={group} report={report}/> }
    if is_officer {
      <OfficerStep group={group} milestone={milestone}/>
    } else {
      <PartnerStep group={group} milestone={milestone}/>
    }
  </li>
}

// Ten trees, each of which stands for a tenth of the planting.
view Grove(alive: Int, planted: Int) {
  live tenths = (20 * alive + planted) / (2 * planted)

  <div class="grove" aria-hidden="true">
    for i in 0..10 {
      <span class.living={i < @tenths}><Icon name={icons.tree_pine}/></span>
    }
  </div>
}

view PartnerStep(group: ShownGroup, milestone: Milestone) {
  live name = count_name(group, milestone)
  var is_counting = false

  action withdraw(id: Text) {
    skip if running

    if await dialog.confirm(
      "Withdraw this count?",
      detail: "You can then hand in another.",
      accept: "Withdraw it",
    ) {
      await Server.counts.withdraw(group.id, id)
    }
  }

  if milestone.stage.takes_count() and not group.milestones.any(it => it.stage is :waiting) {
    <button
      class="small"
      class.primary={milestone.stage.needs_count}
      aria-label="Hand in {@name}"
      on.click={@is_counting = true}
    >
      "Hand in a count"
    </button>
  }
  if milestone.stage is :waiting and milestone.report is some(report) {
    <button class="small" aria-label="Withdraw {@name}" on.click={withdraw(report.id)}>
      "Withdraw"
    </button>
  }
  if @is_counting {
    <CountDialog group={group} milestone={milestone} on.close={@is_counting = false}/>
  }
}

view OfficerStep(group: ShownGroup, milestone: Milestone) {
  var taking_back: Text? = none  // the id of the count

  if may_take_back(group, milestone) {
    <button
      class="small"
      aria-label="Take back {count_name(group, milestone)}"
      on.click={@taking_back = milestone.report?.id}
    >
      "Take back"
    </button>
  }
  if @taking_back is some(id) {
    <ReasonDialog
      title="Take back this accepted count"
      on.send={await Server.review.take_back(group.id, id, value)}
      on.close={@taking_back = none}
    />
  }
  if milestone.stage is :waiting { <a href="/review">"Go to the review"</a> }
}

fn may_take_back(group: ShownGroup, milestone: Milestone) -> Bool {
  latest = group.milestones.last_where(it => it.stage.is_accepted or it.stage is :waiting)
  latest == milestone and milestone.stage is :owed | :settled
}

fn count_name(group: ShownGroup, milestone: Milestone) -> Text {
  "Group {group.number}'s {milestone.birthday.ordinal} count"
}

fn worth_text(milestone: Milestone, standing: Int) -> Text {
  (amount, rate) = (dollars(milestone.amount), dollars(milestone.rate))
  match milestone.stage {
    :owed | :paid | :settled => "{amount}, at {rate} a tree"
    :waiting => "{amount} if it's accepted"
    :upcoming | :due | :overdue | :returned => "Up to {amount}: {standing.with_commas()} × {rate}"
    :skipped => "This birthday had no accepted count, so it isn't paid."
    :missed => "Only a count that was made in its year can still earn."
    :ended => "There's nothing more to count."
  }
}
