// One birthday of one group: its count, what that earns, and the next step.
import locale
import ../../src/milestones { Milestone }
import ../../src/portfolio { ShownGroup }
import ./figures { StageBadge }
import ./wording { dollars, percent }

pub view BirthdayTile(group: ShownGroup, milestone: Milestone) {
  <li class="birthday" class.accepted={milestone.stage.is_accepted}>
    <div class="row">
      <div class="titled">
        <strong>"{milestone.birthday.ordinal} birthday"</strong>
        <small>{locale.date(milestone.date)}</small>
      </div>
      <StageBadge stage={milestone.stage}/>
    </div>
    if milestone.report?.count is some(count) {
      <p class="alive">
        <b>{count.alive.with_commas()}</b>
        " alive · {percent(count.alive, group.planting.trees)}"
      </p>
    }
    if milestone.reason is some(reason) { <p class="quoted danger">{reason}</p> }
    <p class="worth">{worth_text(milestone, group.totals.standing)}</p>
    if milestone.transfer is some(transfer) {
      <small class="muted">"Paid on {locale.date(transfer.paid_on)} · {transfer.reference}"</small>
    }
  </li>
}

fn worth_text(milestone: Milestone, standing: Int) -> Text {
  (amount, rate) = (dollars(milestone.amount), dollars(milestone.rate))
  match milestone.stage {
    :owed | :paid | :settled => "{amount}, at {rate} a tree"
    :waiting => "{amount} if it's accepted"
    :upcoming | :due | :overdue | :returned => "Up to {amount}: {standing.with_commas()} × {rate}"
    :skipped => "This birthday had no accepted count, so it isn't paid."
    :ended => "There's nothing more to count."
  }
}
