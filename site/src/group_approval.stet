// Where a group's planting stands with the officers, and the next step.
import calls
import widgets/toasts
import ../../src/plantings
import ../../src/portfolio { ShownGroup }
import ../../src/review
import ./marks { MarkBadge }
import ./reason_form { ReasonDialog }

// This takes the place of an unapproved group's birthdays.
pub view ApprovalNotice(group: ShownGroup, is_officer: Bool) {
  live decision = calls.deciding_on(group.revision)

  <div class="approval">
    <MarkBadge
      mark={if group.approval is :returned(_) { :planting_returned } else { :awaiting_approval }}
    />
    if group.approval is :returned(reason) { <p class="quoted danger">{reason}</p> }
    <p class="muted">"Until it's approved, this group takes no count and isn't in any figure."</p>
    if is_officer and group.approval is :awaiting { <a href="/review">"Go to the review"</a> }
    if not is_officer and group.approval is :returned(_) {
      <button
        class="small"
        aria-label="Send Group {group.number} again"
        on.click={
          await Server.plantings.send_again(group.id, @decision.seen)
          toasts.show("Your planting is with the program officer.", kind: :success)
        }
      >
        "Send it again unchanged"
      </button>
    }
  </div>
}

// For an officer who thinks again about a planting that has been approved.
pub view ReturnPlanting(group: ShownGroup) {
  live decision = calls.deciding_on(group.revision)
  var is_returning = false

  <button
    class="small"
    aria-label="Return Group {group.number}'s planting"
    on.click={@is_returning = true}
  >
    "Return the planting"
  </button>
  if @is_returning {
    <ReasonDialog
      title="Return this approved planting"
      on.send={await Server.review.return_planting(group.id, @decision.seen, value)}
      on.close={@is_returning = false}
    />
  }
}
