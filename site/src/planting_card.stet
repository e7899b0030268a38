// A planting that awaits approval, on the officers' review screen.
import calls
import locale
import widgets/dialog
import widgets/toasts
import ../../src/review
import ../../src/review/planting_card { WaitingPlanting }
import ./earlier_returns { EarlierReturns, ReplacedReturn }
import ./figures { Figure }
import ./late_recording { LateRecording }
import ./review_buttons { ReviewButtons }
import ./wording { dollars, left_text, planting_text, rates_text }

pub view PlantingCard(waiting: WaitingPlanting) {
  live decision = calls.deciding_on(waiting.revision)

  // The list may move just as the officer clicks, so the question repeats what they're approving.
  action approve() {
    skip if running

    question = "Approve {planting_text(waiting.planting)} as {title_of(waiting)}?"
    cost = "That commits {dollars(waiting.would_commit)} to {waiting.partner_name}."
    if await dialog.confirm(question, detail: cost, accept: "Approve it") {
      await Server.review.approve_planting(waiting.id, @decision.seen)
      toasts.show("Approved. {cost}", kind: :success)
    }
  }

  <article class="card stack review">
    <hgroup>
      <h2><a href="/plots/{waiting.plot_id}#group-{waiting.id}">{title_of(waiting)}</a></h2>
      <p>"{waiting.partner_name} · {waiting.planting.species} · Planting to approve"</p>
    </hgroup>
    <Cost waiting={waiting}/>
    <Cautions waiting={waiting}/>
    <div class="row">
      <small class="muted">
        "Sent for approval by {waiting.sent_by} on {locale.moment_date(waiting.sent_at)}."
      </small>
      <ReviewButtons
        subject={:planting}
        title={title_of(waiting)}
        is_own={waiting.is_own}
        on.agree={approve()}
        on.send_back={await Server.review.return_planting(waiting.id, @decision.seen, value)}
      />
    </div>
  </article>
}

fn title_of(waiting: WaitingPlanting) -> Text { "{waiting.plot_name}, Group {waiting.number}" }

view Cost(waiting: WaitingPlanting) {
  <dl class="stats funds">
    <Figure label="Planted" value={waiting.planting.trees.with_commas()}>
      "on {locale.date(waiting.planting.planted_on)}"
    </Figure>
    <Figure label="Would commit" value={dollars(waiting.would_commit)}>
      "at {rates_text(waiting.rates)} a tree"
    </Figure>
    <Figure label="Left" value={left_text(waiting.funds.left())}>
      if waiting.funds.budget is some(budget) {
        "of a budget of {dollars(budget)}"
      } else {
        "This partner has no budget."
      }
    </Figure>
  </dl>
}

view Cautions(waiting: WaitingPlanting) {
  <EarlierReturns returns={waiting.returns}/>
  if waiting.has_removed_return {
    <p class="alert warning">
      "A group that had a planting or a count returned was removed from this plot. The plot's history says why it was returned."
    </p>
  }
  if waiting.twin is some(number) {
    <p class="alert warning">
      "Group {number} on this plot has the same date, number of trees and species. Check that this isn't the same planting twice."
    </p>
  }
  if waiting.replaces is some(older) {
    <p class="alert" class.warning={older.approval is not :approved}>
      "These trees are replacements for Group {older.number}: {planting_text(older.planting)}."
      if older.approval is not :approved { " That group has to be approved first." }
    </p>
    <ReplacedReturn older={older}/>
  }
  <LateRecording recording={waiting.recording}/>
  if waiting.rates != waiting.partner_rates {
    <p class="alert warning">
      "These rates are no longer the partner's, which are now {rates_text(waiting.partner_rates)}."
    </p>
  }
  if waiting.funds.left() is some(left) and left < waiting.would_commit {
    <p class="alert danger">"That's {dollars(waiting.would_commit - left)} more than is left."</p>
  }
}
