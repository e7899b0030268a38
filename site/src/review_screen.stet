// The plantings and counts that are waiting for an officer.
import icons { Icon }
import locale
import widgets/dialog
import widgets/toasts
import ../../share/stage { grace_days }
import ../../src/review
import ../../src/review/count_card { WaitingCount }
import ./count_form { SkipWarning }
import ./earlier_returns { EarlierReturns, ReplacedReturn }
import ./figures { Figure }
import ./late_recording { LateRecording }
import ./layout { Shell }
import ./planting_review { PlantingCard }
import ./reason_form { ReasonDialog }
import ./wording { dollars, percent }
import ./count_photo { CountPhoto }

view ReviewScreen() at "/review" in Shell {
  live plantings = await Server.review.planting_queue()
  live queue = await Server.review.queue()

  <title>"Review"</title>
  <header>
    <hgroup>
      <h1>"Review"</h1><p>"Plantings to approve and then counts to accept, the oldest first."</p>
    </hgroup>
  </header>
  if @plantings.is_empty() and @queue.is_empty() {
    <div class="empty">
      <Icon name={icons.clipboard_check}/><p>"No plantings or counts are waiting."</p>
    </div>
  }
  for waiting in @plantings { <PlantingCard waiting={waiting}/> }
  for waiting in @queue key waiting.report.id { <ReviewCard waiting={waiting}/> }
}

view ReviewCard(waiting: WaitingCount) {
  live count = waiting.report.count

  <article class="card stack review">
    <hgroup>
      <h2><a href="/plots/{waiting.plot_id}">{title_of(waiting)}</a></h2>
      <p>
        "{waiting.partner_name} · {waiting.group.planting.species} · {@count.birthday.ordinal} birthday on {locale.date(waiting.milestone.date)}"
      </p>
    </hgroup>
    <Comparison waiting={waiting}/>
    if not @count.note.is_blank() { <p class="quoted">{@count.note}</p> }
    <CountPhoto group={waiting.group} report={waiting.report}/>
    <Cautions waiting={waiting}/>
    <div class="row">
      <small class="muted">
        "Counted on {locale.date(@count.counted_on)}. Handed in by {waiting.handed_in_by} on {locale.moment_date(waiting.handed_in_at)}."
      </small>
      <Decision waiting={waiting}/>
    </div>
  </article>
}

fn title_of(waiting: WaitingCount) -> Text { "{waiting.plot_name}, Group {waiting.group.number}" }

view Comparison(waiting: WaitingCount) {
  live alive = waiting.report.count.alive
  live totals = waiting.group.totals

  <dl class="stats">
    <Figure label="Counted alive" value={@alive.with_commas()}>
      "{percent(@alive, @totals.planted)} of {@totals.planted.with_commas()} planted"
    </Figure>
    <Figure label="Lost" value={(@totals.standing - @alive).with_commas()}>
      if @totals.uncounted > 0 {
        "since planting"
      } else {
        "since the last count, of {@totals.standing.with_commas()}"
      }
    </Figure>
    <Figure label="Would earn" value={dollars(waiting.milestone.amount)}>
      "at {dollars(waiting.milestone.rate)} a tree"
    </Figure>
  </dl>
}

// What an officer should know before accepting, which the numbers don't show.
view Cautions(waiting: WaitingCount) {
  <EarlierReturns returns={waiting.returns}/>
  if waiting.replaces is some(older) {
    <p class="alert">"These trees are replacements for Group {older.number}."</p>
    <ReplacedReturn older={older}/>
  }
  <SkipWarning group={waiting.group} milestone={waiting.milestone}/>
  <LateRecording recording={waiting.recording}/>
  if waiting.days_to_hand_in > grace_days {
    <p class="alert warning">
      "This count was handed in {waiting.days_to_hand_in.with_commas()} days after it was made."
    </p>
  }
  if waiting.group.replanted > 0 {
    <p class="alert">
      "This group's gaps have had {waiting.group.replanted.with_noun("replacement", "replacements")}, which this count should leave out."
    </p>
  }
}

// The list may move just as the officer clicks, so the question repeats what they're accepting.
action accept(waiting: WaitingCount) {
  queue if running

  question = "Accept {waiting.report.count.alive.with_commas()} alive in {title_of(waiting)}?"
  grant = "{waiting.partner_name} earns {dollars(waiting.milestone.amount)}."
  if await dialog.confirm(question, detail: grant, accept: "Accept it") {
    await Server.review.accept(waiting.group.id, waiting.report.id)
    toasts.show("Accepted. {grant}", kind: :success)
  }
}

view Decision(waiting: WaitingCount) {
  var is_returning = false

  <div class="row end">
    <button aria-label="Return {title_of(waiting)}" on.click={@is_returning = true}>
      "Return"
    </button>
    if waiting.is_own {
      <span class="muted">"Another officer has to accept your count."</span>
    } else {
      <button class="primary" aria-label="Accept {title_of(waiting)}" on.click={accept(waiting)}>
        "Accept"
      </button>
    }
  </div>
  if @is_returning {
    <ReasonDialog
      title="Return this count"
      on.send={await Server.review.send_back(waiting.group.id, waiting.report.id, value)}
      on.close={@is_returning = false}
    />
  }
}
