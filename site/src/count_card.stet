// A count that's waiting, on the officers' review screen.
import locale
import widgets/dialog
import widgets/toasts
import ../../share/stage { grace_days }
import ../../src/review
import ../../src/review/count_card { WaitingCount }
import ./count_form { SkipWarning }
import ./count_photo { CountPhoto }
import ./earlier_returns { EarlierReturns, ReplacedReturn }
import ./figures { Figure }
import ./late_recording { LateRecording }
import ./review_buttons { ReviewButtons }
import ./wording { dollars, percent }

pub view CountCard(waiting: WaitingCount) {
  live count = waiting.report.count

  <article class="card stack review">
    <hgroup>
      <h2><a href="/plots/{waiting.plot_id}">{title_of(waiting)}</a></h2>
      <p>
        "{waiting.partner_name} · {waiting.group.planting.species} · {@count.birthday.ordinal} birthday on {locale.date(waiting.milestone.date)}"
      </p>
    </hgroup>
    <Comparison waiting={waiting}/>
    if not @count.note.is_blank() { <p class="quoted">{@count.note}</p> }
    <CountPhoto group={waiting.group} report={waiting.report}/>
    <Cautions waiting={waiting}/>
    <div class="row">
      <small class="muted">
        "Counted on {locale.date(@count.counted_on)}. Handed in by {waiting.handed_in_by} on {locale.moment_date(waiting.handed_in_at)}."
      </small>
      <ReviewButtons
        subject={:count}
        title={title_of(waiting)}
        is_own={waiting.is_own}
        on.agree={accept(waiting)}
        on.send_back={await Server.review.send_back(waiting.group.id, waiting.report.id, value)}
      />
    </div>
  </article>
}

fn title_of(waiting: WaitingCount) -> Text { "{waiting.plot_name}, Group {waiting.group.number}" }

view Comparison(waiting: WaitingCount) {
  live alive = waiting.report.count.alive
  live totals = waiting.group.totals

  <dl class="stats">
    <Figure label="Counted alive" value={@alive.with_commas()}>
      "{percent(@alive, @totals.planted)} of {@totals.planted.with_commas()} planted"
    </Figure>
    <Figure label="Lost" value={(@totals.standing - @alive).with_commas()}>
      if @totals.uncounted > 0 {
        "since planting"
      } else {
        "since the last count, of {@totals.standing.with_commas()}"
      }
    </Figure>
    <Figure label="Would earn" value={dollars(waiting.milestone.amount)}>
      "at {dollars(waiting.milestone.rate)} a tree"
    </Figure>
  </dl>
}

// What an officer should know before accepting, which the numbers don't show.
view Cautions(waiting: WaitingCount) {
  <EarlierReturns returns={waiting.returns}/>
  if waiting.replaces is some(older) {
    <p class="alert">"These trees are replacements for Group {older.number}."</p>
    <ReplacedReturn older={older}/>
  }
  <SkipWarning group={waiting.group} milestone={waiting.milestone}/>
  <LateRecording recording={waiting.recording}/>
  if waiting.days_to_hand_in > grace_days {
    <p class="alert warning">
      "This count was handed in {waiting.days_to_hand_in.with_commas()} days after it was made."
    </p>
  }
  if waiting.group.replanted > 0 {
    <p class="alert">
      "This group's gaps have had {waiting.group.replanted.with_noun("replacement", "replacements")}, which this count should leave out."
    </p>
  }
}

// The list may move just as the officer clicks, so the question repeats what they're accepting.
action accept(waiting: WaitingCount) {
  queue if running

  question = "Accept {waiting.report.count.alive.with_commas()} alive in {title_of(waiting)}?"
  grant = "{waiting.partner_name} earns {dollars(waiting.milestone.amount)}."
  if await dialog.confirm(question, detail: grant, accept: "Accept it") {
    await Server.review.accept(waiting.group.id, waiting.report.id)
    toasts.show("Accepted. {grant}", kind: :success)
  }
}
