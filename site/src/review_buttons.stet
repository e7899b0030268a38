// The buttons at the foot of a card in Review, which return what it shows or agree to it.
import ../../share/words { Reason }
import ./reason_form { ReasonDialog }

pub table Subject | verb: Str {
  planting        | "Approve"
  count           | "Accept"
}

// An officer may return their own work, but not agree to it.
pub view ReviewButtons(subject: Subject, title: Str, is_own: Bool, on.agree, on.send_back: Reason) {
  var is_returning = false

  <div class="row end">
    <button aria-label="Return {title}" on.click={@is_returning = true}>"Return"</button>
    if is_own {
      <span class="muted">
        "Another officer has to {subject.verb.lower_ascii()} your {subject.name}."
      </span>
    } else {
      <button class="primary" aria-label="{subject.verb} {title}" on.click={on.agree()}>
        {subject.verb}
      </button>
    }
  </div>
  if @is_returning {
    <ReasonDialog
      title="Return this {subject.name}"
      on.send={await on.send_back(value)}
      on.close={@is_returning = false}
    />
  }
}
