// The button and the dialog by which an officer raises a group's rates.
import calls
import locale
import widgets/toasts
import ../../share/raise_offer { RaiseOffer }
import ../../src/portfolio { ShownGroup }
import ../../src/review
import ./forms { FormButtons, FormDialog }
import ./wording { dollars }

pub view RaiseRates(group: ShownGroup) {
  // The dialog stays if the offer goes, so that confirming it is refused with a reason.
  var opened_on: RaiseOffer? = none

  if group.raise is some(offer) {
    <button
      class="small"
      aria-label="Raise the rates of Group {group.number}"
      on.click={@opened_on = offer}
    >
      "Raise the rates"
    </button>
  }
  if @opened_on is some(first) {
    <RaiseDialog group={group} offer={group.raise else first} on.close={@opened_on = none}/>
  }
}

view RaiseDialog(group: ShownGroup, offer: RaiseOffer, on.close) {
  // The whole offer is shown here, so a change from before this opened needn't stop it.
  live decision = calls.deciding_on(offer)

  <FormDialog title="Raise Group {group.number}'s rates" on.close={on.close()}>
    <form
      on.submit={
        await Server.review.raise_rates(group.id, @decision.seen)
        toasts.show("Group {group.number}'s rates are raised.", kind: :success)
        on.close()
      }
    >
      <ul class="list raise">
        for milestone in group.milestones {
          (was, now) = (offer.was.at(milestone.birthday), offer.now.at(milestone.birthday))
          <li>
            <div>
              "{milestone.birthday.ordinal} birthday"<small>{locale.date(milestone.date)}</small>
            </div>
            if now > was {
              <span class="number">"from {dollars(was)} to "<strong>{dollars(now)}</strong></span>
            } else {
              <span class="number muted">"stays at {dollars(was)}"</span>
            }
          </li>
        }
      </ul>
      <p>"“Could still earn” would rise by "<strong>{dollars(offer.rise)}</strong>"."</p>
      <p class="muted">"A raise can't be undone. It doesn't reach this group's replacements."</p>
      <FormButtons submit="Raise them" on.cancel={on.close()}/>
    </form>
  </FormDialog>
}
