// The partners that are owed money, and the dialog in which an officer records paying one.
import locale
import widgets/toasts
import ../../share/details { Transfer }
import ../../src/payments { PaidLine }
import ../../src/portfolio { Entry }
import ./forms { Field, FormButtons, FormDialog }
import ./wording { dollars }

pub view PartnersToPay(owed: [Entry]) {
  live names = Map.of(owed, it => (it.partner_id, it.partner_name))

  // The dialog has its own copy, so that a count that's accepted meanwhile can't join the payment.
  var paying = List<Entry>()

  if not owed.is_empty() {
    <div class="card stack">
      <h2>"To pay"</h2>
      <ul class="list to-pay">
        for id, name in @names {
          entries = owed.filter(it => it.partner_id == id)
          <li>
            <div>{name}<small>{entries.size.with_noun("birthday", "birthdays")}</small></div>
            <strong class="number">{dollars(entries.sum(it => it.milestone.amount))}</strong>
            <button aria-label="Record a payment to {name}" on.click={@paying = entries}>
              "Record a payment"
            </button>
          </li>
        }
      </ul>
    </div>
  }
  if @paying.first() is some(first) {
    <FormDialog title="Payment to {first.partner_name}" on.close={@paying.clear()}>
      <PaymentForm partner_id={first.partner_id} entries={@paying} on.close={@paying.clear()}/>
    </FormDialog>
  }
}

view PaymentForm(partner_id: Text, entries: [Entry], on.close) {
  var today = locale.local_date(Clock.now())
  var left_out = Set<Text>()
  live chosen = entries.filter(it => not @left_out.has(it.id))
  live total = dollars(@chosen.sum(it => it.milestone.amount))

  fn record(transfer: Transfer) {
    await Server.payments.record(partner_id, @chosen.map(line_for), transfer)
    toasts.show("The payment of {@total} is recorded.", kind: :success)
    on.close()
  }

  // allow(unchecked-edit): This adds a payment, and only suggests today's date.
  <form on.submit={await record(form)}>
    <fieldset>
      <legend>"What it pays for"</legend>
      for entry in entries {
        <label>
          <input
            type="checkbox"
            checked={not @left_out.has(entry.id)}
            on.change={
              if checked { @left_out.swap_remove(entry.id) } else { @left_out.add(entry.id) }
            }
          />
          <span>
            "{entry.title}, {entry.milestone.birthday.ordinal} birthday: {dollars(entry.milestone.amount)}"
          </span>
        </label>
      }
    </fieldset>
    <div class="side-by-side">
      <Field
        label="Reference"
        hint="The transfer's or the receipt's."
        name="reference"
        required
        autofocus
      />
      <Field label="Paid on" name="paid_on" type="date" value={@today} required/>
    </div>
    <p class="muted">"This records money that you've sent. It can't be changed afterward."</p>
    <FormButtons submit="Record {@total}" on.cancel={on.close()}/>
  </form>
}

fn line_for(entry: Entry) -> PaidLine {
  PaidLine {
    group_id: entry.group_id,
    birthday: entry.milestone.birthday,
    amount: entry.milestone.amount,
  }
}
