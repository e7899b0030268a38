// What partners have earned, and the money that has been sent to them.
import calls
import time { Date }
import server/backend { Now, Staff, Tx, User }
import server/private_rows { Private }
import ../share/birthday { Birthday }
import ../share/details { Transfer }
import ../share/money { Usd }
import ./access
import ./state { Payment, State }
import ./today
import ./portfolio { Entry }

// Every birthday that has earned something.
export query ledger(user: User, db: State, now: Now) -> List<Entry> {
  var entries = List<Entry>()
  for plot in portfolio.plots(db, user, now) {
    for shown in plot.groups {
      earned = shown.milestones.filter(it => it.stage is :owed | :paid)
      entries.append(earned.map(milestone => plot.entry(shown, milestone)))
    }
  }

  entries
}

// A birthday that a transfer pays for, and the amount that the officer saw for it.
pub data PaidLine { group_id: Text, birthday: Birthday, amount: Usd }

// Records all of the lines, or none if any is refused.
export mutation record(
  staff: Staff,
  edit db: State,
  edit tx: Tx,
  partner_id: Text,
  lines: List<PaidLine>,
  transfer: Transfer,
) {
  if lines.is_empty() {
    fail calls.invalid("Choose the birthdays that this pays for.")
  }

  if today.is_in_future(transfer.paid_on, tx.now) {
    fail calls.invalid("That day hasn't come yet.", field: "paid_on")
  }

  recorded = access.stamp(tx)
  spec earlier = db.payments
  for line in lines {
    // So far, the loop has only added payments that were earned.
    invariant every key: (Text, Int) {
      db.payments.row(key) == earlier.row(key)
        or (earlier.row(key) is none
          and state.has_own_stamp(db.payments.row(key), tx)
          and state.is_earned(db.payments.row(key), db.groups.row(key.0), key.1))
    }

    check_is_owed(db, User.of_staff(staff), partner_id, line, transfer.paid_on)
    payment = Payment { birthday: line.birthday, amount: line.amount, transfer, recorded }
    db.payments.insert((line.group_id, line.birthday.years), Private(partner_id, payment))
  }
}

fn check_is_owed(db: State, officer: User, partner_id: Str, line: PaidLine, paid_on: Date) {
  found = access.group(db, officer, line.group_id)
  if found.partner_id != partner_id { fail calls.invalid("A payment goes to just one partner.") }
  if db.is_paid(line.group_id, line.birthday) {
    fail calls.invalid("One of these birthdays has already been paid, so nothing was recorded.")
  }

  if line.amount <= 0 or line.amount != found.row.earned_at(line.birthday) {
    fail calls.invalid("One of these amounts is no longer owed, so nothing was recorded.")
  }

  // A payment is final, so this catches a mistyped year.
  if found.row.accepted_at(line.birthday)?.report.count is some(count)
      and paid_on < count.counted_on {
    fail calls.invalid("That's before the trees were counted.", field: "paid_on")
  }
}
