// The organizations that plant trees, and the rates and budget that have been agreed with each.
import calls { Edit }
import unicode
import server/backend { Now, Staff, Tx, User }
import ./state { Partner, State }
import ../share/details { PartnerDetails }
import ../share/funds { Funds }
import ./access
import ../share/totals { Totals }
import ./portfolio

pub data ListedPartner { key id: Text, details: PartnerDetails, totals: Totals, funds: Funds }

export query list(staff: Staff, db: State, now: Now) -> List<ListedPartner> {
  officer = User.of_staff(staff)
  plots = portfolio.plots(db, officer, now)
  listed = db.partners.all().map(row => {
    id = row.key()
    totals = Totals.of(plots.filter(plot => plot.partner_id == id).map(plot => plot.totals))
    funds = access.funds(db, officer, id) else panic("an officer sees every partner")
    ListedPartner { id, details: row.value().details, totals, funds }
  })

  listed.sorted_by(partner => unicode.name_key(partner.details.name))
}

export query one(staff: Staff, db: State, id: Text) -> PartnerDetails {
  access.partner(db, User.of_staff(staff), id).details
}

export mutation add(_: Staff, edit db: State, edit tx: Tx, details: PartnerDetails) -> Text {
  id = tx.new_id()
  check_name_is_free(db, id, details.name)
  db.partners.insert(id, Partner { details })
  check_within_budget(db, id)  // A proof can't tell that a new id has no groups.
  id
}

export mutation update(
  staff: Staff,
  edit db: State,
  id: Text,
  change: Edit<PartnerDetails>,
) -> PartnerDetails {
  saved = access.partner(db, User.of_staff(staff), id)
  details = change.over(saved.details)
  check_name_is_free(db, id, details.name)
  db.partners.put(id, Partner { details })
  check_within_budget(db, id)
  details
}

// An officer's mutation calls this once it has made its edits, which a refusal undoes.
pub fn check_within_budget(db: State, id: Str) {
  claim fails == (db.funds(id).budget is some(budget) and db.funds(id).committed > budget)

  left = db.funds(id).left() else return
  if left < 0 {
    cents = -left.units
    fail calls.invalid(
      "The budget would be ${(cents / 100).with_commas()}.{(cents % 100).zero_pad(2)} short."
    )
  }
}

fn check_name_is_free(db: State, id: Str, name: Str) {
  for row in db.partners.all() {
    if row.key() != id and unicode.name_key(row.value().details.name) == unicode.name_key(name) {
      fail calls.invalid("Another partner has that name.", field: "name")
    }
  }
}
