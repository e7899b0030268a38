// Every birthday that has earned something, and whether it's been paid.
import browser
import icons { Icon }
import locale
import extra/data_table { DataTable, column }
import ../../src/account
import ../../src/payments
import ../../src/portfolio { Entry }
import ./figures { Figure }
import ./grant_rows { GrantRow }
import ./layout { Shell }
import ./payment_form { PartnersToPay }
import ./wording { dollars }

view GrantsScreen() at "/grants" in Shell {
  live me = await Server.account.me()
  live ledger = await Server.payments.ledger()
  live owed = @ledger.filter(it => it.milestone.stage is :owed)
  live paid = @ledger.filter(it => it.milestone.stage is :paid)

  <title>"Grants"</title>
  <header>
    <hgroup>
      <h1>"Grants"</h1><p>"Each birthday is paid once, on its own accepted count."</p>
    </hgroup>
  </header>
  <dl class="stats">
    <Sum label="Earned" entries={@ledger}/>
    <Sum label="Paid" entries={@paid}/>
    <Sum label="Owed" entries={@owed}/>
  </dl>
  if @me.is_officer { <PartnersToPay owed={@owed}/> }
  <Ledger rows={@ledger.map(it => GrantRow(it))} is_officer={@me.is_officer}/>
}

view Sum(label: Str, entries: [Entry]) {
  <Figure label={label} value={dollars(entries.sum(it => it.milestone.amount))}>
    {entries.size.with_noun("birthday", "birthdays")}
  </Figure>
}

view Ledger(rows: List<GrantRow>, is_officer: Bool) {
  live columns = [
    column("title", "Trees", cell_class: "wrap", also_shows: ["birthday", "shown"]),
    column("partner", "Partner", filter: is_officer, hidden: not is_officer, cell_class: "wrap"),
    column("counted_on", "Counted on"),
    column("alive", "Alive"),
    column("rate", "Rate"),
    column("amount", "Grant"),
    column("status", "Payment", filter: true, also_shows: ["paid_on", "reference"]),
  ]
  live table = data_table.table(rows, row => row.id, @columns, default_sort: "-counted_on")

  <DataTable table={@table} label="Grants" empty="Nothing has been earned yet.">
    view cell(row, field) {
      match field {
        "title" => <div class="titled">
          <a class="row-link" href="/plots/{row.plot_id}">{row.title}</a>
          <small>{row.birthday}</small>
        </div>
        "counted_on" => "{locale.date(row.counted_on)}"
        "alive" => "{row.shown.alive}"
        "rate" => "{row.shown.rate}"
        "amount" => <strong>{row.shown.amount}</strong>
        "status" => <PaymentStatus row={row}/>
        else => "{@table.cell_text(row, field)}"
      }
    }
    view buttons() {
      <button
        class="ghost"
        on.click={Files.download(
          File([grant_rows.spreadsheet(@table.matching_rows())], "grants.csv")
        )}
      >
        <Icon name={icons.download}/>"Download"
      </button>
    }
  </DataTable>
}

view PaymentStatus(row: GrantRow) {
  if row.paid_on is some(paid_on) {
    <div class="titled">
      <span class="status success">"{row.status} {locale.date(paid_on)}"</span>
      <small>{row.reference}</small>
    </div>
  } else {
    <span class="status warning">{row.status}</span>
  }
}
