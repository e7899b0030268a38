// The officers' list of partners.
import fields
import icons { Icon }
import extra/data_table { DataTable, column }
import ../../src/partners { ListedPartner }
import ./layout { Shell }
import ./partner_forms { EditPartnerDialog, NewPartnerDialog }
import ./wording { budget_text, dollars, left_text, rates_text }
import ../../share/money { Usd }

data PartnerRow {
  id: Text,
  name: Text,
  region: Text,
  rates: Text,
  standing: Int,
  earned: Usd,
  owed: Usd,
  attainable: Usd,
  budget: Usd?,
  committed: Usd,
  left: Usd?,
  shown: PartnerWording,
}

// The cells draw these, and the search reads them.
data PartnerWording {
  standing: Text,
  earned: Text,
  owed: Text,
  attainable: Text,
  budget: Text,
  committed: Text,
  left: Text,
}

PartnerRow is fields.Fields

fn PartnerRow.new(partner: ListedPartner) -> PartnerRow {
  ListedPartner { id, details, totals, funds } = partner
  PartnerRow {
    id,
    name: details.name,
    region: details.region,
    rates: rates_text(details.rates),
    standing: totals.standing,
    earned: totals.earned,
    owed: totals.owed(),
    attainable: totals.attainable,
    budget: funds.budget,
    committed: funds.committed,
    left: funds.left(),
    shown: PartnerWording {
      standing: totals.standing.with_commas(),
      earned: dollars(totals.earned),
      owed: dollars(totals.owed()),
      attainable: dollars(totals.attainable),
      budget: budget_text(funds.budget),
      committed: dollars(funds.committed),
      left: left_text(funds.left()),
    },
  }
}

view PartnersScreen() at "/partners" in Shell {
  live listed = await Server.partners.list()
  live columns = [
    column("name", "Partner", cell_class: "wrap", also_shows: ["region", "shown"]),
    column("rates", "Rates by birthday", sortable: false),
    column("standing", "Standing"),
    column("earned", "Earned"),
    column("owed", "Owed"),
    column("attainable", "Could still earn"),
    column("budget", "Budget"),
    column("committed", "Committed"),
    column("left", "Left"),
    data_table.actions_column("Edit"),
  ]
  live table = data_table.table(@listed.map(it => PartnerRow(it)), row => row.id, @columns)
  var is_adding = false
  var editing_id: Text? = none

  <title>"Partners"</title>
  <header>
    <hgroup><h1>"Partners"</h1><p>"Who plants, and what a living tree earns them."</p></hgroup>
    <button class="primary" on.click={@is_adding = true}>
      <Icon name={icons.plus}/>"Add a partner"
    </button>
  </header>
  <div class="partners">
    <DataTable table={@table} label="Partners" empty="There are no partners yet.">
      view cell(row, field) {
        match field {
          "name" => <div class="titled">
            <a class="row-link" href="/partners/{row.id}">{row.name}</a><small>{row.region}</small>
          </div>
          "standing" => "{row.shown.standing}"
          "earned" => "{row.shown.earned}"
          "owed" => "{row.shown.owed}"
          "attainable" => "{row.shown.attainable}"
          "budget" => "{row.shown.budget}"
          "committed" => "{row.shown.committed}"
          "left" => "{row.shown.left}"
          "actions" => <button
            class="ghost icon"
            aria-label="Edit {row.name}"
            on.click={@editing_id = row.id}
          >
            <Icon name={icons.pencil}/>
          </button>
          else => "{@table.cell_text(row, field)}"
        }
      }
    </DataTable>
  </div>
  if @is_adding { <NewPartnerDialog on.close={@is_adding = false}/> }
  if @listed.first_where(it => it.id == @editing_id) is some(partner) {
    <EditPartnerDialog id={partner.id} partner={partner.details} on.close={@editing_id = none}/>
  }
}
