// The figures, curves and next counts of one partner, or of them all.
import locale
import widgets/tabs
import ../../share/money { Usd }
import ../../share/totals { Totals }
import ../../src/overview { Comparison, Facet, Overview }
import ../../src/portfolio { Entry }
import ./figures { BudgetFigures, KeyFigures, StageBadge }
import ./line_chart { LineChart, color_count, position }
import ./survival_charts
import ./wording { dollars }

pub view Dashboard(summary: Overview, mixes_partners: Bool) {
  if summary.unapproved > 0 {
    <p class="alert">
      "These figures leave out {summary.unapproved.with_noun("planting that isn't", "plantings that aren't")} approved."
    </p>
  }
  <KeyFigures totals={summary.totals}/>
  if summary.funds is some(funds) { <BudgetFigures funds={funds}/> }
  <div class="dashboard">
    <NextCounts entries={summary.next_counts} mixes_partners={mixes_partners}/>
    <div class="stack">
      <Survival comparisons={summary.comparisons} mixes_partners={mixes_partners}/>
      <GrantBar totals={summary.totals}/>
    </div>
  </div>
}

view Survival(comparisons: [Comparison], mixes_partners: Bool) {
  var facet = Facet.planting
  live facets =
    Facet.all.filter(it => it != if mixes_partners { Facet.plot } else { Facet.partner })
  live curves = comparisons.first_where(it => it.facet == @facet)?.curves else []

  <div class="card stack">
    <hgroup>
      <h2>"Survival"</h2>
      <p>
        "Each dot covers only the groups with an accepted count at that age, so a curve can rise."
      </p>
    </hgroup>
    <tabs.Tabs
      id="facet"
      aria-label="Compare"
      items={@facets}
      selected={@facet}
      on.select={@facet = value}
    >
      view label(choice) { "By {choice.name}" }
    </tabs.Tabs>
    <tabs.Panel id="facet">
      if @curves.is_empty() {
        <p class="empty">"The curves begin with the first accepted count."</p>
      } else {
        <LineChart chart={survival_charts.by_age(@curves[..min(@curves.size, color_count)])}/>
      }
      if @curves.size > color_count {
        <small class="muted">"These are the {color_count} largest of {@curves.size}."</small>
      }
    </tabs.Panel>
  </div>
}

table Part   | label: Str {
  paid       | "Paid"
  owed       | "Owed"
  attainable | "Could still earn"
  lost       | "Out of reach"
}

fn Part.amount_in(self, totals: Totals) -> Usd {
  match self {
    :paid => totals.paid
    :owed => totals.owed()
    :attainable => totals.attainable
    :lost => totals.lost
  }
}

view GrantBar(totals: Totals) {
  live whole = Part.all.sum(part => part.amount_in(totals))

  if @whole > 0 {
    <div class="card stack">
      <hgroup>
        <h2>"The grant"</h2>
        <p>"It would come to {dollars(@whole)} if every tree reached its 3rd birthday."</p>
      </hgroup>
      <div class="grant-bar" aria-hidden="true">
        for part in Part.all key part {
          <div
            class="part-{part.name}"
            style.width="{position(part.amount_in(totals).units, @whole.units)}%"
          ></div>
        }
      </div>
      <dl class="grant-parts">
        for part in Part.all key part {
          <div class="part-{part.name}">
            <dt>{part.label}</dt><dd>{dollars(part.amount_in(totals))}</dd>
          </div>
        }
      </dl>
    </div>
  }
}

const shown_at_first = 7

view NextCounts(entries: [Entry], mixes_partners: Bool) {
  var shows_all = false

  <div class="card stack">
    <h2>"Next counts"</h2>
    if entries.is_empty() { <p class="empty">"There's nothing to count."</p> }
    <ul class="list next-counts">
      for i, entry in entries if @shows_all or i < shown_at_first {
        <li>
          <div>
            <a href="/plots/{entry.plot_id}#group-{entry.group_id}">{entry.title}</a>
            if mixes_partners { <small>{entry.partner_name}</small> }
            <small>
              "{entry.milestone.birthday.ordinal} birthday, {locale.date(entry.milestone.date)}"
            </small>
          </div>
          <StageBadge stage={entry.milestone.stage}/>
        </li>
      }
    </ul>
    if entries.size > shown_at_first and not @shows_all {
      <button class="ghost" on.click={@shows_all = true}>"Show all {entries.size}"</button>
    }
  </div>
}
