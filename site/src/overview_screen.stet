// The first screen: a partner's own progress, or for an officer, the whole program's.
import icons { Icon }
import ../../src/account { Me }
import ../../src/overview
import ../../src/partners
import ./dashboard { Dashboard }
import ./figures { BudgetFigures }
import ./layout { Shell }
import ./wording { rates_sentence }

view OverviewScreen() at "/" in Shell {
  live me = await Server.account.me()
  live summary = await Server.overview.summary(none)
  live to_review = waiting_work(@me)

  <header>
    if @me.partner is some(partner) {
      <hgroup><h1>{partner.name}</h1><p>{rates_sentence(partner.rates)}</p></hgroup>
    } else if @me.is_officer {
      <hgroup><h1>"The whole program"</h1><p>"Every partner's trees and grants."</p></hgroup>
    } else {
      <h1>"Welcome, {@me.name}"</h1>
    }
    if not @to_review.is_empty() {
      <a class="button primary" href="/review">"Review {@to_review.join(" and ")}"</a>
    }
  </header>
  if @summary.totals.planted == 0 and @summary.unapproved == 0 {
    if @summary.funds is some(funds) { <BudgetFigures funds={funds}/> }
    <FirstSteps me={@me}/>
  } else {
    <Dashboard summary={@summary} mixes_partners={@me.is_officer}/>
  }
}

fn waiting_work(me: Me) -> List<Text> {
  var kinds = List<Text>()
  if me.plantings_to_review > 0 {
    kinds.push(me.plantings_to_review.with_noun("planting", "plantings"))
  }

  if me.counts_to_review > 0 { kinds.push(me.counts_to_review.with_noun("count", "counts")) }
  kinds
}

view FirstSteps(me: Me) {
  <div class="empty">
    <Icon name={icons.sprout}/>
    if me.is_officer {
      <p>
        "No trees have been recorded yet. Add a partner with its rates, and then invite its people."
      </p>
      <div class="row">
        <a class="button primary" href="/partners">"Add partners"</a>
        <a class="button" href="/people">"Invite people"</a>
      </div>
    } else if me.partner is none {
      <p>
        "A program officer has to place you with your organization. Its plots will then appear here."
      </p>
    } else {
      <p>
        "Add a plot and record what you've planted there. On each birthday, count the survivors."
      </p>
      <a class="button primary" href="/plots">"Go to your plots"</a>
    }
  </div>
}

// An officer's view of what one partner sees.
view PartnerScreen(id: Text) at "/partners/{id}" in Shell {
  live partner = await Server.partners.one(id)
  live summary = await Server.overview.summary(id)

  <title>{@partner.name}</title>
  <header><hgroup><h1>{@partner.name}</h1><p>{rates_sentence(@partner.rates)}</p></hgroup></header>
  if @summary.totals.planted == 0 and @summary.unapproved == 0 {
    if @summary.funds is some(funds) { <BudgetFigures funds={funds}/> }
    <p class="empty">"This partner hasn't recorded any trees yet."</p>
  } else {
    <Dashboard summary={@summary} mixes_partners={false}/>
  }
}
