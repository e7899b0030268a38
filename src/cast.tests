// The people and the plot that most scenes begin with, and the steps that they share. A scene
// starts on 2027-03-01. For more people, use `invited` in people.tests or `joined` in
// account.tests.
import calls { Edit, ExportCall, Seen }
import codec
import test_tabs { BrowserTab, css }
import server/scenarios { TestClient }
import ../share/birthday { Birthday, date }
import ../share/details { Alive, Count, PartnerDetails, Planted, Planting, PlotDetails, Transfer }
import ../share/money { Budget, Rates, Usd }
import ../share/words { Name, Reason }
import ./account { signed_in }
import ./counts
import ./history { Deed }
import ./overview
import ./partners
import ./payments { PaidLine }
import ./people { invited }
import ./plantings
import ./plots
import ./portfolio { ShownGroup }
import ./review

// Olga is an officer. Ann works for Roots, whose plot is Ridge, and Bo works for Canopy.
pub data Cast { olga: TestClient, ann: TestClient, bo: TestClient, roots: Text, ridge: Text }

pub fn Cast.new() -> Cast {
  (olga, _) = invited("olga", :officer)
  (roots, canopy) = (add_partner(olga, "Roots"), add_partner(olga, "Canopy"))
  ((ann, _), (bo, _)) = (invited("ann", partner_id: roots), invited("bo", partner_id: canopy))
  Cast { olga, ridge: add_plot(ann, "Ridge"), ann, bo, roots }
}

// The admin makes someone an officer, who then has to sign in again.
pub fn promote(user_id: Str) {
  signed_in("admin").send(Server.people.set_role(user_id, :officer))
}

// ## Partners and their terms

// Each birthday has a different rate, so that a test notices if the wrong one is used.
pub const usual_rates = Rates { first: 0.50, second: 0.75, third: 1.25 }
pub const higher_rates = Rates { first: 0.60, second: 0.90, third: 1.50 }

pub fn usual_terms(name: Name) -> PartnerDetails {
  PartnerDetails { name, region: "Kenya", rates: usual_rates }
}

pub fn add_partner(officer: TestClient, name: Name) -> Text {
  officer.send(Server.partners.add(usual_terms(name)))
}

// Olga changes the rates of Roots.
pub fn Cast.set_rates(self, rates: Rates) {
  terms = @olga.send(Server.partners.one(@roots))
  _ = @olga.send(Server.partners.update(@roots, Edit.of(terms, PartnerDetails { ..terms, rates })))
}

pub fn Cast.set_budget(self, budget: Budget?) {
  terms = @olga.send(Server.partners.one(@roots))
  _ = @olga.send(Server.partners.update(@roots, Edit.of(terms, PartnerDetails { ..terms, budget })))
}

// What Ann is told is committed, and left.
pub fn Cast.committed_and_left(self) -> (Usd, Usd?) {
  funds = @ann.send(Server.overview.summary(none)).funds else panic("Ann has a partner")
  (funds.committed, funds.left())
}

// ## Plots and plantings

pub fn plot_named(name: Name) -> PlotDetails { PlotDetails { name, place: "Nyeri" } }

pub fn add_plot(partner: TestClient, name: Name) -> Text {
  partner.send(Server.plots.add(plot_named(name)))
}

pub fn acacias(trees: Planted, planted_on: Str) -> Planting {
  Planting { species: "Acacia", planted_on: date(planted_on), trees }
}

// Ann records a group on Ridge, and this returns its id.
pub fn Cast.record(self, trees: Planted, planted_on: Str, replaces: Text? = none) -> Text {
  @ann.send(Server.plantings.record(@ridge, replaces, acacias(trees, planted_on)))
}

// Ann records a group on Ridge, and Olga approves it.
pub fn Cast.plant(self, trees: Planted, planted_on: Str, replaces: Text? = none) -> Text {
  id = @record(trees, planted_on, replaces: replaces)
  @approve(id)
  id
}

// The revision of a group that someone would see if they opened its plot now.
pub fn seen_by(person: TestClient, plot_id: Str, group_id: Str) -> Seen<Int> {
  groups = person.send(Server.plots.one(plot_id)).groups
  Seen.of(groups.first_where(it => it.id == group_id)?.revision else panic("it's on that plot"))
}

pub fn approve(officer: TestClient, plot_id: Str, group_id: Str) {
  officer.send(Server.review.approve_planting(group_id, seen_by(officer, plot_id, group_id)))
}

pub fn Cast.seen(self, group_id: Str) -> Seen<Int> { seen_by(@olga, @ridge, group_id) }

pub fn Cast.approve(self, group_id: Str) { approve(@olga, @ridge, group_id) }

pub fn Cast.return_planting(self, group_id: Str, reason: Reason) {
  @olga.send(Server.review.return_planting(group_id, @seen(group_id), reason))
}

pub fn Cast.send_again(self, group_id: Str) {
  @ann.send(Server.plantings.send_again(group_id, @seen(group_id)))
}

pub fn Cast.correct(self, group_id: Str, was: Planting, now: Planting) {
  _ = @ann.send(Server.plantings.correct(group_id, Edit.of(was, now)))
}

pub fn Cast.remove(self, group_id: Str, seen: Planting) {
  @ann.send(Server.plantings.remove(group_id, Seen.of(seen)))
}

// A group on Ridge, as Olga sees it.
pub fn Cast.shown(self, group_id: Str) -> ShownGroup {
  groups = @olga.send(Server.plots.one(@ridge)).groups
  groups.first_where(it => it.id == group_id) else panic("it's on Ridge")
}

pub fn Cast.attainable(self, group_id: Str) -> Usd { @shown(group_id).totals.attainable }

// ## Raises

// The raise that Olga is offered now, to be sent now or later.
pub fn Cast.raising(self, group_id: Str) -> ExportCall<()> {
  offer = @shown(group_id).raise else panic("a raise is offered")
  Server.review.raise_rates(group_id, Seen.of(offer))
}

pub fn Cast.raise(self, group_id: Str) { @olga.send(@raising(group_id)) }

// The raises in Ridge's history, the oldest first.
pub fn Cast.raises_made(self) -> List<Deed> {
  deeds = @ann.send(Server.history.of_plot(@ridge)).map(it => it.deed)
  deeds.filter(it => it is :raised(_, _)).reversed()
}

// ## Counts and payments

pub fn count_of(birthday: Birthday, alive: Alive, counted_on: Str) -> Count {
  Count { birthday, counted_on: date(counted_on), alive }
}

// Ann hands in a count, and this returns its id.
pub fn Cast.hand_in(self, group_id: Str, birthday: Birthday, alive: Alive, day: Str) -> Text {
  @ann.send(Server.counts.hand_in(group_id, count_of(birthday, alive, day)))
}

// Ann hands in a count, and Olga accepts it.
pub fn Cast.count(self, group_id: Str, birthday: Birthday, alive: Alive, day: Str) {
  @olga.send(Server.review.accept(group_id, @hand_in(group_id, birthday, alive, day)))
}

pub fn tiny_png() -> List<u8> {
  codec.from_base64(
    "iVBORw0KGgoAAAANSUhEUgAAAAEAAAABCAYAAAAfFcSJAAAADUlEQVR42mNk+M9QDwADhgGAWjR9awAAAABJRU5ErkJggg=="
  ) else panic("that's base64")
}

pub fn paying(
  partner_id: Str,
  lines: [(Text, Birthday, Usd)],
  day: Str = "2027-02-20",
) -> ExportCall<()> {
  Server.payments.record(
    partner_id,
    lines.map(((group_id, birthday, amount)) => PaidLine { group_id, birthday, amount }),
    Transfer { paid_on: date(day), reference: "TR-17" },
  )
}

// Gives Ridge a history, and returns the ids of its two groups. The rates are $0.50, $0.75 and
// $1.25.
// - Group 1 had 1,000 trees. 800 earned $400, which is paid, and 700 earned $525, which is owed.
//   Its third birthday could earn $875.
// - Group 2 is 200 replacements. Their first count is due, and they could earn $500 in all.
// Bo's plot, Lagoon, has 300 mangroves, of which 150 have earned $75. They could earn $300 more.
pub fn Cast.grow(self) -> (Text, Text) {
  older = @plant(1_000, "2025-01-10")
  @count(older, :first, 800, "2026-01-10")
  @count(older, :second, 700, "2027-01-10")
  @olga.send(paying(@roots, [(older, :first, 400)]))

  mangroves = Planting { ..acacias(300, "2025-06-01"), species: "Mangrove" }
  lagoon = add_plot(@bo, "Lagoon")
  id = @bo.send(Server.plantings.record(lagoon, none, mangroves))
  approve(@olga, lagoon, id)
  report_id = @bo.send(Server.counts.hand_in(id, count_of(:first, 150, "2026-06-01")))
  @olga.send(Server.review.accept(id, report_id))
  (older, @plant(200, "2026-02-01", replaces: older))
}

// ## Reading the page

// The texts of what `selector` matches on Review's card that has this title.
pub fn on_card(tab: BrowserTab, title: Str, selector: Str) -> List<Text> {
  position = tab.texts(css(".review h2")).find(title) else panic("no card has that title")
  tab.texts(css(".review:nth-of-type({position + 1}) {selector}"))
}

pub const removal_warning = "A group that had a planting or a count returned was removed from this plot. The plot's history says why it was returned."

pub fn twin_warning(number: Int) -> Text {
  "Group {number} on this plot has the same date, number of trees and species. Check that this isn't the same planting twice."
}

// Where a chart has drawn a dot, from its left and from its top.
pub fn place_of(tab: BrowserTab, dot: Str) -> Text {
  "{tab.attribute(dot, "cx") else ""} {tab.attribute(dot, "cy") else ""}"
}
