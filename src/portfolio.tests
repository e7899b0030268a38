// Compares the server with a plain model, which is written from NOTES.md and counts in cents. A
// step has to be accepted exactly when the model allows it, and everyone's totals have to be the
// model's. So do the counts that are asked for, the plantings in Review and what's committed.
import calls { Edit, ExportCall, Seen }
import random { Rng }
import sim
import server/scenarios { TestClient, kill, start }
import ../share/details { Alive, PartnerDetails, Planted, Planting }
import ../share/funds { Funds }
import ../share/money { Budget, Rate, Rates }
import ../share/raise_offer { RaiseOffer }
import ./cast { Cast, acacias, add_plot, count_of, paying, seen_by }
import ./counts
import ./history
import ./main { play }
import ./overview
import ./partners
import ./payments
import ./plantings
import ./plots
import ./review

data ModelPartner {
  id: Text,
  person: TestClient,
  plot_ids: List<Text>,
  cents: List<Int>,
  budget: Int? = none,
}

data ModelCount { id: Text, age: Int, year: Int, alive: Int, is_paid: Bool = false }

type ModelState = awaiting | approved | returned

data ModelGroup {
  id: Text,
  partner: ModelPartner,  // as it was when the group was recorded, with its cents as raised
  plot_id: Text,
  replaces: Text? = none,
  year: Int,
  planted: Int,
  state: ModelState = :awaiting,
  accepted: List<ModelCount> = [],
  waiting: ModelCount? = none,
  returned: List<ModelCount> = [],  // until another is handed in for that age
  latest_id: Text? = none,          // of the last count that was handed in, whatever became of it
}

fn ModelGroup.alive(self) -> Int { @accepted.last()?.alive else @planted }
fn ModelGroup.age(self) -> Int { @accepted.last()?.age else 0 }
fn ModelGroup.planting(self) -> Planting { acacias(Planted(@planted), "{@year}-01-10") }
fn ModelGroup.has_counts(self) -> Bool { @waiting is not none or @age() > 0 }

// Whether the year of a birthday that's still to be counted has passed, with no count to show.
fn ModelGroup.has_missed(self, age: Int) -> Bool {
  is_returned =
    @returned.any(it => it.age == age and it.year == @year + age and it.alive <= @planted)
  age < 3 and @year + age + 1 <= 2027 and @waiting?.age != age and not is_returned
}

// The trees that had been planted in this group's gaps by a year's January 10.
fn ModelGroup.replanted_by(self, year: Int, groups: [ModelGroup]) -> Int {
  groups.filter(it => it.replaces == @id and it.year <= year).sum(it => it.planted)
}

fn ModelGroup.has_room(self, age: Int, alive: Int, groups: [ModelGroup]) -> Bool {
  alive + @replanted_by(@year + age, groups) <= @planted
}

fn ModelGroup.committed(self) -> Int {
  if @state is not :approved { return 0 }
  earned = @accepted.sum(it => it.alive * @partner.cents[it.age - 1])
  earned + @alive() * @partner.cents[@age()..].sum()
}

fn ModelPartner.committed(self, groups: [ModelGroup]) -> Int {
  groups.filter(it => it.partner.id == @id).sum(it => it.committed())
}

// Whether a group's partner would be within its budget if the group became `changed`.
fn is_affordable(changed: ModelGroup, both: [ModelPartner], groups: [ModelGroup]) -> Bool {
  partner = current(both, changed.partner)
  partner.committed(groups.map(it => if it.id == changed.id { changed } else { it }))
    <= (partner.budget else return true)
}

// Whether all replacements are younger than their group, and each has a gap of its own.
fn replacements_fit(groups: [ModelGroup]) -> Bool {
  groups.all(group => {
    var counts = copy group.accepted
    if group.waiting is some(count) { counts.push(count) }
    group.replanted_by(group.year, groups) == 0
      and group.replanted_by(2027, groups) <= group.planted
      and counts.all(it => group.has_room(it.age, it.alive, groups))
  })
}

test "the server accepts what a plain model does, and has the same totals" (seed: sim.Seed)
    with scenarios {
  set_time_limit(2m)
  play(() => {
    cast = Cast()
    var rng = random.new(seed), both = model_partners(cast), groups = List<ModelGroup>()
    for round in 0..6 {
      if round == 3 {
        change_rates(cast.olga, edit both[rng.below(2)], [0, 301, 707])
      }

      if round > 0 and round != 3 { nudge_rates(cast.olga, edit both[rng.below(2)], edit rng) }
      groups.push(plant(both[rng.below(2)], edit rng))
      if rng.below(4) > 0 { approve(cast.olga, both, edit groups, groups.size - 1) }
      compare_needed_counts(cast.olga, groups)
      for _ in 0..57 {
        position = rng.below(groups.size)
        match rng.below(25) {
          0 => fill_gaps(both, edit groups, position, edit rng)
          1 | 2 | 3 => correct(both, edit groups, position, edit rng)
          4 => if groups.size > 1 { remove(edit groups, position) }
          5 | 6 | 7 => approve(cast.olga, both, edit groups, position)
          8 => return_planting(cast.olga, edit groups[position])
          9 => send_again(edit groups[position])
          10 | 11 => change_budget(cast.olga, edit both[rng.below(2)], groups, edit rng)
          12 | 13 | 14 => raise(cast.olga, both, edit groups, position)
          else => take_step(cast.olga, both, edit groups[position], copy groups, edit rng)
        }
      }

      compare_totals(cast.olga, both, groups)
      check_numbers_differ(both)
    }

    kill()
    start([])
    compare_totals(cast.olga, both, groups)
  })
}

fn model_partners(cast: Cast) -> List<ModelPartner> {
  cast.olga.send(Server.partners.list()).map(listed => {
    person = if listed.id == cast.roots { cast.ann } else { cast.bo }
    plot_ids: List<Text> = [add_plot(person, "North"), add_plot(person, "South")]
    ModelPartner { id: listed.id, person, plot_ids, cents: [50, 75, 125] }
  })
}

fn in_dollars(cents: [Int]) -> Rates {
  rates = cents.map(it => Rate(Usd.units(it)))
  Rates { first: rates[0], second: rates[1], third: rates[2] }
}

fn change_rates(officer: TestClient, edit partner: ModelPartner, cents: List<Int>) {
  terms = officer.send(Server.partners.one(partner.id))
  changed = PartnerDetails { ..terms, rates: in_dollars(cents) }
  _ = officer.send(Server.partners.update(partner.id, Edit.of(terms, changed)))
  partner.cents = cents
}

// Each rate rises, stays or falls by itself, so that a raise often takes only some of them.
fn nudge_rates(officer: TestClient, edit partner: ModelPartner, edit rng: Rng) {
  cents = partner.cents.map(it => max(it + [-10, 0, 1, 40][rng.below(4)], 0))
  change_rates(officer, edit partner, cents)
}

// The amounts are close to what's committed, so that a budget is often what decides a step.
fn change_budget(
  officer: TestClient,
  edit partner: ModelPartner,
  groups: [ModelGroup],
  edit rng: Rng,
) {
  margins: [Int?] = [none, -1, 0, 250, 1_000, 3_000]
  committed = partner.committed(groups)
  cents = margins[rng.below(margins.size)].map(margin => max(committed + margin, 0))
  terms = officer.send(Server.partners.one(partner.id))
  changed = PartnerDetails { ..terms, budget: cents.map(it => Budget(Usd.units(it))) }
  is_allowed = (cents else committed) >= committed
  _ = attempt(is_allowed, officer, Server.partners.update(partner.id, Edit.of(terms, changed)))
  if is_allowed { partner.budget = cents }
}

fn plant(partner: ModelPartner, edit rng: Rng) -> ModelGroup {
  (year, planted) = (rng.between(2023, 2025), Planted(rng.between(1, 9)))
  planting = acacias(planted, "{year}-01-10")
  plot_id = partner.plot_ids[rng.below(2)]
  id = partner.person.send(Server.plantings.record(plot_id, none, planting))
  ModelGroup { id, partner, plot_id, year, planted }
}

fn fill_gaps(both: [ModelPartner], edit groups: List<ModelGroup>, position: Int, edit rng: Rng) {
  older = copy groups[position]
  younger = ModelGroup {
    id: "",
    partner: current(both, older.partner),
    plot_id: older.plot_id,
    replaces: older.id,
    year: min(older.year + rng.between(0, 3), 2027),
    planted: rng.between(1, 4),
  }

  call = Server.plantings.record(older.plot_id, older.id, younger.planting())
  if attempt(replacements_fit(groups + [younger]), older.partner.person, call) is some(id) {
    groups.push(ModelGroup { ..younger, id })
  }
}

fn current(both: [ModelPartner], partner: ModelPartner) -> ModelPartner {
  both.first_where(it => it.id == partner.id) else panic("there are only those two")
}

fn correct(both: [ModelPartner], edit groups: List<ModelGroup>, position: Int, edit rng: Rng) {
  was = copy groups[position]
  var now = ModelGroup {
    ..was,
    year: min(was.year + [-1, 0, 0, 1][rng.below(4)], 2027),
    planted: max(was.planted + rng.between(-3, 3), 1),
  }

  if now.planting() != was.planting() { now.state = :awaiting }
  corrected = groups.map(it => if it.id == was.id { now } else { it })
  is_allowed = not was.has_counts()
    and (now.year == was.year or was.replanted_by(2027, groups) == 0)
    and (now.planted <= was.planted or current(both, was.partner).cents == was.partner.cents)
    and replacements_fit(corrected)
  call = Server.plantings.correct(was.id, Edit.of(was.planting(), now.planting()))
  if attempt(is_allowed, was.partner.person, call) is not none { groups = corrected }
}

fn approve(
  officer: TestClient,
  both: [ModelPartner],
  edit groups: List<ModelGroup>,
  position: Int,
) {
  group = copy groups[position]
  is_allowed = group.state is :awaiting
    and groups.all(it => it.id != group.replaces or it.state is :approved)
    and is_affordable(ModelGroup { ..group, state: :approved }, both, groups)
  call = Server.review.approve_planting(group.id, seen_by(officer, group.plot_id, group.id))
  _ = attempt(is_allowed, officer, call)
  if is_allowed { groups[position].state = :approved }
}

fn return_planting(officer: TestClient, edit group: ModelGroup) {
  is_allowed = group.state is not :returned and not group.has_counts()
  call = Server.review.return_planting(group.id, seen_by(officer, group.plot_id, group.id), "No.")
  _ = attempt(is_allowed, officer, call)
  if is_allowed { group.state = :returned }
}

fn send_again(edit group: ModelGroup) {
  (person, is_allowed) = (copy group.partner.person, group.state is :returned)
  call = Server.plantings.send_again(group.id, seen_by(person, group.plot_id, group.id))
  _ = attempt(is_allowed, person, call)
  if is_allowed { group.state = :awaiting }
}

// An offer has to be just the model's. Where there should be none, the raise is sent anyway.
fn raise(officer: TestClient, both: [ModelPartner], edit groups: List<ModelGroup>, position: Int) {
  was = copy groups[position]
  agreed = current(both, was.partner).cents
  var now = copy was
  for age in 1..=3 {
    if was.year + age > 2027 {
      now.partner.cents[age - 1] = max(was.partner.cents[age - 1], agreed[age - 1])
    }
  }

  shown = officer.send(Server.plots.one(was.plot_id)).groups.first_where(it => it.id == was.id)
  offer = RaiseOffer {
    revision: shown?.revision else panic("it's on that plot"),
    was: in_dollars(was.partner.cents),
    now: in_dollars(now.partner.cents),
    rise: model_totals([now]).attainable - model_totals([was]).attainable,
  }

  is_offered = was.state is :approved and now.partner.cents != was.partner.cents
  expect shown?.raise == if is_offered { some(offer) } else { none }
  is_allowed = is_offered and is_affordable(now, both, groups)
  _ = attempt(is_allowed, officer, Server.review.raise_rates(was.id, Seen.of(offer)))
  if is_allowed { groups[position] = now }
}

// The plot's history has to keep every line, and gain one.
fn remove(edit groups: List<ModelGroup>, position: Int) {
  group = copy groups[position]
  (person, reading) = (group.partner.person, Server.history.of_plot(group.plot_id))
  lines = person.send(reading)
  is_allowed = not group.has_counts() and group.replanted_by(2027, groups) == 0
  _ = attempt(is_allowed, person, Server.plantings.remove(group.id, Seen.of(group.planting())))
  if not is_allowed { return }
  groups.retain(it => it.id != group.id)
  later = person.send(reading)
  expect later[0].deed is :removed and later[1..] == lines
}

table Step  | weight: F64 {
  hand_in   | 5.0
  accept    | 4.0
  pay       | 3.0
  withdraw  | 0.5
  send_back | 0.5
  take_back | 1.0
}

fn take_step(
  officer: TestClient,
  both: [ModelPartner],
  edit group: ModelGroup,
  groups: [ModelGroup],
  edit rng: Rng,
) {
  id = copy group.latest_id else return hand_in(edit group, groups, edit rng)
  is_waiting = group.waiting is not none
  match Step.all[rng.weighted(Step.all.map(it => it.weight)) else panic("each has a weight")] {
    :hand_in => hand_in(edit group, groups, edit rng)
    :pay => pay(officer, edit group, rng.between(1, 3))
    :accept => {
      _ = attempt(is_waiting, officer, Server.review.accept(group.id, id))
      if group.waiting.take() is some(count) { group.accepted.push(count) }
    }
    :withdraw => {
      _ = attempt(is_waiting, group.partner.person, Server.counts.withdraw(group.id, id))
      group.waiting = none
    }
    :send_back => {
      _ = attempt(is_waiting, officer, Server.review.send_back(group.id, id, "No."))
      if group.waiting.take() is some(count) { group.returned.push(count) }
    }
    :take_back => if rng.choice(group.accepted) is some(count) {
      undone = ModelGroup { ..group, accepted: group.accepted.filter(it => it.id != count.id) }
      is_allowed = count.age == group.age()
        and not count.is_paid
        and not is_waiting
        and is_affordable(undone, both, groups)
      _ = attempt(is_allowed, officer, Server.review.take_back(group.id, count.id, "No."))
      if is_allowed and group.accepted.pop() is some(latest) { group.returned.push(latest) }
    }
  }
}

fn hand_in(edit group: ModelGroup, groups: [ModelGroup], edit rng: Rng) {
  (age, alive) =
    (rng.between(1, min(group.age() + 2, 3)), max(group.alive() + rng.between(-2, 1), 0))
  year = group.year + age
  is_allowed = group.state is :approved
    and group.waiting is none
    and age > group.age()
    and alive <= group.alive()
    and year <= 2027
    and group.has_room(age, alive, groups)
  count = count_of(Birthday.all[age - 1], Alive(alive), "{year}-01-10")
  if attempt(is_allowed, group.partner.person, Server.counts.hand_in(group.id, count)) is some(id) {
    group.waiting = ModelCount { id, age, year, alive }
    group.returned.retain(it => it.age != age)
    group.latest_id = id
  }
}

// If that birthday has no accepted count, this tries to pay it for the trees that are standing.
fn pay(officer: TestClient, edit group: ModelGroup, age: Int) {
  counted = group.accepted.first_where(it => it.age == age)
  cents = (counted?.alive else group.alive()) * group.partner.cents[age - 1]
  is_allowed = counted?.is_paid == false and cents > 0
  payment = paying(group.partner.id, [(group.id, Birthday.all[age - 1], Usd.units(cents))])
  _ = attempt(is_allowed, officer, payment)
  for edit count in group.accepted {
    if is_allowed and count.age == age { count.is_paid = true }
  }
}

// Sends the call, and expects it to be refused unless it's allowed.
fn attempt<T: Owned>(is_allowed: Bool, client: TestClient, call: ExportCall<T>) -> T? {
  if is_allowed { return some(client.send(call)) }
  expect client.send(call) fails e and e.kind is :invalid
  none
}

fn model_totals(groups: [ModelGroup]) -> Totals {
  var totals = Totals {}
  for group in groups {
    if group.state is not :approved { continue }
    totals.planted += group.planted
    totals.standing += group.alive()
    if group.age() == 0 { totals.uncounted += group.planted }
    for age in 1..=3 {
      cents = group.partner.cents[age - 1]
      if group.accepted.first_where(it => it.age == age) is some(count) {
        totals.earned += Usd.units(cents * count.alive)
        totals.lost += Usd.units(cents * (group.planted - count.alive))
        if count.is_paid { totals.paid += Usd.units(cents * count.alive) }
      } else if age < group.age() or group.has_missed(age) {
        totals.lost += Usd.units(cents * group.planted)
      } else {
        totals.attainable += Usd.units(cents * group.alive())
        totals.lost += Usd.units(cents * (group.planted - group.alive()))
      }
    }
  }

  totals
}

// The group and the age of each count that's asked for now.
fn model_needed_counts(groups: [ModelGroup]) -> List<(Text, Int)> {
  var needed = List<(Text, Int)>()
  for group in groups {
    if group.state is not :approved or group.waiting is not none or group.alive() == 0 { continue }
    for age in 1..=3 {
      if group.has_missed(age) { continue }
      if age > group.age() and group.year + age <= 2027 { needed.push((group.id, age)) }
    }
  }

  needed.sorted()
}

fn compare_needed_counts(officer: TestClient, groups: [ModelGroup]) {
  listed = officer.send(Server.overview.summary(none)).next_counts
  needed = listed.filter(it => it.milestone.stage.needs_count)
  expect needed.map(it => (it.group_id, it.milestone.birthday.years)).sorted()
    == model_needed_counts(groups)
}

fn compare_totals(officer: TestClient, both: [ModelPartner], groups: [ModelGroup]) {
  expect officer.send(Server.overview.summary(none)).totals == model_totals(groups)
  listed = officer.send(Server.partners.list())
  expect officer.send(Server.review.planting_queue()).map(it => it.id).sorted()
    == groups.filter(it => it.state is :awaiting).map(it => it.id).sorted()
  for partner in both {
    ModelPartner { id, person, .. } = partner
    expected = model_totals(groups.filter(it => it.partner.id == id))
    expect listed.first_where(it => it.id == id)?.totals == expected
    expect officer.send(Server.overview.summary(id)).totals == expected
    expect person.send(Server.overview.summary(none)).totals == expected

    funds = Funds {
      budget: partner.budget.map(it => Budget(Usd.units(it))),
      committed: Usd.units(partner.committed(groups)),
    }

    expect listed.first_where(it => it.id == id)?.funds == funds
    expect person.send(Server.overview.summary(none)).funds == funds
    expect expected.earned + expected.attainable <= (funds.budget else funds.committed)

    ledger = person.send(Server.payments.ledger()).map(it => it.milestone)
    expect ledger.sum(it => it.amount) == expected.earned
    expect ledger.filter(it => it.stage is :paid).sum(it => it.amount) == expected.paid
  }
}

// No two groups that a plot has ever had share a number.
fn check_numbers_differ(both: [ModelPartner]) {
  for ModelPartner { person, plot_ids, .. } in both {
    for id in plot_ids {
      plantings = person.send(Server.history.of_plot(id)).filter(it => it.deed is :recorded(_))
      expect Set.of(plantings.map(it => it.group_number)).size == plantings.size
    }
  }
}
