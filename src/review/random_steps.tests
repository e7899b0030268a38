// Two officers and a partner take random steps, and every card in Review has to say just what a
// plain record of those steps does. The server decides which steps are allowed, and portfolio.tests
// checks that.
import calls { Edit, Seen }
import random { Rng }
import sim
import test_tabs { BrowserTab, css }
import server/scenarios { TestClient, wait }
import ../../share/approval { Approval }
import ../../share/birthday { Birthday }
import ../../share/details { Alive, Count, Planted, Planting }
import ../../share/words { Name, Reason }
import ../account { signed_in }
import ../cast {
  Cast, acacias, add_plot, approve, count_of, on_card, removal_warning, seen_by, twin_warning,
}
import ../counts
import ../main { play }
import ../plantings
import ../review

data ModelPlot { id: Text, name: Text }
data ModelCount { id: Text, count: Count }

data ModelGroup {
  id: Text,
  plot: ModelPlot,
  number: Int,
  replaces: Text?,
  planting: Planting,
  approval: Approval = :awaiting,
  waiting: ModelCount? = none,
  accepted: List<ModelCount> = [],
  is_removed: Bool = false,

  // These are as a card words them, the newest first.
  count_returns: List<Text> = [],
  planting_returns: List<Text> = [],
}

// The officer who takes a step, and what they'd say if it's a return.
data Turn { officer: TestClient, name: Text, day: Int, reason: Reason }

fn Turn.line(self, what: Str) -> Text { "On Mar {@day}, 2027, {@name} returned {what}. {@reason}" }

test "whatever a partner does, each card warns of just the returns and twins that bear on it" (
  seed: sim.Seed,
) with scenarios, test_tabs {
  set_time_limit(3m)
  play(() => {
    cast = Cast()
    officers = [(cast.olga, "olga"), (signed_in("admin"), "Admin")]
    ridge = ModelPlot { id: cast.ridge, name: "Ridge" }
    vale = ModelPlot { id: add_plot(cast.ann, "Vale"), name: "Vale" }
    var rng = random.new(seed), groups = List<ModelGroup>()
    for day in 1..=3 {
      for plot in [ridge, vale] { record(cast.ann, edit groups, plot, none, edit rng) }
      tab = cast.olga.open_tab("/review")
      for step in 0..40 {
        (officer, name) = officers[rng.below(2)]
        turn = Turn { officer, name, day, reason: Reason("Reason {day}-{step}") }
        take_step(cast.ann, turn, edit groups, edit rng) catch _ {}
        if step % 8 == 7 { compare_cards(tab, groups) }
      }

      tab.close()
      wait(24h)
    }
  })
}

// There are few to choose from, and a correction may leave a returned count too large or too early.
fn any_planting(year: Int, edit rng: Rng) -> Planting {
  species: [Name] = ["Érable", "éRABLE", "Érable", "Fig"]
  planting = acacias(Planted([3, 9][rng.below(2)]), "{year}-01-{rng.between(10, 11)}")
  Planting { ..planting, species: species[rng.below(species.size)] }
}

fn record(
  partner: TestClient,
  edit groups: List<ModelGroup>,
  plot: ModelPlot,
  replaces: Text?,
  edit rng: Rng,
) {
  planting = any_planting(if replaces is none { 2023 } else { 2024 }, edit rng)
  id = partner.send(Server.plantings.record(plot.id, replaces, planting))
  number = groups.count(it => it.plot == plot) + 1
  groups.push(ModelGroup { id, plot, number, replaces, planting })
}

// This fails, and leaves the model as it was, if the server refuses the step.
fn take_step(partner: TestClient, turn: Turn, edit groups: List<ModelGroup>, edit rng: Rng) {
  position = rng.below(groups.size)
  was = copy groups[position]
  if was.is_removed {
    return record(partner, edit groups, was.plot, none, edit rng)
  }

  if rng.below(8) == 0 {
    return record(partner, edit groups, was.plot, was.id, edit rng)
  }

  if was.approval is :approved and rng.below(4) > 0 {
    step_on_count(partner, turn, edit groups[position], edit rng)
  } else {
    step_on_planting(partner, turn, edit groups[position], edit rng)
  }
}

fn step_on_planting(partner: TestClient, turn: Turn, edit trees: ModelGroup, edit rng: Rng) {
  seen = seen_by(partner, trees.plot.id, trees.id)
  match (trees.approval, rng.below(8)) {
    (_, 0) => {
      partner.send(Server.plantings.remove(trees.id, Seen.of(trees.planting)))
      trees.is_removed = true
    }
    (_, 1 | 2) => {
      planting = any_planting(trees.planting.planted_on.year, edit rng)
      _ = partner.send(Server.plantings.correct(trees.id, Edit.of(trees.planting, planting)))
      if planting != trees.planting { trees.approval = :awaiting }
      trees.planting = planting
    }
    (:returned(_), _) => {
      partner.send(Server.plantings.send_again(trees.id, seen))
      trees.approval = :awaiting
    }
    (:awaiting, 3..=5) => {
      approve(turn.officer, trees.plot.id, trees.id)
      trees.approval = :approved
    }
    else => {
      turn.officer.send(Server.review.return_planting(trees.id, seen, turn.reason))
      trees.approval = :returned(turn.reason)
      trees.planting_returns.insert(0, turn.line("the planting of {trees.planting.trees} trees"))
    }
  }
}

fn step_on_count(partner: TestClient, turn: Turn, edit trees: ModelGroup, edit rng: Rng) {
  match (copy trees.waiting, copy trees.accepted.last(), rng.below(4)) {
    (some(waiting), _, 0) => {
      partner.send(Server.counts.withdraw(trees.id, waiting.id))
      trees.waiting = none
    }
    (some(waiting), _, 1) => {
      turn.officer.send(Server.review.accept(trees.id, waiting.id))
      trees.accepted.push(waiting)
      trees.waiting = none
    }
    (some(waiting), _, _) => {
      turn.officer.send(Server.review.send_back(trees.id, waiting.id, turn.reason))
      trees.count_returns.insert(0, turn.line(wording_of(waiting.count)))
      trees.waiting = none
    }
    (none, some(latest), 0..=2) => {
      turn.officer.send(Server.review.take_back(trees.id, latest.id, turn.reason))
      trees.count_returns.insert(0, turn.line(wording_of(latest.count)))
      _ = trees.accepted.pop()
    }
    else => {
      (birthday, alive) = (Birthday.all[rng.below(3)], Alive(rng.below(trees.planting.trees)))
      count = count_of(birthday, alive, "{birthday.date(trees.planting.planted_on)}")
      trees.waiting = ModelCount { id: partner.send(Server.counts.hand_in(trees.id, count)), count }
    }
  }
}

fn wording_of(count: Count) -> Text {
  "a count of {count.alive} for the {count.birthday.ordinal} birthday"
}

fn compare_cards(tab: BrowserTab, groups: [ModelGroup]) {
  tab.reload()
  waiting = groups.filter(it => {
    not it.is_removed and (it.approval is :awaiting or it.waiting is not none)
  })

  expect tab.count(css(".review")) == waiting.size
  for trees in waiting {
    (title, is_planting) = ("{trees.plot.name}, Group {trees.number}", trees.approval is :awaiting)
    expect on_card(tab, title, ".returns li")
      == if is_planting { trees.planting_returns } else { trees.count_returns }

    has_lost_a_return = groups.any(it => {
      it.plot == trees.plot
        and it.is_removed
        and not (it.count_returns + it.planting_returns).is_empty()
    })

    warnings = on_card(tab, title, ".alert")
    expect warnings.has(removal_warning) == (is_planting and has_lost_a_return)
    twins = groups.filter(it => is_planting and are_twins(it, trees)).map(it => it.number)
    expect warnings.filter(it => it.contains("the same planting twice")).join("")
      == (twins.min().map(twin_warning) else "")
    expect on_card(tab, title, ".replaced") == groups.filter_map(older => {
      if older.id != trees.replaces { return none }
      :returned(reason) = older.approval else return none
      "Group {older.number}, which these trees replace, is now returned. {reason}"
    })
  }
}

fn are_twins(other: ModelGroup, trees: ModelGroup) -> Bool {
  other.id != trees.id
    and not other.is_removed
    and other.plot == trees.plot
    and other.planting.planted_on == trees.planting.planted_on
    and other.planting.trees == trees.planting.trees
    and (other.planting.species == "Fig") == (trees.planting.species == "Fig")
}
