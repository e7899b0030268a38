// Two officers and a partner take random steps, and every card in Review has to say just what a
// plain record of those steps does. The server decides which steps are allowed, and portfolio.tests
// checks that.
import calls { Edit, Seen }
import random { Rng }
import sim
import test_tabs { BrowserTab, css }
import server/scenarios { TestClient, wait }
import ../../share/approval { Approval }
import ../../share/birthday { Birthday }
import ../../share/details { Alive, Count, Planted, Planting }
import ../../share/words { Name, Reason }
import ../account { signed_in }
import ../cast {
  Cast, acacias, add_plot, approve, count_of, on_card, removal_warning, seen_by, twin_warning,
}
import ../counts
import ../main { play }
import ../plantings
import ../review

data ModelPlot { id: Text, name: Text }
data ModelCount { id: Text, count: Count }

data ModelGroup {
  id: Text,
  plot: ModelPlot,
  number: Int,
  replaces: Text?,
  planting: Planting,
  approval: Approval = :awaiting,
  waiting: ModelCount? = none,
  accepted: List<ModelCount> = [],
  is_removed: Bool = false,

  // These are as a card words them, the newest first.
  count_returns: List<Text> = [],
  planting_returns: List<Text> = [],
}

// The officer who takes a step, and what they'd say if it's a return.
data Turn { officer: TestClient, name: Text, day: Int, reason: Reason }

fn Turn.line(self, what: Str) -> Text { "On Mar {@day}, 2027, {@name} returned {what}. {@reason}" }

test "whatever a partner does, each card warns of just the returns and twins that bear on it" (
  seed: sim.Seed,
) with scenarios, test_tabs {
  set_time_limit(3m)
  play(() => {
    cast = Cast()
    officers = [(cast.olga, "olga"), (signed_in("admin"), "Admin")]
    ridge = ModelPlot { id: cast.ridge, name: "Ridge" }
    vale = ModelPlot { id: add_plot(cast.ann, "Vale"), name: "Vale" }
    var rng = random.new(seed), groups = List<ModelGroup>()
    for day in 1..=3 {
      for plot in [ridge, vale] { record(cast.ann, edit groups, plot, none, edit rng) }
      tab = cast.olga.open_tab("/review")
      for step in 0..40 {
        (officer, name) = officers[rng.below(2)]
        turn = Turn { officer, name, day, reason: Reason("Reason {day}-{step}") }
        take_step(cast.ann, turn, edit groups, edit rng) catch _ {}
        if step % 8 == 7 { compare_cards(tab, groups) }
      }

      tab.close()
      wait(24h)
    }
  })
}

// There are few to choose from, and a correction may leave a returned count too large or too early.
fn any_planting(year: Int, edit rng: Rng) -> Planting {
  species: [Name] = ["Érable", "éRABLE", "Érable", "Fig"]
  planting = acacias(Planted([3, 9][rng.below(2)]), "{year}-01-{rng.between(10, 11)}")
  Planting { ..planting, species: species[rng.below(species.size)] }
}

fn record(
  partner: TestClient,
  edit groups: List<ModelGroup>,
  plot: ModelPlot,
  replaces: Text?,
  edit rng: Rng,
) {
  planting = any_planting(if replaces is none { 2023 } else { 2024 }, edit rng)
  id = partner.send(Server.plantings.record(plot.id, replaces, planting))
  number = groups.count(it => it.plot == plot) + 1
  groups.push(ModelGroup { id, plot, number, replaces, planting })
}

// This fails, and leaves the model as it was, if the server refuses the step.
fn take_step(partner: TestClient, turn: Turn, edit groups: List<ModelGroup>, edit rng: Rng) {
  position = rng.below(groups.size)
  was = copy groups[position]
  if was.is_removed {
    return record(partner, edit groups, was.plot, none, edit rng)
  }

  if rng.below(8) == 0 {
    return record(partner, edit groups, was.plot, was.id, edit rng)
  }

  if was.approval is :approved and rng.below(4) > 0 {
    step_on_count(partner, turn, edit groups[position], edit rng)
  } else {
    step_on_planting(partner, turn, edit groups[position], edit rng)
  }
}

fn step_on_planting(partner: TestClient, turn: Turn, edit group: ModelGroup, edit rng: Rng) {
  seen = seen_by(partner, group.plot.id, group.id)
  match (group.approval, rng.below(8)) {
    (_, 0) => {
      partner.send(Server.plantings.remove(group.id, Seen.of(group.planting)))
      group.is_removed = true
    }
    (_, 1 | 2) => {
      planting = any_planting(group.planting.planted_on.year, edit rng)
      _ = partner.send(Server.plantings.correct(group.id, Edit.of(group.planting, planting)))
      if planting != group.planting { group.approval = :awaiting }
      group.planting = planting
    }
    (:returned(_), _) => {
      partner.send(Server.plantings.send_again(group.id, seen))
      group.approval = :awaiting
    }
    (:awaiting, 3..=5) => {
      approve(turn.officer, group.plot.id, group.id)
      group.approval = :approved
    }
    else => {
      turn.officer.send(Server.review.return_planting(group.id, seen, turn.reason))
      group.approval = :returned(turn.reason)
      group.planting_returns.insert(0, turn.line("the planting of {group.planting.trees} trees"))
    }
  }
}

fn step_on_count(partner: TestClient, turn: Turn, edit group: ModelGroup, edit rng: Rng) {
  match (copy group.waiting, copy group.accepted.last(), rng.below(4)) {
    (some(waiting), _, 0) => {
      partner.send(Server.counts.withdraw(group.id, waiting.id))
      group.waiting = none
    }
    (some(waiting), _, 1) => {
      turn.officer.send(Server.review.accept(group.id, waiting.id))
      group.accepted.push(waiting)
      group.waiting = none
    }
    (some(waiting), _, _) => {
      turn.officer.send(Server.review.send_back(group.id, waiting.id, turn.reason))
      group.count_returns.insert(0, turn.line(wording_of(waiting.count)))
      group.waiting = none
    }
    (none, some(latest), 0..=2) => {
      turn.officer.send(Server.review.take_back(group.id, latest.id, turn.reason))
      group.count_returns.insert(0, turn.line(wording_of(latest.count)))
      _ = group.accepted.pop()
    }
    else => {
      (birthday, alive) = (Birthday.all[rng.below(3)], Alive(rng.below(group.planting.trees)))
      count = count_of(birthday, alive, "{birthday.date(group.planting.planted_on)}")
      group.waiting = ModelCount { id: partner.send(Server.counts.hand_in(group.id, count)), count }
    }
  }
}

fn wording_of(count: Count) -> Text {
  "a count of {count.alive} for the {count.birthday.ordinal} birthday"
}

fn compare_cards(tab: BrowserTab, groups: [ModelGroup]) {
  tab.reload()
  waiting = groups.filter(it => {
    not it.is_removed and (it.approval is :awaiting or it.waiting is not none)
  })

  expect tab.count(css(".review")) == waiting.size
  for group in waiting {
    (title, is_planting) = ("{group.plot.name}, Group {group.number}", group.approval is :awaiting)
    expect on_card(tab, title, ".returns li")
      == if is_planting { group.planting_returns } else { group.count_returns }

    has_lost_a_return = groups.any(it => {
      it.plot == group.plot
        and it.is_removed
        and not (it.count_returns + it.planting_returns).is_empty()
    })

    warnings = on_card(tab, title, ".alert")
    expect warnings.has(removal_warning) == (is_planting and has_lost_a_return)
    twins = groups.filter(it => is_planting and are_twins(it, group)).map(it => it.number)
    expect warnings.filter(it => it.contains("the same planting twice")).join("")
      == (twins.min().map(twin_warning) else "")
    expect on_card(tab, title, ".replaced") == groups.filter_map(older => {
      if older.id != group.replaces { return none }
      :returned(reason) = older.approval else return none
      "Group {older.number}, which these trees replace, is now returned. {reason}"
    })
  }
}

fn are_twins(other: ModelGroup, group: ModelGroup) -> Bool {
  other.id != group.id
    and not other.is_removed
    and other.plot == group.plot
    and other.planting.planted_on == group.planting.planted_on
    and other.planting.trees == group.planting.trees
    and (other.planting.species == "Fig") == (group.planting.species == "Fig")
}
