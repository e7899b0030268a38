import ../share/birthday { date }
import ../share/details { Planted }
import ./cast { higher_rates, usual_rates }

// In the tests that have no server, everything is done at one moment.
pub fn stamp_of(user_id: Str) -> Stamp {
  Stamp { by: user_id, at: date("2026-06-01").start_of_day() }
}

// A thousand approved trees, planted on 2024-01-10, at $0.50, $0.75 and $1.25.
pub fn new_group() -> Group {
  Group {
    plot_id: "ridge",
    number: 1,
    replaces: none,
    planting: Planting { species: "Acacia", planted_on: date("2024-01-10"), trees: 1_000 },
    rates: usual_rates,
    recorded: stamp_of("ann"),
  }
}

// Ann's count of that group, made on the birthday itself. Its id is the birthday's name.
pub fn report_of(birthday: Birthday, alive: Alive) -> Report {
  count = Count { birthday, counted_on: birthday.date(date("2024-01-10")), alive }
  Report { id: birthday.name, count, handed_in: stamp_of("ann") }
}

pub fn counted_group(counts: [(Birthday, Alive)]) -> Group {
  var group = new_group()
  for (birthday, alive) in counts {
    group.hand_in(report_of(birthday, alive), [])
    group.accept(birthday.name, [], stamp_of("olga"))
  }

  group
}

test "a count can equal the one before it, but not exceed it" {
  expect counted_group([(:first, 1_000), (:second, 1_000), (:third, 0)]).standing() == 0
  expect counted_group([(:first, 1_001)]) fails e and e.message.contains("the 1,000 planted")
  expect counted_group([(:first, 800), (each(:second, :third), 801)]) fails e
    and e.message.contains("the 800 in the last accepted count")
}

test "a birthday is counted once, and not after a later one" {
  expect counted_group([(:second, 800), (each(:first, :second), 700)]) fails e
    and e.message.contains("already been accepted")
}

test "a count has to be made in the year that follows its birthday" {
  var group = new_group(), report = report_of(:first, 900)
  report.count.counted_on = date("2025-01-09")
  expect group.hand_in(report, []) fails e and e.message.contains("1st birthday is on 2025-01-10")
  report.count.counted_on = date("2026-01-10")
  expect group.hand_in(report, []) fails e and e.message.contains("is for the 2nd birthday")
  report.count.counted_on = date("2026-01-09")
  group.hand_in(report, [])
}

test "a returned count sets no limit on the next one" {
  var group = new_group()
  group.hand_in(report_of(:first, 90), [])
  expect group.standing() == 1_000
  expect group.hand_in(report_of(:second, 80), []) fails e
    and e.message.contains("already has a count")
  group.dismiss("first", :returned("Is a zero missing?"), stamp_of("olga"))
  expect group.accept("first", [], stamp_of("olga")) fails e and e.message.contains("been returned")
  group.hand_in(Report { ..report_of(:first, 900), id: "again" }, [])
  group.accept("again", [], stamp_of("olga"))
  expect group.standing() == 900
}

fn replanted(trees: Planted, planted_on: Str) -> Planting {
  Planting { species: "Acacia", planted_on: date(planted_on), trees }
}

test "a count that's too high is told the lower of its two limits" {
  (trees, limit) = each((150, "the 800 in the last accepted count"), (300, "at most 700 "))
  replacements = [replanted(Planted(trees), "2026-01-10"), replanted(500, "2026-01-11")]
  var group = counted_group([(:first, 800)])
  expect group.hand_in(report_of(:second, 900), replacements) fails e and e.message.contains(limit)
}

test "a count that an earlier release took beside too many replacements isn't accepted" {
  (trees, advice) = each((200, "at most 800 "), (1_001, "no count fits"))
  var group = new_group()
  group.hand_in(report_of(:first, 1_000), [])
  replacements = [replanted(Planted(trees), "2024-06-01")]
  expect group.accept("first", replacements, stamp_of("olga")) fails e
    and e.message.contains(advice)
}

test "nobody accepts a count that they handed in" {
  var group = new_group()
  group.hand_in(report_of(:first, 900), [])
  expect group.accept("first", [], stamp_of("ann")) fails e and e.kind is :forbidden
}

test "a correction keeps what the planting was, and has it await approval" {
  var group = new_group()
  if each(true, false) { group.return_planting("No.", stamp_of("olga")) }
  (before, planting) = (copy group, Planting { ..group.planting, trees: 900 })
  group.correct(planting, stamp_of("cy"))
  corrections: List<Correction> = [Correction { was: before.planting, stamp: stamp_of("cy") }]
  expect group == Group { ..before, planting, corrections, approval: :awaiting }
}

test "each birthday earns its own count at its own rate" {
  group = counted_group([(:first, 800), (:second, 701)])
  expect Birthday.all.map(it => group.earned_at(it)) == [400.00, 525.75, 0]
  expect Birthday.all.map(it => group.attainable_at(it, date("2027-03-01"))) == [0, 0, 876.25]
}

test "a skipped birthday earns nothing, and a waiting count changes nothing" {
  var group = counted_group([(:second, 600)])
  group.hand_in(report_of(:third, 100), [])
  expect Birthday.all.map(it => group.earned_at(it)) == [0, 450.00, 0]
  expect Birthday.all.map(it => group.attainable_at(it, date("2027-03-01"))) == [0, 0, 750.00]
}

// What a group would be offered on a day, if its partner paid $0.60, $0.90 and $1.50.
fn offer_on(group: Group, day: Str) -> (Rates, Usd)? {
  offer = try group.raise_offer(higher_rates, date(day), "olga")
  (offer.now, offer.rise)
}

test "a birthday can be raised until the day before it, whether or not it's then counted" {
  group = new_group()
  expect offer_on(group, "2025-01-09") == (higher_rates, 500)
  expect offer_on(group, "2025-01-10") == (Rates { first: 0.50, second: 0.90, third: 1.50 }, 400)
  expect offer_on(group, "2027-01-09") == (Rates { first: 0.50, second: 0.75, third: 1.50 }, 250)
  expect offer_on(group, each("2027-01-10", "9000-01-01")) is none
}

test "tomorrow's birthday keeps its rate while it has a waiting or accepted count" {
  var group = new_group()
  later_ones = Rates { first: 0.50, second: 0.90, third: 1.50 }
  group.hand_in(report_of(:first, 800), [])
  expect offer_on(group, "2025-01-09") == (later_ones, 400)
  group.accept("first", [], stamp_of("olga"))
  expect offer_on(group, "2025-01-09") == (later_ones, 320)
  _ = group.take_back("first", "Count again.", stamp_of("olga"))
  expect offer_on(group, "2025-01-09") == (Rates { ..later_ones, first: 0.60 }, 500)
}

test "a group with no trees left can be raised, which adds nothing" {
  expect offer_on(counted_group([(:first, 0)]), "2026-06-01")
    == (Rates { first: 0.50, second: 0.75, third: 1.50 }, 0)
}

test "a raise takes only the higher rates, and keeps what they were" {
  stamp = Stamp { by: "olga", at: date("2024-06-01").start_of_day() }
  var group = new_group()
  group.raise(Rates { first: 0.40, second: 0.75, third: 2.00 }, stamp)
  expect group.rates == Rates { first: 0.50, second: 0.75, third: 2.00 }
  expect group.raises == [Raise { was: new_group().rates, now: group.rates, stamp }]
}
