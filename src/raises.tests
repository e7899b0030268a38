// An officer passes a partner's higher rates on to a group that's already growing.
import calls { Edit, Seen }
import tasks
import test_tabs { css }
import server/scenarios { wait }
import ../share/details { Planting }
import ../share/money { Rates, Usd }
import ../share/raise_offer { RaiseOffer }
import ./account { joined, signed_in }
import ./cast { Cast, acacias, higher_rates, paying, plot_named, promote, usual_rates }
import ./history
import ./main { play }
import ./people { invited }
import ./plantings
import ./plots
import ./review

with scenarios, test_tabs

fn rates_of(cast: Cast, id: Str) -> List<Usd> { cast.shown(id).milestones.map(it => it.rate) }

test "a counted birthday keeps its rate, and a later one is earned and paid at the raised rate" {
  play(() => {
    cast = Cast()
    id = cast.plant(1_000, "2026-01-10")
    cast.count(id, :first, 800, "2027-01-10")
    cast.set_rates(higher_rates)
    expect cast.shown(id).raise?.rise == 320
    cast.raise(id)
    totals = cast.shown(id).totals
    expect rates_of(cast, id) == [0.50, 0.90, 1.50]
    expect (totals.earned, totals.attainable, totals.lost) == (400, 1_920, 580)

    wait(24h * 315)  // until 2028-01-10
    later = Cast { ..cast, olga: signed_in("olga"), ann: signed_in("ann") }
    later.count(id, :second, 700, "2028-01-10")
    later.olga.send(paying(later.roots, [(id, :second, 630)], "2028-01-10"))
    tab = later.ann.open_tab("/grants")
    expect tab.texts(css("tbody td"))[1..5] == ["Jan 10, 2028", "700", "$0.90", "$630.00"]
    tab.click("Download")
    expect tab.downloads()[0].text().lines()[1..] == [
      `Roots,"Ridge, Group 1",2nd birthday,2028-01-10,700,0.90,630.00,2028-01-10,TR-17`,
      `Roots,"Ridge, Group 1",1st birthday,2027-01-10,800,0.50,400.00,,`,
    ]
  })
}

test "a birthday that's today keeps its rate though it has no count, and one in two days doesn't" {
  play(() => {
    cast = Cast()
    (due, nearly) = (cast.plant(500, "2025-03-01"), cast.plant(500, "2025-03-03"))
    cast.set_rates(higher_rates)
    expect (cast.attainable(due), cast.attainable(nearly)) == (1_000, 1_250)
    for id in [due, nearly] { cast.raise(id) }
    expect rates_of(cast, due) == [0.50, 0.75, 1.50]
      and rates_of(cast, nearly) == [0.50, 0.90, 1.50]
    expect (cast.attainable(due), cast.attainable(nearly)) == (1_125, 1_450)
    cast.count(due, :second, 400, "2027-03-01")
    expect cast.shown(due).totals.earned == 300
  })
}

test "a birthday that was counted and paid before its day began in UTC keeps its rate" {
  play(() => {
    cast = Cast()
    (paid, uncounted) = (cast.plant(100, "2026-03-02"), cast.plant(100, "2026-03-02"))
    cast.set_rates(higher_rates)
    wait(2h)
    cast.count(paid, :first, 80, "2027-03-02")
    cast.olga.send(paying(cast.roots, [(paid, :first, 40)], "2027-03-02"))
    for id in [paid, uncounted] { cast.raise(id) }
    expect rates_of(cast, paid) == [0.50, 0.90, 1.50] and cast.shown(paid).totals.owed() == 0
    expect rates_of(cast, uncounted) == [0.60, 0.90, 1.50]
  })
}

test "a correction keeps the raised rates, and a group can be raised again" {
  play(() => {
    (cast, planting) = (Cast(), acacias(1_000, "2026-06-01"))
    id = cast.plant(1_000, "2026-06-01")
    cast.set_rates(Rates { first: 0.40, second: 0.75, third: 2.00 })
    cast.raise(id)
    expect rates_of(cast, id) == [0.50, 0.75, 2.00] and cast.attainable(id) == 3_250

    expect cast.correct(id, planting, acacias(1_001, "2026-06-01")) fails e
      and e.message.contains("so it can't grow")
    cast.correct(id, planting, Planting { ..planting, species: "Fig" })
    expect cast.olga.open_tab("/review").is_visible("at $0.50 · $0.75 · $2.00 a tree")
    cast.approve(id)
    cast.set_rates(higher_rates)
    cast.raise(id)
    expect rates_of(cast, id) == [0.60, 0.90, 2.00]
    expect cast.ann.open_tab("/plots/{cast.ridge}").texts(css(".history p")) == [
      "olga raised the rates from $0.50 · $0.75 · $2.00 to $0.60 · $0.90 · $2.00.",
      "olga approved the planting of 1,000 trees.",
      "ann corrected the planting from 1,000 Acacia on Jun 1, 2026 to 1,000 Fig on Jun 1, 2026.",
      "olga raised the rates from $0.50 · $0.75 · $1.25 to $0.50 · $0.75 · $2.00.",
      "olga approved the planting of 1,000 trees.",
      "ann recorded 1,000 trees.",
    ]
  })
}

test "a mistyped raise stays when the partner's rate is put right" {
  play(() => {
    cast = Cast()
    id = cast.plant(1_000, "2026-01-10")
    cast.count(id, :first, 800, "2027-01-10")
    cast.set_rates(Rates { ..higher_rates, second: 90 })
    cast.raise(id)
    expect cast.attainable(id) == 73_200
    cast.set_rates(higher_rates)
    expect rates_of(cast, id) == [0.50, 90, 1.50] and cast.attainable(id) == 73_200
    expect cast.shown(id).raise is none
  })
}

test "a group that's raised to all its partner's rates can grow, and Review gives no warning" {
  play(() => {
    cast = Cast()
    id = cast.plant(1_000, "2027-02-01")
    cast.set_rates(higher_rates)
    cast.raise(id)
    cast.correct(id, acacias(1_000, "2027-02-01"), acacias(1_001, "2027-02-01"))
    tab = cast.olga.open_tab("/review")
    expect tab.is_visible("$3,003.00") and tab.count(css(".alert")) == 0
  })
}

test "a raise is neither offered nor taken unless it would raise an approved group's rate" {
  play(() => {
    (cast, day) = (Cast(), "2026-06-01")
    (awaiting, returned) = (cast.record(1_000, day), cast.plant(1_000, day))
    (grown, growing) = (cast.plant(1_000, "2024-01-10"), cast.plant(1_000, day))
    cast.return_planting(returned, "No.")
    cast.set_rates(higher_rates)
    for id in [awaiting, returned] { check_is_refused(cast, id, "has to be approved") }
    check_is_refused(cast, grown, "nothing to raise")

    cast.set_rates(Rates { first: 0.10, second: 0.10, third: 0.10 })
    for id in [awaiting, returned] { check_is_refused(cast, id, "has to be approved") }
    for id in [grown, growing] { check_is_refused(cast, id, "nothing to raise") }
    expect cast.raises_made().is_empty()
  })
}

fn check_is_refused(cast: Cast, id: Str, why: Str) {
  before = cast.shown(id)
  forged = RaiseOffer { revision: before.revision, was: usual_rates, now: higher_rates, rise: 500 }
  expect cast.olga.send(Server.review.raise_rates(id, Seen.of(forged))) fails e
    and e.message.contains(why)
  expect before.raise is none and cast.shown(id) == before
}

test "only an officer is offered a raise or makes one, and an outsider learns nothing by trying" {
  play(() => {
    cast = Cast()
    id = cast.plant(1_000, "2026-06-01")
    cast.set_rates(higher_rates)
    expect cast.ann.send(Server.plots.one(cast.ridge)).groups[0].raise is none
    seen = Seen.of(cast.shown(id).raise else panic("Olga is offered one"))
    for person in [cast.ann, cast.bo, joined("newcomer")] {
      (real, made_up) = (
        person.post_call(Server.review.raise_rates(id, seen)),
        person.post_call(Server.review.raise_rates("nothing", seen)),
      )
      expect real.status() == 403 and real.body == made_up.body
    }

    expect cast.attainable(id) == 2_500
  })
}

test "whoever recorded or corrected a group can't raise it once they're an officer" {
  play(() => {
    (cast, planting) = (Cast(), acacias(1_000, "2026-06-01"))
    names: [Text] = ["cy", "di", "ed"]
    people = names.map(name => invited(name, partner_id: cast.roots))
    id = people[0].0.send(Server.plantings.record(cast.ridge, none, planting))
    mending = Edit.of(planting, Planting { ..planting, species: "Fig" })
    _ = people[1].0.send(Server.plantings.correct(id, mending))
    cast.return_planting(id, "No.")
    people[2].0.send(Server.plantings.send_again(id, cast.seen(id)))
    cast.approve(id)
    for (_, user_id) in people { promote(user_id) }
    cast.set_rates(higher_rates)

    (address, button) = ("/plots/{cast.ridge}", "Raise the rates of Group 1")
    for name in ["cy", "di"] {
      officer = signed_in(name)
      expect officer.send(cast.raising(id)) fails e
        and e.kind is :forbidden
        and e.message
          == "You recorded or corrected this planting, so another officer has to raise its rates."
      expect not officer.open_tab(address).is_visible(button)
    }

    expect cast.attainable(id) == 2_500 and cast.raises_made().is_empty()
    tab = signed_in("ed").open_tab(address)
    tab.click(button)
    tab.click("Raise them")
    expect cast.attainable(id) == 3_000
  })
}

type Change = partners_rate | standing | birthday | planting

test "a raise is refused once it's no longer what the officer saw" {
  change = each(Change.all)
  play(() => {
    (cast, planting) = (Cast(), acacias(1_000, "2025-03-02"))
    id = cast.plant(1_000, "2025-03-02")
    cast.set_rates(higher_rates)
    stale = cast.raising(id)
    match change {
      :partners_rate => cast.set_rates(Rates { ..higher_rates, second: 1.00, third: 1.40 })
      :standing => cast.count(id, :first, 999, "2026-03-02")
      :birthday => wait(15h)
      :planting => {
        cast.correct(id, planting, Planting { ..planting, species: "Fig" })
        cast.approve(id)
      }
    }

    expect cast.olga.send(stale) fails e and e.message.contains("has changed since you saw it")
    expect rates_of(cast, id) == [0.50, 0.75, 1.25] and cast.raises_made().is_empty()
    cast.raise(id)
  })
}

test "of two officers who confirm the same raise at once, one makes it" {
  play(() => {
    (cast, admin) = (Cast(), signed_in("admin"))
    id = cast.plant(1_000, "2026-06-01")
    cast.set_rates(Rates { ..higher_rates, third: 5.00 })
    (officers, call) = ([cast.olga, admin], cast.raising(id))
    simulate(only: [], () => {
      replies = tasks.map_index(2, i => officers[i].post_call(call))
      expect replies.count(reply => reply.status() == 200) == 1
      expect replies.count(reply => reply.contains("nothing to raise")) == 1
      expect cast.attainable(id) == 6_500 and cast.raises_made().size == 1
    })
  })
}

test "replacements are raised by themselves, and a raise outlasts its group" {
  play(() => {
    cast = Cast()
    older = cast.plant(1_000, "2026-04-01")
    younger = cast.plant(200, "2026-10-01", replaces: older)
    cast.set_rates(higher_rates)
    cast.raise(older)
    expect cast.attainable(younger) == 500
    cast.raise(younger)
    expect cast.attainable(younger) == 600
    cast.remove(younger, acacias(200, "2026-10-01"))
    events = cast.ann.send(Server.history.of_plot(cast.ridge))
    expect events[..3].map(it => (it.group_number, it.deed)) == [
      (2, :removed),
      (2, :raised(usual_rates, higher_rates)),
      (1, :raised(usual_rates, higher_rates)),
    ]

    cast.remove(older, acacias(1_000, "2026-04-01"))
    expect cast.ann.send(Server.plots.remove(cast.ridge, Seen.of(plot_named("Ridge")))) fails e
      and e.message == "This plot's history has a raise, so it can't be removed."
    tab = cast.ann.open_tab("/plots/{cast.ridge}")
    tab.click("Change the plot")
    expect tab.is_visible("Edit its name or place") and not tab.is_visible("Remove the plot")
  })
}

test "a raise commits more, and is refused if the budget would be short" {
  play(() => {
    cast = Cast()
    id = cast.plant(1_000, "2026-06-01")
    cast.set_rates(higher_rates)
    cast.set_budget(2_999.99)
    expect cast.raise(id) fails e and e.message == "The budget would be $0.01 short."
    expect cast.committed_and_left() == (2_500, 499.99) and cast.raises_made().is_empty()
    cast.set_budget(3_000)
    cast.raise(id)
    expect cast.committed_and_left() == (3_000, 0)
  })
}

test "of two raises at once that don't both fit in the budget, one is refused" {
  play(() => {
    cast = Cast()
    ids = [cast.plant(1_000, "2026-06-01"), cast.plant(1_000, "2026-06-01")]
    cast.set_rates(higher_rates)
    cast.set_budget(5_900)
    racing = ids.map(id => cast.olga.new_call(cast.raising(id)))
    simulate(only: [], () => {
      replies = tasks.map_index(2, i => racing[i].send())
      expect replies.count(reply => reply.contains("$100.00 short")) == 1
      expect cast.committed_and_left() == (5_500, 400)
    })
  })
}
