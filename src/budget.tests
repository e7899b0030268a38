// What a partner's approved groups could cost stays within its budget.
import calls { Edit }
import tasks
import test_tabs { BrowserTab, css }
import server/scenarios { kill, start }
import ../share/details { PartnerDetails }
import ../share/funds { Funds }
import ../share/money { Budget, Rates }
import ./account { joined, signed_in }
import ./cast { Cast, acacias, paying, promote, usual_terms }
import ./history
import ./main { play }
import ./overview
import ./partners
import ./people { invited }
import ./plantings
import ./review

with scenarios, test_tabs

fn cast_with_budget(budget: Budget) -> Cast {
  cast = Cast()
  cast.set_budget(budget)
  cast
}

test "approvals use up a budget, accepted losses free it, and taking back a count needs it again" {
  play(() => {
    cast = cast_with_budget(3_000)
    first = cast.record(1_000, "2026-01-10")
    expect cast.committed_and_left() == (0, 3_000)
    cast.approve(first)
    expect cast.committed_and_left() == (2_500, 500)

    second = cast.record(201, "2027-02-01")
    expect cast.approve(second) fails e and e.message == "The budget would be $2.50 short."
    cast.return_planting(second, "Only 200 fit.")
    cast.correct(second, acacias(201, "2027-02-01"), acacias(200, "2027-02-01"))
    cast.approve(second)
    expect cast.committed_and_left() == (3_000, 0)
    expect cast.set_budget(2_999.99) fails e and e.message.contains("$0.01 short")
    kill()
    start([])
    lines = cast.ann.send(Server.history.of_plot(cast.ridge)).filter(it => it.group_number == 2)
    (too_many, fewer) = (acacias(201, "2027-02-01"), acacias(200, "2027-02-01"))
    expect lines.map(it => it.deed).reversed() == [
      :recorded(too_many),
      :returned_planting(too_many, "Only 200 fit."),
      :corrected(too_many, fewer),
      :approved(fewer),
    ]

    count_id = cast.hand_in(first, :first, 800, "2027-01-10")
    expect cast.committed_and_left() == (3_000, 0)
    cast.olga.send(Server.review.accept(first, count_id))
    expect cast.committed_and_left() == (2_500, 500)
    _ = cast.plant(200, "2027-02-01", replaces: first)
    expect cast.committed_and_left() == (3_000, 0)
    taking_back = Server.review.take_back(first, count_id, "Count again.")
    expect cast.olga.send(taking_back) fails e and e.message.contains("$500.00 short")
    cast.set_budget(3_500)
    cast.olga.send(taking_back)
    expect cast.committed_and_left() == (3_500, 0)
  })
}

test "a missed birthday is committed until it's skipped, and paying changes nothing" {
  play(() => {
    cast = cast_with_budget(1_250)
    id = cast.plant(500, "2024-11-01")
    expect cast.ann.open_tab("/plots/{cast.ridge}").texts(css(".birthday .badge"))[0] == "Missed"
    expect cast.ann.send(Server.overview.summary(none)).totals.attainable == 1_000
    expect cast.committed_and_left() == (1_250, 0)
    cast.count(id, :second, 400, "2026-11-01")
    expect cast.committed_and_left() == (800, 450)
    cast.olga.send(paying(cast.roots, [(id, :second, 300)]))
    expect cast.committed_and_left() == (800, 450)
  })
}

test "returning, correcting or removing an approved planting frees what it had committed" {
  play(() => {
    (cast, day) = (cast_with_budget(1_750), "2026-01-10")
    (returned, corrected, removed) =
      (cast.plant(100, day), cast.plant(200, day), cast.plant(400, day))
    cast.return_planting(returned, "No.")
    expect cast.committed_and_left() == (1_500, 250)
    cast.correct(corrected, acacias(200, day), acacias(10_000_000, day))
    expect cast.committed_and_left() == (1_000, 750)
    cast.remove(removed, acacias(400, day))
    expect cast.committed_and_left() == (0, 1_750)
    expect cast.approve(corrected) fails e and e.message.contains("$24,998,250.00 short")
  })
}

test "a budget of nothing is a ceiling, and it outlasts a change of rates" {
  play(() => {
    cast = cast_with_budget(0)
    expect cast.plant(1, "2026-01-10") fails e and e.message.contains("$2.50 short")
    cast.set_rates(Rates { first: 0, second: 0, third: 0 })
    _ = cast.plant(1, "2026-01-10")
    expect cast.committed_and_left() == (0, 0)
  })
}

test "of two approvals at once that don't both fit, one is refused" {
  play(() => {
    (cast, admin) = (cast_with_budget(2_500), signed_in("admin"))
    (cy, cy_id) = invited("cy", partner_id: cast.roots)
    recording = Server.plantings.record(cast.ridge, none, acacias(600, "2027-02-01"))
    ids = [cy.send(recording), cy.send(recording)]
    approving = ids.map(id => Server.review.approve_planting(id, cast.seen(id)))
    officers = [cast.olga, admin]
    simulate(only: [], () => {
      replies = tasks.map_index(2, i => officers[i].post_call(approving[i]))
      expect replies.count(reply => reply.status() == 200) == 1
      expect cast.committed_and_left() == (1_500, 1_000)
      refused = approving[replies.find_where(it => it.contains("$500.00 short")) else never]

      terms = PartnerDetails { ..usual_terms("Roots"), budget: 2_500 }
      clearing = Server.partners.update(cast.roots, Edit.of(terms, usual_terms("Roots")))
      expect cy.send(refused) fails e and e.kind is :forbidden
      expect cy.send(clearing) fails e and e.kind is :forbidden
      promote(cy_id)
      promoted = signed_in("cy")
      _ = promoted.send(clearing)
      expect promoted.send(refused) fails e and e.message.contains("another officer")
      cast.olga.send(refused)
      expect cast.committed_and_left() == (3_000, none)
      expect cast.bo.send(Server.overview.summary(none)).funds
        == Funds { budget: none, committed: 0 }
    })
  })
}

test "of an approval, a taking back and a cut that all want the same money, just one is taken" {
  play(() => {
    cast = cast_with_budget(2_500)
    first = cast.plant(1_000, "2026-01-10")
    count_id = cast.hand_in(first, :first, 800, "2027-01-10")
    cast.olga.send(Server.review.accept(first, count_id))
    second = cast.record(200, "2027-02-01")
    terms = cast.olga.send(Server.partners.one(cast.roots))
    cut = Edit.of(terms, PartnerDetails { ..terms, budget: 2_000 })
    racing = [
      cast.olga.new_call(Server.review.approve_planting(second, cast.seen(second))),
      cast.olga.new_call(Server.review.take_back(first, count_id, "No.")),
      cast.olga.new_call(Server.partners.update(cast.roots, cut)),
    ]

    simulate(only: [], () => {
      replies = tasks.map_index(racing.size, i => racing[i].send())
      expect replies.count(reply => reply.status() == 200) == 1
      expect replies.count(reply => reply.contains("$500.00 short")) == 2
      expect cast.committed_and_left().1 == 0
    })
  })
}

test "a partner's funds are shown to its people and the officers, and to nobody else" {
  play(() => {
    cast = cast_with_budget(3_000)
    _ = cast.grow()
    asking = Server.overview.summary(cast.roots)
    for insider in [cast.ann, cast.olga] {
      expect insider.send(asking).funds == Funds { budget: 3_000, committed: 2_300 }
    }

    for outsider in [cast.bo, joined("newcomer")] { expect outsider.send(asking).funds is none }
  })
}

test "an officer sets, changes and clears a budget, and both sides see the same three figures" {
  play(() => {
    cast = Cast()
    office = cast.olga.open_tab("/partners")
    save_budget(office, "1000000000")
    expect cast.ann.open_tab("/").texts(css(".funds dd:first-of-type"))
      == ["$1,000,000,000.00", "$0.00", "$1,000,000,000.00"]

    _ = cast.grow()
    steps: [(Str, List<Text>)] = [
      ("2300.01", ["$2,300.01", "$2,300.00", "$0.01"]),
      ("", ["None", "$2,300.00", "No ceiling"]),
    ]

    for (typed, shown) in steps {
      save_budget(office, typed)
      cells = office.texts(css("tbody td"))
      expect cells[16..19] == shown and cells[6..9] == ["None", "$375.00", "No ceiling"]
      for tab in [cast.ann.open_tab("/"), cast.olga.open_tab("/partners/{cast.roots}")] {
        expect tab.texts(css(".funds dd:first-of-type")) == shown
      }
    }

    expect cast.olga.open_tab("/").count(css(".funds")) == 0
  })
}

test "a budget is in whole cents, within its limits, and no less than is committed" {
  (typed, refusal) = each(
    ("-0.01", "Enter an amount from 0 to 1,000,000,000 dollars."),
    ("1000000000.01", "Enter an amount from 0 to 1,000,000,000 dollars."),
    ("3000.001", "2 decimal places"),
    ("2499.99", "The budget would be $0.01 short."),
  )
  play(() => {
    cast = cast_with_budget(2_500)
    _ = cast.plant(1_000, "2026-01-10")
    tab = cast.olga.open_tab("/partners")
    save_budget(tab, typed)
    expect tab.has_text(css("dialog"), refusal) and cast.committed_and_left() == (2_500, 0)
  })
}

fn save_budget(tab: BrowserTab, typed: Str) {
  tab.click("Edit Roots")
  tab.type("Budget", typed)
  tab.click("Save")
}
