// The plantings on the review screen, as an officer uses it.
import test_tabs { css }
import server/scenarios { wait }
import ../../share/details { Planting }
import ../../share/money { Rates }
import ../account { signed_in }
import ../cast { Cast, acacias, add_plot, on_card, promote, twin_warning }
import ../main { play }
import ../people { invited }
import ../plantings
import ../plots

with scenarios, test_tabs

test "an officer sees what a planting would commit, approves it, and returns one that won't fit" {
  play(() => {
    cast = Cast()
    cast.set_budget(3_000)
    _ = cast.record(1_000, "2026-01-10")
    tab = cast.olga.open_tab("/review")
    expect tab.texts(css(".stats dd")) == [
      "1,000",
      "on Jan 10, 2026",
      "$2,500.00",
      "at $0.50 · $0.75 · $1.25 a tree",
      "$3,000.00",
      "of a budget of $3,000.00",
    ]
    expect tab.texts(css(".alert")) == [
      "This planting was recorded 415 days after its date. Check that the trees are as old as it says.",
    ]
    tab.click("Approve Ridge, Group 1")
    tab.click("Approve it")
    expect tab.is_visible("Approved. That commits $2,500.00 to Roots.")

    _ = cast.record(201, "2027-02-01")
    tab.reload()
    expect tab.texts(css(".stats dd:first-of-type")) == ["201", "$502.50", "$500.00"]
    expect tab.texts(css(".alert")) == ["That's $2.50 more than is left."]
    tab.click("Approve Ridge, Group 2")
    tab.click("Approve it")
    expect tab.has_text(css("body"), "The budget would be $2.50 short.")
    tab.click("Return Ridge, Group 2")
    tab.type("What should the partner do?", "Only 200 fit.")
    tab.click("Return it")
    expect tab.is_visible("No plantings or counts are waiting.")
    expect tab.count(css("nav .badge")) == 0
    expect cast.ann.send(Server.plots.one(cast.ridge)).groups.map(it => it.approval)
      == [:approved, :returned("Only 200 fit.")]
  })
}

test "plantings are listed from the one that has waited longest, and are in Review's number" {
  play(() => {
    (cast, day) = (Cast(), "2027-02-01")
    _ = cast.hand_in(cast.plant(100, "2026-01-10"), :first, 90, "2027-01-10")
    (resent, corrected) = (cast.record(10, day), cast.record(20, day))
    cast.return_planting(resent, "No.")
    wait(1m)
    _ = cast.record(5, "2027-02-02", replaces: corrected)
    wait(1m)
    cast.correct(corrected, acacias(20, day), acacias(21, day))
    wait(1m)
    cast.send_again(resent)

    tab = cast.olga.open_tab("/")
    expect tab.texts(css("nav .badge")) == ["4"]
    tab.click("Review 3 plantings and 1 count")
    expect tab.texts(css(".review h2")) == [4, 3, 2, 1].map(number => "Ridge, Group {number}")
    expect tab.texts(css(".alert"))[0]
      == "These trees are replacements for Group 3: 21 Acacia on Feb 1, 2027. That group has to be approved first."
    expect tab.texts(css(".stats dd"))[4..6] == ["No ceiling", "This partner has no budget."]
    expect cast.ann.open_tab("/").count(css("nav .badge")) == 0
  })
}

test "an officer is warned of rates that have ended, and approves only the number that they saw" {
  is_page_behind = each(true, false)
  play(() => {
    (cast, day) = (Cast(), "2027-02-01")
    id = cast.plant(9_000, "2026-06-01")
    cast.set_rates(Rates { first: 0.10, second: 0.10, third: 0.10 })
    cast.correct(id, acacias(9_000, "2026-06-01"), acacias(9_000, day))
    expect cast.committed_and_left() == (0, none)
    tab = cast.olga.open_tab("/review")
    expect tab.texts(css(".stats dd"))[2] == "$22,500.00"
    expect tab.texts(css(".alert"))
      == ["These rates are no longer the partner's, which are now $0.10 · $0.10 · $0.10."]

    tab.click("Approve Ridge, Group 1")
    if is_page_behind {
      tab.set_network(:late_request(2s))
      tab.click("Approve it")
    }

    cast.correct(id, acacias(9_000, day), acacias(8_000, day))
    wait(15s)
    tab.set_network(:ok)
    if not is_page_behind { tab.click("Approve it") }
    expect tab.has_text(css("body"), "has changed") and cast.committed_and_left() == (0, none)

    expect tab.texts(css(".stats dd"))[2] == "$20,000.00"
    tab.click("Approve Ridge, Group 1")
    tab.click("Approve it")
    expect cast.committed_and_left() == (20_000, none)
  })
}

test "a planting that's recorded 91 days after its date has a warning, and one at 90 has none" {
  play(() => {
    cast = Cast()
    for day in ["2026-12-01", "2026-11-30"] { _ = cast.record(10, day) }
    tab = cast.olga.open_tab("/review")
    expect on_card(tab, "Ridge, Group 1", ".alert").is_empty()
    expect on_card(tab, "Ridge, Group 2", ".alert") == [
      "This planting was recorded 91 days after its date. Check that the trees are as old as it says.",
    ]
  })
}

test "someone who is promoted isn't offered their own planting to approve" {
  play(() => {
    cast = Cast()
    (cy, cy_id) = invited("cy", partner_id: cast.roots)
    _ = cy.send(Server.plantings.record(cast.ridge, none, acacias(10, "2027-02-01")))
    promote(cy_id)
    tab = signed_in("cy").open_tab("/review")
    expect tab.is_visible("Sent for approval by cy on Mar 1, 2027.")
    expect tab.texts(css(".review button")) == ["Return"]
    expect tab.is_visible("Another officer has to approve your planting.")
  })
}

test "a card names the lowest-numbered group that has the same planting, and can be approved" {
  play(() => {
    (cast, planting) = (Cast(), acacias(1_000, "2027-02-01"))
    first = cast.record(1_000, "2027-02-01")
    _ = cast.ann.send(Server.plantings.record(cast.ridge, none, Planting {
      ..planting,
      species: "acacia",
    }))

    tab = cast.olga.open_tab("/review")
    expect on_card(tab, "Ridge, Group 1", ".alert") == [twin_warning(2)]
    expect on_card(tab, "Ridge, Group 2", ".alert") == [twin_warning(1)]

    cast.approve(first)
    tab.reload()
    expect on_card(tab, "Ridge, Group 2", ".alert") == [twin_warning(1)]
    tab.click("Approve Ridge, Group 2")
    tab.click("Approve it")
    expect cast.committed_and_left() == (5_000, none)

    for (plot_id, next) in [
      (cast.ridge, planting),
      (cast.ridge, acacias(999, "2027-02-01")),
      (cast.ridge, Planting { ..planting, species: "Fig" }),
      (cast.ridge, acacias(1_000, "2027-02-02")),
      (add_plot(cast.ann, "Vale"), planting),
    ] {
      _ = cast.ann.send(Server.plantings.record(plot_id, none, next))
    }

    tab.reload()
    expect on_card(tab, "Ridge, Group 3", ".alert") == [twin_warning(1)]
    expect tab.count(css(".review")) == 5 and tab.count(css(".alert")) == 1
  })
}
