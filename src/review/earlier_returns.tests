// What Review's cards say of earlier returns.
import test_tabs { BrowserTab, css }
import server/scenarios { kill, start }
import ../account { signed_in }
import ../cast { Cast, acacias, add_plot, on_card, removal_warning }
import ../counts
import ../main { play }
import ../plantings
import ../review

with scenarios, test_tabs

// Review, as an officer other than Olga opens it now.
fn second_look() -> BrowserTab { signed_in("admin").open_tab("/review") }

test "a count's card shows each of its group's counts that was returned or taken back" {
  play(() => {
    (cast, admin) = (Cast(), signed_in("admin"))
    (id, other) = (cast.plant(1_000, "2025-01-10"), cast.plant(500, "2025-01-10"))
    first = cast.hand_in(id, :first, 800, "2026-01-10")
    cast.olga.send(Server.review.send_back(id, first, "I visited, and 200 are alive"))
    cast.ann.send(Server.counts.withdraw(id, cast.hand_in(id, :first, 800, "2026-01-10")))
    second = cast.hand_in(id, :second, 790, "2027-01-10")
    olgas = "On Mar 1, 2027, olga returned a count of 800 for the 1st birthday. I visited, and 200 are alive"
    tab = second_look()
    expect on_card(tab, "Ridge, Group 1", ".returns li") == [olgas]
    tab.click("Accept Ridge, Group 1")
    tab.click("Accept it")
    expect tab.is_visible("Accepted. Roots earns $592.50.")

    admin.send(Server.review.take_back(id, second, "Accepted by mistake"))
    _ = cast.hand_in(id, :second, 200, "2027-01-10")
    _ = cast.hand_in(other, :second, 400, "2027-01-10")
    tab.reload()
    expect on_card(tab, "Ridge, Group 1", ".returns li") == [
      "On Mar 1, 2027, Admin returned a count of 790 for the 2nd birthday. Accepted by mistake",
      olgas,
    ]
    expect on_card(tab, "Ridge, Group 2", ".returns").is_empty()
  })
}

test "a planting's card shows its returns, and says if a group that had one was removed" {
  play(() => {
    (cast, day) = (Cast(), "2027-02-01")
    id = cast.record(1_000, day)
    cast.return_planting(id, "I visited, and nothing is planted there")
    cast.send_again(id)
    olgas = "On Mar 1, 2027, olga returned the planting of 1,000 trees. I visited, and nothing is planted there"
    expect on_card(second_look(), "Ridge, Group 1", ".alert") == [olgas]
    cast.correct(id, acacias(1_000, day), acacias(900, day))
    expect on_card(second_look(), "Ridge, Group 1", ".alert") == [olgas]
    kill()
    start([])
    expect on_card(second_look(), "Ridge, Group 1", ".alert") == [olgas]

    cast.remove(id, acacias(900, day))
    _ = cast.record(900, day)
    _ = cast.ann.send(Server.plantings.record(add_plot(cast.ann, "Vale"), none, acacias(900, day)))
    tab = second_look()
    expect on_card(tab, "Ridge, Group 2", ".alert") == [removal_warning]
    expect on_card(tab, "Vale, Group 1", ".alert").is_empty()
    tab.click("Approve Ridge, Group 2")
    tab.click("Approve it")
    expect tab.is_visible("Approved. That commits $2,250.00 to Roots.")
  })
}

test "the cards for replacements say why the group that they replace is returned, while it is" {
  play(() => {
    cast = Cast()
    older = cast.plant(1_000, "2025-06-01")
    younger = cast.plant(1_000, "2025-12-01", replaces: older)
    cast.return_planting(older, "Never planted")
    _ = cast.hand_in(younger, :first, 900, "2026-12-01")
    tab = second_look()
    expect on_card(tab, "Ridge, Group 2", ".replaced")
      == ["Group 1, which these trees replace, is now returned. Never planted"]

    cast.send_again(older)
    cast.approve(older)
    tab.reload()
    expect on_card(tab, "Ridge, Group 2", ".replaced").is_empty()
    tab.click("Accept Ridge, Group 2")
    tab.click("Accept it")
    expect tab.is_visible("Accepted. Roots earns $450.00.")
  })
}
