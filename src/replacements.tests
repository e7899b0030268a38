// One gap takes one replacement.
import tasks
import test_tabs { css }
import server/scenarios
import ./cast { Cast, acacias, count_of }
import ./counts
import ./main { play }
import ./overview
import ./plantings
import ./review

with scenarios, test_tabs

test "a count leaves room for the replacements that were planted by its day" {
  play(() => {
    cast = Cast()
    older = cast.plant(1_000, "2024-06-01")
    younger = cast.plant(200, "2024-11-01", replaces: older)
    for alive in [801, 1_000, 1_001] {
      expect cast.hand_in(older, :first, alive, "2025-06-01") fails e
        and e.message.contains("at most 800 ")
    }

    id = cast.hand_in(older, :first, 800, "2025-06-01")
    expect cast.correct(younger, acacias(200, "2024-11-01"), acacias(201, "2024-11-01")) fails e
      and e.message.contains("room for 200 ")
    cast.olga.send(Server.review.accept(older, id))
    expect cast.ann.send(Server.overview.summary(none)).totals.earned == 400

    _ = cast.hand_in(younger, :first, 150, "2025-11-01")
    expect cast.olga.open_tab("/review").is_visible("These trees are replacements for Group 1.")
  })
}

test "replacements fit in the gaps that each count on or after their day has left" {
  play(() => {
    cast = Cast()
    older = cast.plant(1_000, "2023-01-01")
    cast.count(older, :first, 1_000, "2024-01-01")
    for day in ["2023-01-02", "2024-01-01"] {
      expect cast.plant(1, day, replaces: older) fails e and e.message.contains("room for 0 ")
    }

    expect cast.plant(1_001, "2024-01-02", replaces: older) fails e
      and e.message.contains("room for 1,000 ")
    younger = cast.plant(600, "2024-01-02", replaces: older)
    expect cast.plant(401, "2024-01-02", replaces: older) fails e
      and e.message.contains("room for 400 ")
    expect cast.correct(younger, acacias(600, "2024-01-02"), acacias(600, "2023-12-31")) fails e
      and e.message.contains("room for 0 ")
  })
}

test "a group keeps room for its direct replacements, until they're removed" {
  play(() => {
    cast = Cast()
    first = cast.plant(1_000, "2025-06-01")
    second = cast.plant(200, "2025-11-01", replaces: first)
    expect cast.correct(first, acacias(1_000, "2025-06-01"), acacias(199, "2025-06-01")) fails e
      and e.message.contains("at least 200 ")
    cast.correct(first, acacias(1_000, "2025-06-01"), acacias(200, "2025-06-01"))
    cast.approve(first)
    third = cast.plant(50, "2026-03-01", replaces: second)

    cast.remove(third, acacias(50, "2026-03-01"))
    cast.remove(second, acacias(200, "2025-11-01"))
    _ = cast.hand_in(first, :first, 200, "2026-06-01")
  })
}

test "of a count and two plantings that all want the same gaps at once, just one is taken" {
  play(() => {
    cast = Cast()
    older = cast.plant(1_000, "2025-01-10")
    replanting = Server.plantings.record(cast.ridge, older, acacias(600, "2025-06-01"))
    racing = [
      cast.ann.new_call(replanting),
      cast.ann.new_call(replanting),
      cast.ann.new_call(Server.counts.hand_in(older, count_of(:first, 600, "2026-01-10"))),
    ]

    simulate(only: [], () => {
      replies = tasks.map_index(racing.size, i => racing[i].send())
      expect replies.count(reply => reply.status() == 200) == 1
      expect replies.count(reply => reply.contains(" 400 ")) == 2
    })
  })
}

test "the form for replacements says how many would fit" {
  play(() => {
    cast = Cast()
    _ = cast.grow()
    tab = cast.ann.open_tab("/plots/{cast.ridge}")
    tab.click("Fill gaps in Group 1")
    tab.type("Trees planted", "101")
    tab.type("Planted on", "2027-01-10")
    tab.click("Save")
    expect tab.has_text(css(".field-error"), "Group 1 room for 100 trees planted on that day.")
  })
}

test "the count form's limit leaves room for the replacements planted by the chosen day" {
  play(() => {
    cast = Cast()
    older = cast.plant(1_000, "2025-01-10")
    _ = cast.plant(50, "2026-01-10", replaces: older)
    _ = cast.plant(150, "2026-06-01", replaces: older)
    _ = cast.plant(100, "2027-02-01", replaces: older)
    tab = cast.ann.open_tab("/plots/{cast.ridge}")
    tab.click("Hand in Group 1's 1st count")
    expect tab.value("Counted on") == "" and tab.is_visible("At most 950.")
    tab.type("Counted on", "2026-06-01")
    expect tab.is_visible("At most 800.")
    tab.type("Trees alive", "900")
    expect tab.is_visible("At most 800.")
    tab.type("Counted on", "2026-05-31")
    expect tab.is_visible("90% alive would earn $450.00.")
    tab.click("Cancel")

    cast.count(older, :first, 750, "2026-06-01")
    tab.reload()
    tab.click("Hand in Group 1's 2nd count")
    expect tab.value("Counted on") == "2027-03-01" and tab.is_visible("At most 700.")
    tab.type("Counted on", "2027-01-31")
    expect tab.is_visible("At most 750.")
  })
}
