import server/scenarios
import ../share/money { Rates }
import ./cast { Cast, acacias, add_plot, usual_rates }
import ./main { play }
import ./overview

with scenarios

test "trees can be recorded for today, but not for tomorrow" {
  play(() => {
    cast = Cast()
    _ = cast.plant(100, "2027-03-01")
    expect cast.plant(100, "2027-03-02") fails e and e.message == "That day hasn't come yet."
  })
}

test "replacements can't take the date of the trees that they replace, even by a correction" {
  play(() => {
    cast = Cast()
    first = cast.plant(100, "2025-01-10")
    for day in ["2025-01-09", "2025-01-10"] {
      expect cast.plant(20, day, replaces: first) fails e and e.message.contains("their own age")
    }

    second = cast.plant(20, "2026-02-01", replaces: first)
    older = Edit.of(acacias(20, "2026-02-01"), acacias(20, "2025-01-10"))
    expect cast.ann.send(Server.plantings.correct(second, older)) fails e
      and e.message.contains("their own age")
    younger = Edit.of(acacias(100, "2025-01-10"), acacias(100, "2026-02-01"))
    expect cast.ann.send(Server.plantings.correct(first, younger)) fails e
      and e.message.contains("has replacements")
    expect cast.ann.send(
      Server.plantings.remove(first, Seen.of(acacias(100, "2025-01-10")))
    ) fails e and e.message.contains("has replacements")
  })
}

test "replacements go on the same plot" {
  play(() => {
    cast = Cast()
    (first, valley) = (cast.plant(100, "2025-01-10"), add_plot(cast.ann, "Valley"))
    expect cast.ann.send(Server.plantings.record(valley, first, acacias(20, "2026-02-01"))) fails e
      and e.message.contains("the same plot")
  })
}

test "a correction adds no trees while any rate differs from the group's, and may do all else" {
  changed = each(
    Rates { ..usual_rates, third: 1.00 },
    Rates { ..usual_rates, second: 0.76 },
    Rates { ..usual_rates, first: 1.25, third: 0.50 },
  )
  play(() => {
    (cast, day) = (Cast(), "2026-12-01")
    id = cast.plant(100, day)
    cast.set_rates(changed)
    expect cast.correct(id, acacias(100, day), acacias(101, day)) fails e
      and e.message.contains("Record the added trees as a new group.")

    figs = Planting { ..acacias(90, day), species: "Fig" }
    cast.correct(id, acacias(100, day), figs)
    cast.approve(id)
    expect cast.ann.send(Server.overview.summary(none)).totals.attainable == 225
    cast.correct(id, figs, acacias(90, "2026-12-02"))

    cast.set_rates(usual_rates)
    cast.correct(id, acacias(90, "2026-12-02"), acacias(101, day))
  })
}

test "nobody else records, corrects or removes a partner's trees" {
  play(() => {
    cast = Cast()
    (id, planting) = (cast.plant(100, "2025-01-10"), acacias(100, "2025-01-10"))
    change = Edit.of(planting, acacias(5, "2025-01-10"))
    for (outsider, status) in [(cast.bo, 404), (cast.olga, 403)] {
      expect outsider.post_call(Server.plantings.record(cast.ridge, none, planting)).status()
        == status
      expect outsider.post_call(Server.plantings.correct(id, change)).status() == status
      expect outsider.post_call(Server.plantings.remove(id, Seen.of(planting))).status() == status
    }
  })
}
