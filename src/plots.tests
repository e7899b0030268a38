import test_tabs { css }
import server/scenarios
import ./account { joined }
import ./cast { Cast, add_plot, paying, plot_named }
import ./main { play }
import ./review

with scenarios

test "a plot's name only has to differ from its own partner's others" {
  play(() => {
    cast = Cast()
    expect add_plot(cast.ann, "ridge") fails e and e.message.contains("already have a plot")
    _ = add_plot(cast.bo, "Ridge")
  })
}

test "only a partner's own people add, rename or remove its plots" {
  play(() => {
    Cast { olga, bo, ridge, .. } = Cast()
    renaming = Server.plots.update(ridge, Edit.of(plot_named("Ridge"), plot_named("Mine")))
    removing = Server.plots.remove(ridge, Seen.of(plot_named("Ridge")))
    for outsider in [olga, joined("newcomer")] {
      expect add_plot(outsider, "Mine") fails e and e.kind is :forbidden
      expect outsider.send(renaming) fails e and e.kind is :forbidden
      expect outsider.send(removing) fails e and e.kind is :forbidden
    }

    expect bo.send(renaming) fails e and e.kind is :not_found
    expect bo.send(removing) fails e and e.kind is :not_found
  })
}

test "a plot that has trees can't be removed" {
  play(() => {
    cast = Cast()
    _ = cast.plant(100, "2026-01-10")
    expect cast.ann.send(Server.plots.remove(cast.ridge, Seen.of(plot_named("Ridge")))) fails e
      and e.message.contains("Trees have been recorded")
  })
}

test "a partner's list has its own plots, and an officer's has everyone's" with test_tabs {
  play(() => {
    cast = Cast()
    _ = cast.grow()
    (own, all) = (cast.ann.open_tab("/plots"), cast.olga.open_tab("/plots"))
    expect own.texts(css("tbody td"))[1..] == ["1,200", "900", "$925.00", "$1,375.00", "Count due"]
    expect all.texts(css("tbody a")) == ["Lagoon", "Ridge"]
    expect all.texts(css("tbody td"))[1..7]
      == ["Canopy", "300", "150", "$75.00", "$300.00", "Earned"]
    expect own.is_visible("Add a plot") and not all.is_visible("Add a plot")
    expect joined("newcomer").open_tab("/plots").is_visible("There are no plots yet.")
  })
}

// The cells of Ann's row for Ridge, from its name to its status.
fn ridge_row(cast: Cast) -> List<Text> { cast.ann.open_tab("/plots").texts(css("tbody td")) }

// What Ann's list says of Ridge's standing trees, and its status.
fn standing_and_status(cast: Cast) -> (Text, Text) {
  cells = ridge_row(cast)
  (cells[2], cells[5])
}

test "a plot whose dead group has paid replacements is listed as paid" with test_tabs {
  play(() => {
    cast = Cast()
    dead = cast.plant(1_000, "2022-06-01")
    cast.count(dead, :first, 0, "2023-06-01")
    expect standing_and_status(cast) == ("0", "No trees left")

    id = cast.plant(1_000, "2023-07-01", replaces: dead)
    cast.count(id, :first, 900, "2024-07-01")
    cast.count(id, :second, 850, "2025-07-01")
    cast.count(id, :third, 800, "2026-07-01")
    expect standing_and_status(cast) == ("800", "Earned")

    cast.olga.send(paying(cast.roots, [
      (id, :first, 450),
      (id, :second, 637.50),
      (id, :third, 1_000),
    ]))
    expect standing_and_status(cast) == ("800", "Paid")
    expect cast.ann.open_tab("/plots/{cast.ridge}").texts(css(".birthday .badge"))
      == ["Nothing earned", "No trees left", "No trees left", "Paid", "Paid", "Paid"]
  })
}

test "replacements don't count as standing until they're approved" with test_tabs {
  play(() => {
    cast = Cast()
    expect standing_and_status(cast) == ("0", "Not planted")
    dead = cast.plant(1_000, "2025-01-10")
    cast.count(dead, :first, 0, "2026-01-10")
    younger = cast.record(600, "2026-06-01", replaces: dead)
    expect ridge_row(cast)
      == ["Ridge Nyeri Awaiting approval", "1,000", "0", "$0.00", "$0.00", "No trees left"]
    cast.approve(younger)
    expect ridge_row(cast) == ["Ridge Nyeri", "1,600", "600", "$0.00", "$1,500.00", "Still growing"]
  })
}

test "a plot whose trees died by their 3rd birthday is listed as earned, and then as paid"
    with test_tabs {
  play(() => {
    cast = Cast()
    id = cast.plant(1_000, "2023-06-01")
    cast.count(id, :first, 800, "2024-06-01")
    cast.count(id, :third, 0, "2026-06-01")
    expect standing_and_status(cast) == ("0", "Earned")
    cast.olga.send(paying(cast.roots, [(id, :first, 400)]))
    expect standing_and_status(cast) == ("0", "Paid")
    expect cast.ann.open_tab("/plots/{cast.ridge}").texts(css(".birthday .badge"))
      == ["Paid", "Skipped", "Nothing earned"]
    expect cast.ann.open_tab("/").texts(css(".part-lost dd")) == ["$2,100.00"]
  })
}

test "a plot is listed as overdue while an earlier count is in review, but isn't asked for another"
    with test_tabs {
  play(() => {
    cast = Cast()
    id = cast.plant(1_000, "2024-06-01")
    waiting = cast.hand_in(id, :first, 900, "2025-06-01")
    expect standing_and_status(cast) == ("1,000", "Count overdue")
    expect cast.ann.open_tab("/").texts(css(".next-counts li")).is_empty()
    expect cast.hand_in(id, :second, 800, "2026-06-01") fails e
      and e.message == "This group already has a count waiting for review."

    cast.olga.send(Server.review.accept(id, waiting))
    expect cast.ann.open_tab("/").texts(css(".next-counts li"))
      == ["Ridge, Group 1 2nd birthday, Jun 1, 2026 Count overdue"]
    cast.count(id, :second, 800, "2026-06-01")
    expect ridge_row(cast)[3] == "$1,050.00"
  })
}
