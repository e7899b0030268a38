// A removed group leaves the figures, and stays in the history.
import calls { Seen }
import test_tabs { css }
import server/scenarios { kill, start, wait }
import ../share/totals { Totals }
import ./cast { Cast, acacias, plot_named }
import ./counts
import ./history
import ./main { play }
import ./overview
import ./plots
import ./review

with scenarios, test_tabs

fn remove_ridge(cast: Cast) {
  cast.ann.send(Server.plots.remove(cast.ridge, Seen.of(plot_named("Ridge"))))
}

test "a removed group's history stays, with what the officer said" {
  play(() => {
    cast = Cast()
    id = cast.plant(1_000, "2025-01-01")
    report_id = cast.hand_in(id, :first, 990, "2026-01-01")
    cast.olga.send(Server.review.send_back(id, report_id, "We visited, and found 200."))
    wait(24h)
    cast.remove(id, acacias(1_000, "2025-01-01"))
    kill()
    start([])

    for person in [cast.ann, cast.olga] {
      tab = person.open_tab("/plots/{cast.ridge}")
      expect tab.texts(css(".history li")) == [
        "ann removed the group. Group 1 · Mar 2, 2027",
        "olga returned a count of 990 for the 1st birthday. We visited, and found 200. Group 1 · Mar 1, 2027",
        "ann handed in a count of 990 for the 1st birthday. Group 1 · Mar 1, 2027",
        "olga approved the planting of 1,000 trees. Group 1 · Mar 1, 2027",
        "ann recorded 1,000 trees. Group 1 · Mar 1, 2027",
      ]
      expect tab.texts(css(".stats dd:first-of-type")) == ["0", "$0.00", "$0.00", "$0.00"]
      expect tab.count(css(".group")) == 0 and tab.count(css(".chart")) == 0

      summary = person.send(Server.overview.summary(none))
      expect summary.totals == Totals {} and summary.next_counts.is_empty()
    }

    expect cast.bo.send(Server.history.of_plot(cast.ridge)) fails e and e.kind is :not_found
    expect remove_ridge(cast) fails e and e.message.contains("has a returned count")
    tab = cast.ann.open_tab("/plots/{cast.ridge}")
    tab.click("Change the plot")
    expect tab.is_visible("Edit its name or place") and not tab.is_visible("Remove the plot")

    _ = cast.plant(1_000, "2025-01-01")
    expect cast.ann.send(Server.plots.one(cast.ridge)).groups.map(it => it.number) == [2]
  })
}

test "a plot whose groups are all removed can go too, unless a count was returned or taken back" {
  fate = each("none", "withdrawn", "taken back")
  play(() => {
    cast = Cast()
    id = cast.plant(100, "2025-01-01")
    if fate != "none" {
      report_id = cast.hand_in(id, :first, 90, "2026-01-01")
      if fate == "withdrawn" {
        cast.ann.send(Server.counts.withdraw(id, report_id))
      } else {
        cast.olga.send(Server.review.accept(id, report_id))
        cast.olga.send(Server.review.take_back(id, report_id, "Count again."))
      }
    }

    cast.remove(id, acacias(100, "2025-01-01"))
    if fate == "taken back" {
      expect remove_ridge(cast) fails e and e.message.contains("has a returned count")
    } else {
      remove_ridge(cast)
      expect cast.olga.send(Server.plots.list()).is_empty()
    }
  })
}

test "nothing more can be done to a removed group" {
  play(() => {
    (cast, planting) = (Cast(), acacias(100, "2025-01-01"))
    id = cast.plant(100, "2025-01-01")
    cast.remove(id, planting)
    expect cast.hand_in(id, :first, 90, "2026-01-01") fails e and e.kind is :not_found
    expect cast.plant(5, "2026-01-01", replaces: id) fails e and e.kind is :not_found
    expect cast.correct(id, planting, acacias(90, "2025-01-01")) fails e and e.kind is :not_found
    expect cast.remove(id, planting) fails e and e.kind is :not_found
  })
}
