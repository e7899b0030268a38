import calls { Edit }
import test_tabs { css }
import server/scenarios { wait }
import ./cast { Cast, acacias, paying }
import ./counts
import ./main { play }
import ./people { invited }
import ./plantings
import ./review

test "a plot's history keeps every count and decision, the newest first" with scenarios, test_tabs {
  play(() => {
    cast = Cast()
    group_id = cast.plant(1_000, "2026-01-10")
    cast.ann.send(Server.counts.withdraw(group_id, cast.hand_in(group_id, :first, 8, "2027-01-10")))
    mistaken = cast.hand_in(group_id, :first, 80, "2027-01-10")
    cast.olga.send(Server.review.accept(group_id, mistaken))
    cast.olga.send(Server.review.take_back(group_id, mistaken, "Is a zero missing?"))
    wait(1m)
    _ = cast.record(1, "2027-02-01", replaces: group_id)
    wait(1m)
    cast.count(group_id, :first, 800, "2027-01-10")
    cast.olga.send(paying(cast.roots, [(group_id, :first, 400)]))

    tab = cast.ann.open_tab("/plots/{cast.ridge}")
    tab.click("Show all 11")
    expect tab.texts(css(".history p")) == [
      "olga paid $400.00 for the 1st birthday.",
      "olga accepted a count of 800 for the 1st birthday.",
      "ann handed in a count of 800 for the 1st birthday.",
      "ann recorded 1 tree.",
      "olga returned a count of 80 for the 1st birthday.",
      "Is a zero missing?",
      "olga accepted a count of 80 for the 1st birthday.",
      "ann handed in a count of 80 for the 1st birthday.",
      "ann withdrew a count of 8 for the 1st birthday.",
      "ann handed in a count of 8 for the 1st birthday.",
      "olga approved the planting of 1,000 trees.",
      "ann recorded 1,000 trees.",
    ]
  })
}

test "a correction is in the name of whoever made it" with scenarios, test_tabs {
  play(() => {
    cast = Cast()
    (group_id, (cy, _)) = (cast.record(1, "2027-02-01"), invited("cy", partner_id: cast.roots))
    wait(48h)
    raising = Edit.of(acacias(1, "2027-02-01"), acacias(5_000, "2027-01-01"))
    _ = cy.send(Server.plantings.correct(group_id, raising))
    expect cast.ann.open_tab("/plots/{cast.ridge}").texts(css(".history li")) == [
      "cy corrected the planting from 1 Acacia on Feb 1, 2027 to 5,000 Acacia on Jan 1, 2027. Group 1 · Mar 3, 2027",
      "ann recorded 1 tree. Group 1 · Mar 1, 2027",
    ]
  })
}

test "each correction shows its own change, and a save that changes nothing isn't one"
    with scenarios {
  play(() => {
    (cast, day) = (Cast(), "2026-01-10")
    group_id = cast.record(1, day)
    (one, two, three) = (acacias(1, day), acacias(2, day), acacias(3, day))
    for (was, now) in [(one, two), (two, two), (two, three)] {
      _ = cast.ann.send(Server.plantings.correct(group_id, Edit.of(was, now)))
    }

    expect cast.ann.send(Server.history.of_plot(cast.ridge)).map(it => it.deed)
      == [:corrected(two, three), :corrected(one, two), :recorded(one)]
  })
}
