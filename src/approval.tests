// A planting is approved or returned by an officer, and sent again by its partner.
import calls { Edit, Seen }
import tasks
import test_tabs { css }
import server/scenarios { kill, start }
import ../share/approval { Approval }
import ../share/details { Planting }
import ../share/totals { Totals }
import ./account { signed_in }
import ./cast { Cast, acacias, count_of, plot_named, promote }
import ./counts
import ./main { play }
import ./overview
import ./people { invited }
import ./plantings
import ./plots
import ./review

with scenarios, test_tabs

fn approvals(cast: Cast) -> List<Approval> {
  cast.ann.send(Server.plots.one(cast.ridge)).groups.map(it => it.approval)
}

test "each step of a planting is a signed line in the history, even after a restart" {
  play(() => {
    (cast, day) = (Cast(), "2027-02-01")
    id = cast.record(201, day)
    expect approvals(cast) == [:awaiting]
    cast.return_planting(id, "Only 200 fit.")
    expect approvals(cast) == [:returned("Only 200 fit.")]
    cast.send_again(id)
    cast.return_planting(id, "No, really.")
    cast.correct(id, acacias(201, day), acacias(200, day))
    cast.approve(id)
    kill()
    start([])

    expect approvals(cast) == [:approved]
    expect cast.ann.open_tab("/plots/{cast.ridge}").texts(css(".history p")) == [
      "olga approved the planting of 200 trees.",
      "ann corrected the planting from 201 Acacia on Feb 1, 2027 to 200 Acacia on Feb 1, 2027.",
      "olga returned the planting of 201 trees.",
      "No, really.",
      "ann sent the planting again.",
      "olga returned the planting of 201 trees.",
      "Only 200 fit.",
      "ann recorded 201 trees.",
    ]
  })
}

test "any correction needs approval again, but a save that changes nothing doesn't" {
  play(() => {
    (cast, planting) = (Cast(), acacias(100, "2026-01-10"))
    id = cast.record(100, "2026-01-10")
    cast.approve(id)
    cast.correct(id, planting, planting)
    expect approvals(cast) == [:approved]
    expect cast.approve(id) fails e and e.message.contains("isn't awaiting approval")
    expect cast.send_again(id) fails e and e.message.contains("has been returned")

    cast.correct(id, planting, Planting { ..planting, species: "Fig" })
    expect approvals(cast) == [:awaiting]
    cast.return_planting(id, "No figs.")
    expect cast.approve(id) fails e and e.message.contains("isn't awaiting approval")
    expect cast.return_planting(id, "None.") fails e and e.message.contains("already been returned")
  })
}

test "a decision is refused once the planting has changed, even if it was changed back" {
  play(() => {
    (cast, day) = (Cast(), "2026-01-10")
    id = cast.record(100, day)
    seen = cast.seen(id)
    cast.correct(id, acacias(100, day), acacias(9_000, day))
    cast.correct(id, acacias(9_000, day), acacias(100, day))
    expect cast.olga.send(Server.review.approve_planting(id, seen)) fails e
      and e.code == "changed_elsewhere"
    expect cast.olga.send(Server.review.return_planting(id, seen, "No.")) fails e
      and e.code == "changed_elsewhere"
    expect approvals(cast) == [:awaiting]
  })
}

test "of an approval and a return of the same planting at once, just one is taken" {
  play(() => {
    (cast, admin) = (Cast(), signed_in("admin"))
    id = cast.record(100, "2026-01-10")
    racing = [
      cast.olga.new_call(Server.review.approve_planting(id, cast.seen(id))),
      admin.new_call(Server.review.return_planting(id, cast.seen(id), "No.")),
    ]

    simulate(only: [], () => {
      replies = tasks.map_index(racing.size, i => racing[i].send())
      expect replies.count(reply => reply.status() == 200) == 1
      expect replies.count(reply => reply.contains("changed_elsewhere")) == 1
      expect (approvals(cast) == [:approved]) == (replies[0].status() == 200)
    })
  })
}

test "only an officer decides on a planting, and only its partner sends it again" {
  play(() => {
    cast = Cast()
    id = cast.record(100, "2026-01-10")
    for partner in [cast.ann, cast.bo] {
      expect partner.post_call(Server.review.approve_planting(id, cast.seen(id))).status() == 403
      expect partner.post_call(Server.review.return_planting(id, cast.seen(id), "No.")).status()
        == 403
    }

    cast.return_planting(id, "No.")
    for (outsider, status) in [(cast.bo, 404), (cast.olga, 403)] {
      expect outsider.post_call(Server.plantings.send_again(id, cast.seen(id))).status() == status
    }
  })
}

test "someone who is promoted can't approve a planting that they ever corrected" {
  play(() => {
    (cast, day) = (Cast(), "2026-01-10")
    (id, (cy, cy_id)) = (cast.record(100, day), invited("cy", partner_id: cast.roots))
    _ = cy.send(Server.plantings.correct(id, Edit.of(acacias(100, day), acacias(900, day))))
    cast.correct(id, acacias(900, day), acacias(901, day))
    promote(cy_id)
    expect signed_in("cy").send(Server.review.approve_planting(id, cast.seen(id))) fails e
      and e.message.contains("another officer")
  })
}

test "replacements wait for their group's approval, and then keep their own" {
  play(() => {
    cast = Cast()
    older = cast.record(1_000, "2025-06-01")
    younger = cast.record(200, "2025-11-01", replaces: older)
    expect cast.approve(younger) fails e and e.message.contains("Group 1, which has to be approved")
    cast.approve(older)
    cast.approve(younger)
    cast.return_planting(older, "Check the date.")
    expect approvals(cast) == [:returned("Check the date."), :approved]
  })
}

test "a plot can't be removed if a planting was ever returned, though that was then approved" {
  play(() => {
    cast = Cast()
    id = cast.record(100, "2026-01-10")
    cast.return_planting(id, "We found none.")
    cast.send_again(id)
    cast.approve(id)
    cast.remove(id, acacias(100, "2026-01-10"))
    expect cast.ann.send(Server.plots.remove(cast.ridge, Seen.of(plot_named("Ridge")))) fails e
      and e.message.contains("has a returned count or planting")

    tab = cast.ann.open_tab("/plots/{cast.ridge}")
    tab.click("Change the plot")
    expect tab.is_visible("We found none.") and not tab.is_visible("Remove the plot")
  })
}

test "an unapproved group takes no count, and is in no figure or chart until it's approved" {
  is_returned = each(false, true)
  play(() => {
    cast = Cast()
    id = cast.record(1_000, "2026-01-10")
    if is_returned { cast.return_planting(id, "No.") }
    expect cast.hand_in(id, :first, 800, "2027-01-10") fails e
      and e.message == "This planting has to be approved before it takes a count."
    summary = cast.ann.send(Server.overview.summary(none))
    expect summary.totals == Totals {} and summary.next_counts.is_empty()
    tab = cast.ann.open_tab("/plots/{cast.ridge}")
    expect tab.texts(css(".stats dd:first-of-type")) == ["0", "$0.00", "$0.00", "$0.00"]
    expect tab.texts(css("main h2")) == ["Group 1 · Acacia", "History"]
    expect tab.count(css(".birthday")) == 0

    if is_returned { cast.send_again(id) }
    cast.approve(id)
    _ = cast.record(5_000, "2026-01-10")
    tab.reload()
    expect tab.texts(css(".stats dd:first-of-type")) == ["1,000", "$0.00", "$0.00", "$2,500.00"]
    expect tab.texts(css(".birthday .badge")) == ["Count due", "Still growing", "Still growing"]
    for axis in ["By age", "By date"] {
      tab.click(axis)
      expect tab.count(css(".series circle")) == 1
    }
  })
}

test "an unapproved group uses up gaps, and a planting with a count can't be returned" {
  play(() => {
    cast = Cast()
    older = cast.record(1_000, "2025-06-01")
    younger = cast.record(200, "2025-11-01", replaces: older)
    cast.approve(older)
    cast.return_planting(younger, "No.")
    expect cast.record(801, "2025-11-01", replaces: older) fails e
      and e.message.contains("room for 800 ")
    tab = cast.ann.open_tab("/plots/{cast.ridge}")
    tab.click("Hand in Group 1's 1st count")
    tab.type("Counted on", "2026-06-01")
    expect tab.is_visible("At most 800.")
    expect cast.hand_in(older, :first, 801, "2026-06-01") fails e
      and e.message.contains("at most 800 ")

    waiting = cast.hand_in(older, :first, 800, "2026-06-01")
    expect cast.return_planting(older, "No.") fails e and e.message.contains("can't be returned")
    cast.olga.send(Server.review.accept(older, waiting))
    expect cast.return_planting(older, "No.") fails e and e.message.contains("can't be returned")
    cast.olga.send(Server.review.take_back(older, waiting, "No."))
    cast.return_planting(older, "No.")
  })
}

test "of a count and a correction or a return at once, the count never outlives the approval" {
  is_corrected = each(true, false)
  play(() => {
    (cast, day) = (Cast(), "2026-01-10")
    id = cast.plant(100, day)
    racing = [
      cast.ann.new_call(Server.counts.hand_in(id, count_of(:first, 90, "2027-01-10"))),
      if is_corrected {
        cast.ann.new_call(
          Server.plantings.correct(id, Edit.of(acacias(100, day), acacias(900, day)))
        )
      } else {
        cast.olga.new_call(Server.review.return_planting(id, cast.seen(id), "No."))
      },
    ]

    simulate(only: [], () => {
      replies = tasks.map_index(racing.size, i => racing[i].send())
      expect replies.map(it => it.status()).sorted() == [200, 400]
      expect (approvals(cast) == [:approved]) == (replies[0].status() == 200)
    })
  })
}

test "an officer returns an approved planting, and its partner sees why and sends it again" {
  play(() => {
    cast = Cast()
    older = cast.plant(1_000, "2025-06-01")
    younger = cast.record(200, "2025-11-01", replaces: older)
    cast.return_planting(younger, "We saw no gaps.")
    count_id = cast.hand_in(older, :first, 800, "2026-06-01")
    office = cast.olga.open_tab("/plots/{cast.ridge}")
    expect office.count(css(".group button")) == 0

    cast.ann.send(Server.counts.withdraw(older, count_id))
    office.reload()
    office.click("Return Group 1's planting")
    office.type("What should the partner do?", "Check the date.")
    office.click("Return it")
    expect cast.committed_and_left() == (0, none)

    field = cast.ann.open_tab("/plots/{cast.ridge}")
    expect field.texts(css(".group .badge")) == ["Planting returned", "Planting returned"]
    expect field.texts(css(".group .quoted")) == ["Check the date.", "We saw no gaps."]
    field.click("Send Group 1 again")
    expect field.texts(css(".group .badge")) == ["Awaiting approval", "Planting returned"]
    expect field.is_visible("Your planting is with the program officer.")
    expect cast.olga.send(Server.review.planting_queue()).map(it => it.id) == [older]

    for number in [2, 1] {
      field.click("Change Group {number}")
      field.click("Remove the group")
      field.click("Remove")
    }

    expect cast.olga.send(Server.review.planting_queue()).is_empty()
    expect cast.ann.send(Server.plots.remove(cast.ridge, Seen.of(plot_named("Ridge")))) fails e
      and e.message.contains("has a returned count or planting")
  })
}

test "the list of plots marks one with an unapproved group, and the overview says it's left out" {
  play(() => {
    cast = Cast()
    first = cast.record(1_000, "2026-01-10")
    (list, home) = (cast.ann.open_tab("/plots"), cast.ann.open_tab("/"))
    expect list.texts(css("tbody td"))
      == ["Ridge Nyeri Awaiting approval", "0", "0", "$0.00", "$0.00", "Not approved"]
    expect home.is_visible("These figures leave out 1 planting that isn't approved.")
    expect home.is_visible("There's nothing to count.")

    cast.approve(first)
    for tab in [list, home] { tab.reload() }
    expect list.texts(css("tbody .badge")) == ["Count due"] and home.count(css(".alert")) == 0

    cast.return_planting(cast.record(5, "2027-02-01"), "No.")
    _ = cast.record(5, "2027-02-01")
    expect cast.olga.open_tab("/plots").texts(css("tbody .badge"))
      == ["Planting returned", "Awaiting approval", "Count due"]
    expect cast.olga.open_tab("/partners/{cast.roots}").texts(css(".alert"))
      == ["These figures leave out 2 plantings that aren't approved."]
    expect cast.bo.open_tab("/").count(css(".alert")) == 0
  })
}
