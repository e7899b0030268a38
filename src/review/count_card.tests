// The counts on the review screen, and what an officer does with them.
import calls { Edit }
import test_tabs { css }
import server/scenarios { anonymous, becomes_true, wait }
import ../account { signed_in }
import ../cast { Cast, acacias, approve, count_of, promote, tiny_png }
import ../counts
import ../main { play }
import ../people { invited }
import ../plantings
import ../review

with scenarios, test_tabs

test "an officer returns a count, and accepts the one that the partner makes next" {
  play(() => {
    cast = Cast()
    group_id = cast.plant(1_000, "2025-01-10")
    cast.count(group_id, :first, 800, "2026-01-10")
    _ = cast.hand_in(group_id, :second, 790, "2027-01-10")
    (office, field) = (cast.olga.open_tab("/review"), cast.ann.open_tab("/plots/{cast.ridge}"))
    expect office.texts(css("nav .badge")) == ["1"]
    office.click("Return Ridge, Group 1")
    office.type("What should the partner do?", "Leave out the wild seedlings.")
    office.click("Return it")
    expect office.is_visible("No plantings or counts are waiting.")
      and office.count(css("nav .badge")) == 0

    expect becomes_true(15s, () => field.is_visible("Leave out the wild seedlings."))
    field.click("Hand in Group 1's 2nd count")
    field.type("Trees alive", "740")
    field.type("Note", "Counted again, by rows.")
    field.click("Hand in")
    expect becomes_true(15s, () => office.is_visible("Counted again, by rows."))
    expect office.texts(css(".stats dd")) == [
      "740",
      "74% of 1,000 planted",
      "60",
      "since the last count, of 800",
      "$555.00",
      "at $0.75 a tree",
    ]

    office.click("Accept Ridge, Group 1")
    office.click("Accept it")
    expect office.is_visible("Accepted. Roots earns $555.00.")
    expect becomes_true(15s, () => field.is_visible("$555.00, at $0.75 a tree"))
  })
}

test "the queue has the oldest first, and warns of what the numbers don't show" {
  play(() => {
    cast = Cast()
    older = cast.plant(1_000, "2024-03-01")
    younger = cast.plant(50, "2026-03-01", replaces: older)
    _ = cast.hand_in(younger, :first, 40, "2027-03-01")
    wait(1m)
    _ = cast.hand_in(older, :second, 700, "2026-11-30")
    tab = cast.olga.open_tab("/review")
    expect tab.texts(css(".review h2")) == ["Ridge, Group 2", "Ridge, Group 1"]
    expect tab.texts(css(".alert")) == [
      "These trees are replacements for Group 1.",
      "This planting was recorded 365 days after its date. Check that the trees are as old as it says.",
      "The 1st birthday has no accepted count. Once this one is accepted, it can't be paid.",
      "This planting was recorded 1,095 days after its date. Check that the trees are as old as it says.",
      "This count was handed in 91 days after it was made.",
      "This group's gaps have had 50 replacements, which this count should leave out.",
    ]
    expect cast.ann.send(Server.review.queue()) fails e and e.kind is :forbidden
  })
}

test "trees that are added to an old planting by a late correction come with a warning" {
  play(() => {
    cast = Cast()
    (early, late) = (cast.plant(1, "2027-02-28"), cast.plant(1, "2027-02-27"))
    wait(24h * 89)
    ann = signed_in("ann")
    for (id, day) in [(early, "2027-02-28"), (late, "2027-02-27")] {
      _ = ann.send(Server.plantings.correct(id, Edit.of(acacias(1, day), acacias(5_000, day))))
    }

    mending = Edit.of(acacias(5_000, "2027-02-27"), acacias(5_001, "2027-02-27"))
    _ = ann.send(Server.plantings.correct(late, mending))  // This doesn't hide the first figure.
    wait(24h * 280)
    for id in [early, late] {
      approve(signed_in("olga"), cast.ridge, id)
      _ = signed_in("ann").send(Server.counts.hand_in(id, count_of(:first, 5_000, "2028-03-01")))
    }

    expect signed_in("olga").open_tab("/review").texts(css(".alert")) == [
      "This planting was corrected 91 days after its date. It was first recorded as 1 Acacia on Feb 27, 2027. Check that the trees are as old as it says.",
    ]
  })
}

test "an officer whose screen is behind is told that the count has gone" {
  play(() => {
    cast = Cast()
    group_id = cast.plant(100, "2026-01-10")
    id = cast.hand_in(group_id, :first, 90, "2027-01-10")
    tab = cast.olga.open_tab("/review")
    tab.click("Accept Ridge, Group 1")
    tab.set_network(:late_request(2s))
    tab.click("Accept it")
    signed_in("admin").send(Server.review.send_back(group_id, id, "Count again."))
    expect becomes_true(
      10s,
      () => tab.has_text(css("body"), "That count has already been returned."),
    )
  })
}

test "a count that's swapped while the officer is being asked isn't accepted" {
  play(() => {
    cast = Cast()
    group_id = cast.plant(1_000, "2026-01-10")
    id = cast.hand_in(group_id, :first, 80, "2027-01-10")
    tab = cast.olga.open_tab("/review")
    tab.click("Accept Ridge, Group 1")
    cast.ann.send(Server.counts.withdraw(group_id, id))
    _ = cast.hand_in(group_id, :first, 800, "2027-01-10")
    wait(15s)
    expect not tab.is_visible("Accept it") and tab.is_visible("80% of 1,000 planted")
    expect cast.olga.send(Server.review.queue()).size == 1
  })
}

test "someone who is promoted isn't offered their own count to accept, but may return it" {
  play(() => {
    cast = Cast()
    (group_id, (cy, cy_id)) = (cast.plant(100, "2026-01-10"), invited("cy", partner_id: cast.roots))
    _ = cy.send(Server.counts.hand_in(group_id, count_of(:first, 90, "2027-01-10")))
    promote(cy_id)
    tab = signed_in("cy").open_tab("/review")
    expect tab.texts(css(".review button")) == ["Return"]
    expect tab.is_visible("Another officer has to accept your count.")
    tab.click("Return Ridge, Group 1")
    expect tab.texts(css("dialog h2")) == ["Return this count"]
  })
}

test "an officer takes back the latest count, unless it's paid" {
  play(() => {
    cast = Cast()
    _ = cast.grow()
    tab = cast.olga.open_tab("/plots/{cast.ridge}")
    expect tab.texts(css(".birthday button")) == ["Take back"]
    tab.click("Take back Group 1's 2nd count")
    tab.type("What should the partner do?", "Count the east rows too.")
    tab.click("Return it")
    expect tab.texts(css(".birthday .badge"))[..2] == ["Paid", "Returned"]
    expect tab.is_visible("Up to $600.00: 800 × $0.75") and tab.count(css(".birthday button")) == 0
  })
}

test "a count's photo has to be a picture, and only its partner and the officers get it" {
  play(() => {
    cast = Cast()
    _ = cast.plant(100, "2026-01-10")
    field = cast.ann.open_tab("/plots/{cast.ridge}")
    field.add_file("notes.png", "image/png", "not a picture")
    field.add_file("ridge.png", "image/png", tiny_png())
    field.click("Hand in Group 1's 1st count")
    field.type("Trees alive", "90")
    field.type("Photo", "notes.png")
    field.click("Hand in")
    expect field.is_visible("Choose a JPEG, PNG or WebP picture.")
    field.type("Photo", "ridge.png")
    field.click("Hand in")

    office = cast.olga.open_tab("/review")
    office.click("Enlarge the photo of Group 1 at its 1st birthday")
    address = office.attribute(css("dialog img"), "src") else panic("no photo is shown")
    expect cast.olga.get(address).bytes() == tiny_png() and cast.ann.get(address).status() == 200
    expect cast.bo.get(address).status() == 404 and anonymous().get(address).status() == 401
  })
}
