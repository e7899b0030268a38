import tasks
import server/scenarios { kill, start, wait }
import ./cast { Cast, acacias, count_of, promote }
import ./main { play }
import ./people { invited }
import ./account { signed_in }
import ./plantings
import ./review

with scenarios

test "a count can't be handed in until the birthday has come" {
  play(() => {
    cast = Cast()
    group_id = cast.plant(100, "2026-03-02")
    expect cast.hand_in(group_id, :first, 90, "2027-03-01") fails e
      and e.message.contains("birthday is on 2027-03-02")
    expect cast.hand_in(group_id, :first, 90, "2027-03-02") fails e
      and e.message == "That day hasn't come yet."
    wait(24h)
    _ = cast.hand_in(group_id, :first, 90, "2027-03-02")
  })
}

test "replacements are counted at their own birthdays, and don't raise the older group's limit" {
  play(() => {
    cast = Cast()
    older = cast.plant(1_000, "2025-01-10")
    cast.count(older, :first, 800, "2026-01-10")
    younger = cast.plant(200, "2026-02-01", replaces: older)
    expect cast.hand_in(older, :second, 950, "2027-02-01") fails e
      and e.message.contains("more than the 800")
    expect cast.hand_in(younger, :second, 190, "2027-02-01") fails e
      and e.message.contains("2nd birthday is on 2028-02-01")
    cast.count(younger, :first, 190, "2027-02-01")
  })
}

test "only the partner hands in or withdraws a count, and only an officer decides on it" {
  play(() => {
    cast = Cast()
    group_id = cast.plant(100, "2026-01-10")
    id = cast.hand_in(group_id, :first, 90, "2027-01-10")
    for (outsider, status) in [(cast.bo, 404), (cast.olga, 403)] {
      handing_in = Server.counts.hand_in(group_id, count_of(:first, 5, "2027-01-10"))
      expect outsider.post_call(handing_in).status() == status
      expect outsider.post_call(Server.counts.withdraw(group_id, id)).status() == status
    }

    for partner in [cast.ann, cast.bo] {
      expect partner.send(Server.review.accept(group_id, id)) fails e and e.kind is :forbidden
      expect partner.send(Server.review.send_back(group_id, id, "No.")) fails e
        and e.kind is :forbidden
    }
  })
}

test "someone who is promoted can't accept the count that they handed in" {
  play(() => {
    cast = Cast()
    (group_id, (cy, cy_id)) = (cast.plant(100, "2026-01-10"), invited("cy", partner_id: cast.roots))
    id = cy.send(Server.counts.hand_in(group_id, count_of(:first, 90, "2027-01-10")))
    promote(cy_id)
    expect signed_in("cy").send(Server.review.accept(group_id, id)) fails e
      and e.message.contains("another officer")
  })
}

test "accepting a count that was withdrawn doesn't accept the one that took its place" {
  play(() => {
    cast = Cast()
    group_id = cast.plant(1_000, "2026-01-10")
    seen = cast.hand_in(group_id, :first, 80, "2027-01-10")
    cast.ann.send(Server.counts.withdraw(group_id, seen))
    _ = cast.hand_in(group_id, :first, 800, "2027-01-10")
    expect cast.olga.send(Server.review.accept(group_id, seen)) fails e
      and e.message == "That count has been withdrawn."
  })
}

test "of three people who act on a count at once, exactly one succeeds" {
  play(() => {
    (cast, admin) = (Cast(), signed_in("admin"))
    group_id = cast.plant(100, "2026-01-10")
    id = cast.hand_in(group_id, :first, 90, "2027-01-10")
    racing = [
      cast.olga.new_call(Server.review.accept(group_id, id)),
      admin.new_call(Server.review.send_back(group_id, id, "Count again.")),
      cast.ann.new_call(Server.counts.withdraw(group_id, id)),
    ]

    simulate(only: [], () => {
      replies = tasks.map_index(racing.size, i => racing[i].send())
      expect replies.count(reply => reply.status() == 200) == 1
      expect replies.count(reply => reply.contains("That count has")) == 2
    })
  })
}

test "a planting is locked by a waiting count, even after a restart, and freed by its return" {
  play(() => {
    cast = Cast()
    group_id = cast.plant(100, "2026-01-10")
    id = cast.hand_in(group_id, :first, 90, "2027-01-10")
    kill()
    start([])
    change = calls.Edit.of(acacias(100, "2026-01-10"), acacias(80, "2026-01-10"))
    expect cast.ann.send(Server.plantings.correct(group_id, change)) fails e
      and e.message.contains("can't change")
    cast.olga.send(Server.review.send_back(group_id, id, "The nursery sent only 80."))
    _ = cast.ann.send(Server.plantings.correct(group_id, change))
  })
}
