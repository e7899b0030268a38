import tasks
import server/scenarios { stored_rows }
import ./account { signed_in }
import ./cast { Cast, paying }
import ./main { play }
import ./overview
import ./review

with scenarios

// Returns a group that's owed $400 for its first birthday, and the id of that count.
fn owed_group(cast: Cast) -> (Text, Text) {
  group_id = cast.plant(1_000, "2025-01-10")
  id = cast.hand_in(group_id, :first, 800, "2026-01-10")
  cast.olga.send(Server.review.accept(group_id, id))
  (group_id, id)
}

test "a birthday is paid once, even if it's listed twice" {
  play(() => {
    cast = Cast()
    line: (Text, Birthday, Usd) = (owed_group(cast).0, :first, 400)
    expect cast.olga.send(paying(cast.roots, [line, line])) fails e
      and e.message.contains("already been paid")
    cast.olga.send(paying(cast.roots, [line]))
    expect cast.olga.send(paying(cast.roots, [line])) fails e
      and e.message.contains("already been paid")
  })
}

test "only what an accepted count has earned is paid, to its partner, by an officer" {
  play(() => {
    cast = Cast()
    (group_id, _) = owed_group(cast)
    _ = cast.hand_in(group_id, :second, 800, "2027-01-10")
    wrong: [(Birthday, Usd)] = [(:first, 400.01), (:first, 399.99), (:second, 600), (:third, 0)]
    for (birthday, amount) in wrong {
      expect cast.olga.send(paying(cast.roots, [(group_id, birthday, amount)])) fails e
        and e.message.contains("no longer owed")
    }

    expect cast.olga.send(paying("another", [(group_id, :first, 400)])) fails e
      and e.message.contains("just one partner")
    expect cast.ann.send(paying(cast.roots, [(group_id, :first, 400)])) fails e
      and e.kind is :forbidden
  })
}

test "a payment is dated from its count's day to today, and pays for something" {
  play(() => {
    cast = Cast()
    line: (Text, Birthday, Usd) = (owed_group(cast).0, :first, 400)
    expect cast.olga.send(paying(cast.roots, [line], day: "2026-01-09")) fails e
      and e.message == "That's before the trees were counted."
    expect cast.olga.send(paying(cast.roots, [line], day: "2027-03-02")) fails e
      and e.message == "That day hasn't come yet."
    expect cast.olga.send(paying(cast.roots, [])) fails e
      and e.message.contains("Choose the birthdays")
    cast.olga.send(paying(cast.roots, [line], day: "2026-01-10"))
  })
}

test "of two officers who pay a birthday at once, one is refused" {
  play(() => {
    cast = Cast()
    payment = paying(cast.roots, [(owed_group(cast).0, :first, 400)])
    officers = [cast.olga, signed_in("admin")]
    simulate(only: [], () => {
      replies = tasks.map_index(2, i => officers[i].post_call(payment))
      expect replies.count(reply => reply.status() == 200) == 1
      expect replies.count(reply => reply.contains("already been paid")) == 1
    })
  })
}

test "a payment is saved once, even if the server crashes or its disk fails" {
  play(() => {
    cast = Cast()
    payment = paying(cast.roots, [(owed_group(cast).0, :first, 400)])
    same_call = cast.olga.with_header("idempotency-key", "first-payment")
    _ = simulate(() => same_call.post_call(payment))
    same_call.send(payment)
    expect stored_rows("payments").size == 1
  })
}

test "a count that was accepted by mistake can be taken back, until it's paid" {
  play(() => {
    cast = Cast()
    (group_id, mistaken) = owed_group(cast)
    taking_back = Server.review.take_back(group_id, mistaken, "The east rows were missed.")
    expect cast.ann.send(taking_back) fails e and e.kind is :forbidden
    cast.olga.send(taking_back)
    expect cast.olga.send(paying(cast.roots, [(group_id, :first, 400)])) fails e
      and e.message.contains("no longer owed")

    corrected = cast.hand_in(group_id, :first, 900, "2026-01-10")
    cast.olga.send(Server.review.accept(group_id, corrected))
    expect cast.olga.send(taking_back) fails e and e.message.contains("latest accepted count")
    cast.olga.send(paying(cast.roots, [(group_id, :first, 450)]))
    expect cast.olga.send(Server.review.take_back(group_id, corrected, "Again.")) fails e
      and e.message.contains("has been paid")
  })
}

test "a count isn't taken back from under a later one" {
  play(() => {
    cast = Cast()
    (group_id, first) = owed_group(cast)
    (second, taking_back) = (
      cast.hand_in(group_id, :second, 700, "2027-01-10"),
      Server.review.take_back(group_id, first, "No."),
    )
    expect cast.olga.send(taking_back) fails e and e.message.contains("Return that one first")
    cast.olga.send(Server.review.accept(group_id, second))
    expect cast.olga.send(taking_back) fails e and e.message.contains("latest accepted count")
  })
}

test "a paid count that was too low caps its group for good" {
  play(() => {
    cast = Cast()
    group_id = cast.plant(1_000, "2025-01-10")
    id = cast.hand_in(group_id, :first, 80, "2026-01-10")
    cast.olga.send(Server.review.accept(group_id, id))
    cast.olga.send(paying(cast.roots, [(group_id, :first, 40)]))
    expect cast.hand_in(group_id, :second, 780, "2027-01-10") fails e
      and e.message.contains("more than the 80 in the last accepted count")
    expect cast.olga.send(Server.review.take_back(group_id, id, "Is a zero missing?")) fails e
      and e.message == "That count has been paid, so it can't be taken back."
    expect cast.ann.send(Server.overview.summary(none)).totals.attainable == 160
  })
}
