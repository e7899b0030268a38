// before_approvals/ has the data folder that the last release without approvals left after a scene,
// less the zeros that padded its log. The scene had `Cast()`, 1,000 trees planted on 2025-01-10,
// and an accepted 1st-birthday count of 800. Its clock was set back ten days, so that the
// idempotency keys which it saved, and which every scene uses, have expired.
import server/scenarios { kill, start }
import ../share/funds { Funds }
import ../share/totals { Totals }
import ./account { signed_in }
import ./cast { Cast, higher_rates, paying }
import ./history
import ./main { play_from }
import ./overview
import ./plots
import ./review

const old_files = embed "before_approvals/"

// Signs the saved people in, and finds the id of their group.
fn saved_cast() -> (Cast, Text) {
  (olga, ann) = (signed_in("olga"), signed_in("ann"))
  plot = ann.send(Server.plots.one(ann.send(Server.plots.list())[0].id))
  cast = Cast { olga, ann, bo: signed_in("bo"), roots: plot.partner_id, ridge: plot.id }
  (cast, plot.groups[0].id)
}

test "groups that were saved before approvals are approved, and their partners have no budget"
    with scenarios {
  play_from(old_files, () => {
    (cast, id) = saved_cast()
    summary = cast.ann.send(Server.overview.summary(none))
    expect summary.totals
      == Totals { planted: 1_000, standing: 800, earned: 400, attainable: 1_600, lost: 500 }
    expect summary.funds == Funds { budget: none, committed: 2_000 }
    expect cast.olga.send(Server.review.planting_queue()).is_empty()
    expect cast.ann.send(Server.history.of_plot(cast.ridge)).size == 3

    expect cast.set_budget(1_999.99) fails e and e.message.contains("$0.01 short")
    cast.set_budget(2_000)
    cast.count(id, :second, 800, "2027-01-10")
    cast.olga.send(paying(cast.roots, [(id, :second, 600)]))
    expect cast.ann.send(Server.overview.summary(none)).totals.paid == 600
  })
}

test "a group that was saved before raises can be raised" with scenarios {
  play_from(old_files, () => {
    (cast, id) = saved_cast()
    cast.set_rates(higher_rates)
    expect cast.attainable(id) == 1_600 and cast.raises_made().is_empty()
    cast.raise(id)
    kill()
    start([])
    expect cast.attainable(id) == 1_800 and cast.raises_made().size == 1
  })
}
