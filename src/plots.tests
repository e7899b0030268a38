import server/scenarios
import ./account { joined }
import ./cast { Cast, add_plot, plot_named }
import ./main { play }

with scenarios

test "a plot's name only has to differ from its own partner's others" {
  play(() => {
    cast = Cast()
    expect add_plot(cast.ann, "ridge") fails e and e.message.contains("already have a plot")
    _ = add_plot(cast.bo, "Ridge")
  })
}

test "only a partner's own people add, rename or remove its plots" {
  play(() => {
    Cast { olga, bo, ridge, .. } = Cast()
    renaming = Server.plots.update(ridge, Edit.of(plot_named("Ridge"), plot_named("Mine")))
    removing = Server.plots.remove(ridge, Seen.of(plot_named("Ridge")))
    for outsider in [olga, joined("newcomer")] {
      expect add_plot(outsider, "Mine") fails e and e.kind is :forbidden
      expect outsider.send(renaming) fails e and e.kind is :forbidden
      expect outsider.send(removing) fails e and e.kind is :forbidden
    }

    expect bo.send(renaming) fails e and e.kind is :not_found
    expect bo.send(removing) fails e and e.kind is :not_found
  })
}

test "a plot that has trees can't be removed" {
  play(() => {
    cast = Cast()
    _ = cast.plant(100, "2026-01-10")
    expect cast.ann.send(Server.plots.remove(cast.ridge, Seen.of(plot_named("Ridge")))) fails e
      and e.message.contains("Trees have been recorded")
  })
}
