import test_tabs { css }
import server/scenarios
import ./account { joined }
import ./cast { Cast, add_plot, plot_named }
import ./main { play }

with scenarios

test "a plot's name only has to differ from its own partner's others" {
  play(() => {
    cast = Cast()
    expect add_plot(cast.ann, "ridge") fails e and e.message.contains("already have a plot")
    _ = add_plot(cast.bo, "Ridge")
  })
}

test "only a partner's own people add, rename or remove its plots" {
  play(() => {
    Cast { olga, bo, ridge, .. } = Cast()
    renaming = Server.plots.update(ridge, Edit.of(plot_named("Ridge"), plot_named("Mine")))
    removing = Server.plots.remove(ridge, Seen.of(plot_named("Ridge")))
    for outsider in [olga, joined("newcomer")] {
      expect add_plot(outsider, "Mine") fails e and e.kind is :forbidden
      expect outsider.send(renaming) fails e and e.kind is :forbidden
      expect outsider.send(removing) fails e and e.kind is :forbidden
    }

    expect bo.send(renaming) fails e and e.kind is :not_found
    expect bo.send(removing) fails e and e.kind is :not_found
  })
}

test "a plot that has trees can't be removed" {
  play(() => {
    cast = Cast()
    _ = cast.plant(100, "2026-01-10")
    expect cast.ann.send(Server.plots.remove(cast.ridge, Seen.of(plot_named("Ridge")))) fails e
      and e.message.contains("Trees have been recorded")
  })
}

test "a partner's list has its own plots, and an officer's has everyone's" with test_tabs {
  play(() => {
    cast = Cast()
    _ = cast.grow()
    (own, all) = (cast.ann.open_tab("/plots"), cast.olga.open_tab("/plots"))
    expect own.texts(css("tbody td"))[1..] == ["1,200", "900", "$925.00", "$1,375.00", "Count due"]
    expect all.texts(css("tbody a")) == ["Lagoon", "Ridge"]
    expect all.texts(css("tbody td"))[1..7]
      == ["Canopy", "300", "150", "$75.00", "$300.00", "Earned"]
    expect own.is_visible("Add a plot") and not all.is_visible("Add a plot")
    expect joined("newcomer").open_tab("/plots").is_visible("There are no plots yet.")
  })
}
