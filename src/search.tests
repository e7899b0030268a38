// Searching the tables.
import test_tabs { BrowserTab, css }
import server/scenarios { wait }
import ./cast { Cast }
import ./main { play }
import ./partners { set_budget }
import ./payments { paying }

with scenarios, test_tabs

// The texts of what `selector` matches in the rows that a search finds.
fn found_by(tab: BrowserTab, typed: Str, selector: Str) -> List<Text> {
  tab.type("Search", typed)
  wait(1s)
  tab.texts(css("tbody {selector}"))
}

test "a row is found by an amount, a date or a mark as it's shown, and by its plain figures" {
  play(() => {
    cast = Cast()
    id = cast.plant(1_000, "2025-01-10")
    cast.count(id, :first, 800, "2026-01-10")
    cast.count(id, :second, 700, "2027-01-10")
    cast.olga.send(paying(cast.roots, [(id, :first, 400)], "2027-02-20"))

    grants = cast.ann.open_tab("/grants")
    for typed in ["$0.75", "$525.00", "525.00", "2027-01-10"] {
      expect found_by(grants, typed, "a + small") == ["2nd birthday"]
    }

    for typed in ["Feb 20, 2027", "TR-17"] {
      expect found_by(grants, typed, "a + small") == ["1st birthday"]
    }

    plots = cast.ann.open_tab("/plots")
    for typed in ["$925.00", "1000"] { expect found_by(plots, typed, "a") == ["Ridge"] }
    expect found_by(plots, "Awaiting", "a").is_empty()
    _ = cast.record(10, "2027-02-01")
    plots.reload()
    expect found_by(plots, "Awaiting", "a") == ["Ridge"]
    expect found_by(plots, "Planting returned", "a").is_empty()

    set_budget(cast.olga, cast.roots, 5_000)
    partners = cast.olga.open_tab("/partners")
    expect found_by(partners, "$5,000.00", "a") == ["Roots"]
    expect found_by(partners, "No ceiling", "a") == ["Canopy"]
  })
}
