// Searching the tables.
import test_tabs { BrowserTab, css, open_blank_tab }
import server/scenarios { wait }
import ./account { signed_in }
import ./cast { Cast, add_plot, paying }
import ./main { play }
import ./people { invited, still_invited }

with scenarios, test_tabs

// The texts of what `selector` matches in the rows that a search finds.
fn found_by(tab: BrowserTab, typed: Str, selector: Str) -> List<Text> {
  tab.type("Search", typed)
  wait(1s)
  tab.texts(css("tbody {selector}"))
}

test "a row is found by an amount, a date or a mark as it's shown, and by its plain figures" {
  play(() => {
    cast = Cast()
    id = cast.plant(1_000, "2025-01-10")
    cast.count(id, :first, 800, "2026-01-10")
    cast.count(id, :second, 700, "2027-01-10")
    cast.olga.send(paying(cast.roots, [(id, :first, 400)], "2027-02-20"))

    grants = cast.ann.open_tab("/grants")
    for typed in ["$0.75", "$525.00", "525.00", "2027-01-10"] {
      expect found_by(grants, typed, "a + small") == ["2nd birthday"]
    }

    for typed in ["Feb 20, 2027", "TR-17"] {
      expect found_by(grants, typed, "a + small") == ["1st birthday"]
    }

    plots = cast.ann.open_tab("/plots")
    for typed in ["$925.00", "1000"] { expect found_by(plots, typed, "a") == ["Ridge"] }
    expect found_by(plots, "Awaiting", "a").is_empty()
    _ = cast.record(10, "2027-02-01")
    plots.reload()
    expect found_by(plots, "Awaiting", "a") == ["Ridge"]
    expect found_by(plots, "Planting returned", "a").is_empty()

    cast.set_budget(5_000)
    partners = cast.olga.open_tab("/partners")
    expect found_by(partners, "$5,000.00", "a") == ["Roots"]
    expect found_by(partners, "No ceiling", "a") == ["Canopy"]
  })
}

// A search needs every word, so this tries all that a row shows at once. It reads that from the
// screen, and so covers a column or a mark that's added later.
test "each row of each table is found by all that it shows" {
  language = each("en-US", "de", "fr")
  play(() => {
    cast = Cast()
    show_everything(cast)
    tab = olgas_tab(language)
    for address in ["/plots", "/grants", "/partners", "/people"] {
      tab.visit(address)
      rows = tab.texts(css("tbody tr"))
      expect rows.size >= 2
      for row in rows { expect found_by(tab, row, "tr").has(row) }
    }
  })
}

// Gives the tables each of their marks, and figures that are large enough to be grouped.
fn show_everything(cast: Cast) {
  _ = cast.grow()
  cast.count(cast.plant(2_000_000, "2026-01-10"), :first, 1_234_567, "2027-01-10")
  cast.return_planting(cast.record(10, "2027-02-01"), "No.")
  _ = cast.record(20, "2027-02-01")
  _ = add_plot(cast.ann, "Vale")
  cast.set_budget(7_654_321.09)

  admin = signed_in("admin")
  _ = still_invited(admin, "cy", :partner)
  admin.send(Server.people.set_disabled(invited("di", partner_id: cast.roots).1, true))
}

fn olgas_tab(language: Str) -> BrowserTab {
  tab = open_blank_tab()
  tab.set_language(language)
  tab.visit("/")
  tab.type("Email", "olga@example.com")
  tab.type("Password", "a-password")
  tab.click("Sign in")
  tab
}
