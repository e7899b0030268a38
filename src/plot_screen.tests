// A plot's screen, as its partner and an officer use it.
import test_tabs { BrowserTab, css }
import server/scenarios
import ./cast { Cast, place_of }
import ./main { play }
import ./plots
import ./review

with scenarios, test_tabs

fn save_planting(tab: BrowserTab, trees: Str, planted_on: Str) {
  tab.type("Trees planted", trees)
  tab.type("Planted on", planted_on)
  tab.click("Save")
}

test "a partner adds a plot and a planting, corrects both, and removes both" {
  play(() => {
    tab = Cast().ann.open_tab("/plots")
    tab.click("Add a plot")
    tab.type("Name", "Valey")
    tab.click("Save")
    tab.click("Change the plot")
    tab.click("Edit its name or place")
    tab.type("Name", "Valley")
    tab.click("Save")
    expect tab.texts(css("h1")) == ["Valley"]

    tab.click("Record a planting")
    tab.type("Species", "Fig")
    save_planting(tab, "0", "2026-11-05")
    expect tab.is_visible("Enter a number from 1 to 10,000,000.")
    save_planting(tab, "40", "2026-11-05")
    tab.click("Change Group 1")
    tab.click("Correct the planting")
    save_planting(tab, "400", "2026-11-06")
    expect tab.is_visible("400 planted on Nov 6, 2026")

    tab.click("Change Group 1")
    tab.click("Remove the group")
    tab.click("Remove")
    tab.click("Change the plot")
    tab.click("Remove the plot")
    tab.click("Remove")
    expect tab.address() == "/plots" and tab.texts(css("tbody a")) == ["Ridge"]
  })
}

test "a plot shows what each birthday has earned, and could still" {
  play(() => {
    cast = Cast()
    _ = cast.grow()
    tab = cast.olga.open_tab("/plots/{cast.ridge}")
    expect tab.texts(css(".stats dd")) == [
      "900",
      "of 1,200 planted, with 200 not yet counted",
      "$925.00",
      "$400.00 paid",
      "$525.00",
      "earned and not yet paid",
      "$1,375.00",
      "if no more trees die",
    ]
    expect tab.texts(css(".birthday .badge"))
      == ["Paid", "Earned", "Still growing", "Count due", "Still growing", "Still growing"]
    expect tab.texts(css(".alive")) == ["800 alive · 80%", "700 alive · 70%"]
    expect tab.count(css(".grove .living")) == 8 + 7
    expect tab.texts(css(".worth")) == [
      "$400.00, at $0.50 a tree", "$525.00, at $0.75 a tree", "Up to $875.00: 700 × $1.25",
      "Up to $100.00: 200 × $0.50", "Up to $150.00: 200 × $0.75", "Up to $250.00: 200 × $1.25",
    ]
    expect tab.is_visible("Paid on Feb 20, 2027 · TR-17")
    expect not tab.is_visible("Record a planting") and not tab.is_visible("Fill gaps in Group 1")
    expect cast.bo.open_tab("/plots/{cast.ridge}").has_text(css("h1"), "There's no such plot.")
  })
}

test "replacements get their own birthdays and today's rates, and older groups keep theirs" {
  play(() => {
    cast = Cast()
    _ = cast.grow()
    office = cast.olga.open_tab("/partners")
    office.click("Edit Roots")
    office.type("3rd birthday", "2")
    office.click("Save")

    tab = cast.ann.open_tab("/plots/{cast.ridge}")
    tab.click("Fill gaps in Group 1")
    expect tab.has_text(css("dialog"), "shown 300 gaps, and you've replanted 200.")
    save_planting(tab, "100", "2025-01-10")
    expect tab.has_text(css(".field-error"), "Replacements start at their own age.")
    save_planting(tab, "100", "2027-02-15")
    expect tab.is_visible("100 planted on Feb 15, 2027, to fill gaps in Group 1")
    cast.approve(cast.ann.send(Server.plots.one(cast.ridge)).groups[2].id)
    tab.reload()
    expect tab.texts(css(".birthday .titled small"))[6..]
      == ["Feb 15, 2028", "Feb 15, 2029", "Feb 15, 2030"]
    expect tab.is_visible("Up to $200.00: 100 × $2.00")
      and tab.is_visible("Up to $875.00: 700 × $1.25")
  })
}

test "a partner is told why a count is too high, hands in another, and withdraws it" {
  play(() => {
    cast = Cast()
    _ = cast.grow()
    tab = cast.ann.open_tab("/plots/{cast.ridge}")
    expect tab.texts(css(".birthday button")) == ["Hand in a count"]
    tab.click("Hand in Group 2's 1st count")
    expect tab.value("Counted on") == "2027-03-01" and tab.is_visible("At most 200.")
    tab.type("Trees alive", "201")
    tab.click("Hand in")
    expect tab.has_text(css(".field-error"), "That's more than the 200 planted.")
    tab.type("Trees alive", "170")
    expect tab.is_visible("85% alive would earn $85.00.")
    tab.click("Hand in")
    expect tab.is_visible("$85.00 if it's accepted") and not tab.is_visible("Change Group 2")

    tab.click("Withdraw Group 2's 1st count")
    tab.click("Withdraw it")
    expect tab.is_visible("Count due") and tab.is_visible("Change Group 2")
  })
}

test "a partner is warned before a count skips a birthday" {
  play(() => {
    cast = Cast()
    _ = cast.plant(100, "2025-01-10")
    tab = cast.ann.open_tab("/plots/{cast.ridge}")
    tab.click("Hand in Group 1's 1st count")
    expect tab.value("Counted on") == "" and tab.count(css(".alert")) == 0
    expect tab.is_visible("From Jan 10, 2026, and before Jan 10, 2027.")
    tab.click("Cancel")
    tab.click("Hand in Group 1's 2nd count")
    expect tab.has_text(css(".alert"), "The 1st birthday has no accepted count.")
  })
}

test "a returned count stays on its birthday only while it fits the corrected planting" {
  (trees, planted_on, shown) = each(
    (
      "950",
      "2026-01-09",
      "Jan 9, 2027 Returned 900 alive · 95% Check the planting. Up to $475.00: 950 × $0.50 Hand in a count",
    ),
    ("100", "2026-01-10", "Jan 10, 2027 Count due Up to $50.00: 100 × $0.50 Hand in a count"),
    ("1000", "2026-12-10", "Dec 10, 2027 Still growing Up to $500.00: 1,000 × $0.50"),
  )
  play(() => {
    cast = Cast()
    id = cast.plant(1_000, "2026-01-10")
    report_id = cast.hand_in(id, :first, 900, "2027-01-10")
    cast.olga.send(Server.review.send_back(id, report_id, "Check the planting."))
    tab = cast.ann.open_tab("/plots/{cast.ridge}")
    tab.click("Change Group 1")
    tab.click("Correct the planting")
    save_planting(tab, trees, planted_on)
    cast.approve(id)
    tab.reload()
    expect tab.texts(css(".birthday"))[0] == "1st birthday {shown}"
    expect tab.has_text(css(".history"), "Check the planting.")
  })
}

test "a planting is recorded once, whatever the network does" {
  play(() => {
    cast = Cast()
    tab = cast.ann.open_tab("/plots/{cast.ridge}")
    tab.click("Record a planting")
    tab.type("Species", "Fig")
    tab.set_network(each(:lost_request(1), :lost_reply(1), :repeat(5s)))
    save_planting(tab, "40", "2026-11-05")
    scenarios.wait(45s)
    expect tab.texts(css(".group h2")) == ["Group 1 · Fig"]
  })
}

test "each group's curve starts at its own planting, and has only its accepted counts" {
  play(() => {
    cast = Cast()
    (_, younger) = cast.grow()
    id = cast.hand_in(younger, :first, 180, "2027-02-01")
    tab = cast.ann.open_tab("/plots/{cast.ridge}")
    expect tab.count(css(".series circle")) == 4
    tab.click("By date")
    expect tab.count(css(".series circle")) == 4

    cast.olga.send(Server.review.accept(younger, id))
    tab.reload()
    expect place_of(tab, "Group 1: 80% at the 1st birthday (800 of 1,000)") == "33.3% 20.0%"
    expect place_of(tab, "Group 1: 70% at the 2nd birthday (700 of 1,000)") == "66.7% 30.0%"
    expect place_of(tab, "Group 2: 90% at the 1st birthday (180 of 200)") == "33.3% 10.0%"
    ends = ["x1", "y1", "x2", "y2"].map(name => tab.attribute(css(".dashed line"), name) else "")
    expect ends == ["0.0%", "0.0%", "33.3%", "10.0%"]

    tab.click("By date")
    expect tab.texts(css(".x-tick")) == ["2025", "2026", "2027", "2028"]
    expect tab.texts(css(".y-tick")) == ["0", "300", "600", "900", "1,200"]
    expect place_of(tab, "Group 1: 700 on Jan 10, 2027") == "67.5% 41.7%"
    expect place_of(tab, "Group 2: 200 on Feb 1, 2026") == "36.2% 83.3%"
  })
}

test "the groups come before the chart, whose legend has only those with a line" {
  play(() => {
    cast = Cast()
    _ = cast.plant(100, "2026-12-01")
    cast.count(cast.plant(1_000, "2026-01-10"), :first, 800, "2027-01-10")
    tab = cast.ann.open_tab("/plots/{cast.ridge}")
    expect tab.texts(css("main h2"))
      == ["Group 1 · Acacia", "Group 2 · Acacia", "Survival", "History"]
    for axis in ["By age", "By date"] {
      tab.click(axis)
      expect tab.texts(css(".key")) == ["Group 2"]
      expect tab.count(css(".key.series-1")) == 1 and tab.count(css(".series-1 line")) == 1
    }
  })
}

test "a late count is drawn on its own day, and is the limit that the next form shows" {
  play(() => {
    cast = Cast()
    cast.count(cast.plant(1_000, "2025-01-10"), :first, 800, "2026-07-02")
    tab = cast.ann.open_tab("/plots/{cast.ridge}")
    tab.click("By date")
    expect place_of(tab, "Group 1: 800 on Jul 2, 2026") == "74.9% 33.3%"
    tab.click("Hand in Group 1's 2nd count")
    expect tab.is_visible("At most 800.")
  })
}
