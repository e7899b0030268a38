// Raising a group's rates, as an officer does it on a plot's screen.
import test_tabs { BrowserTab, css }
import server/scenarios { kill, start, wait }
import ../share/money { Rates }
import ./account { signed_in }
import ./cast { Cast, higher_rates }
import ./main { play }

with scenarios, test_tabs

const button = "Raise the rates of Group 1"

// Ridge has 1,000 trees that were planted on 2026-06-01, and this returns their group's id.
fn plant_before_a_rise(cast: Cast) -> Text {
  id = cast.plant(1_000, "2026-06-01")
  cast.set_rates(higher_rates)
  id
}

fn check_dialog(tab: BrowserTab, rates: List<Text>, rise: Str) {
  expect tab.texts(css(".raise .number")) == rates
  expect tab.has_text(css("dialog"), "“Could still earn” would rise by {rise}.")
}

fn could_still_earn(tab: BrowserTab) -> Text { tab.texts(css(".stats dd:first-of-type"))[3] }

test "an officer sees what a raise does and makes it once, though the reply is lost" {
  play(() => {
    cast = Cast()
    _ = plant_before_a_rise(cast)
    expect not cast.ann.open_tab("/plots/{cast.ridge}").is_visible(button)
    office = cast.olga.open_tab("/plots/{cast.ridge}")
    expect could_still_earn(office) == "$2,500.00"
    office.click(button)
    check_dialog(
      office,
      ["from $0.50 to $0.60", "from $0.75 to $0.90", "from $1.25 to $1.50"],
      "$500.00",
    )
    office.set_network(:lost_reply(1))
    office.click("Raise them")
    wait(45s)
    expect office.count(css("dialog")) == 0 and not office.is_visible(button)
    expect could_still_earn(office) == "$3,000.00"
    expect office.texts(css(".group .badge")) == ["Still growing", "Still growing", "Still growing"]
    expect cast.olga.open_tab("/review").is_visible("No plantings or counts are waiting.")

    kill()
    start([])
    field = cast.ann.open_tab("/plots/{cast.ridge}")
    expect could_still_earn(field) == "$3,000.00"
    expect field.texts(css(".history li")) == [
      "olga raised the rates from $0.50 · $0.75 · $1.25 to $0.60 · $0.90 · $1.50. Group 1 · Mar 1, 2027",
      "olga approved the planting of 1,000 trees. Group 1 · Mar 1, 2027",
      "ann recorded 1,000 trees. Group 1 · Mar 1, 2027",
    ]
  })
}

test "the dialog shows the rates that stay, and canceling it changes nothing" {
  play(() => {
    cast = Cast()
    id = cast.plant(1_000, "2026-01-10")
    cast.count(id, :first, 800, "2027-01-10")
    office = cast.olga.open_tab("/plots/{cast.ridge}")
    expect not office.is_visible(button)
    cast.set_rates(Rates { first: 0.60, second: 0.70, third: 2.00 })
    office.reload()
    office.click(button)
    check_dialog(office, ["stays at $0.50", "stays at $0.75", "from $1.25 to $2.00"], "$600.00")
    office.click("Cancel")
    expect office.count(css("dialog")) == 0 and cast.attainable(id) == 1_600
  })
}

test "an open raise is refused once a rate changes, whether or not the page has heard of that" {
  delay = each(0s, 30s)
  play(() => {
    cast = Cast()
    id = plant_before_a_rise(cast)
    office = signed_in("admin").open_tab("/plots/{cast.ridge}")
    office.click(button)
    cast.set_rates(Rates { ..higher_rates, third: 5.00 })
    wait(delay)
    office.click("Raise them")
    expect office.has_text(css("dialog"), "changed") and cast.attainable(id) == 2_500

    check_dialog(
      office,
      ["from $0.50 to $0.60", "from $0.75 to $0.90", "from $1.25 to $5.00"],
      "$4,000.00",
    )
    office.click("Raise them")
    expect office.is_visible("Group 1's rates are raised.")
    expect could_still_earn(office) == "$6,500.00"
  })
}

test "the dialog says why a raise is refused" {
  (obstacle, why) = each(
    ("raised", "There's nothing to raise."),
    ("returned", "has to be approved before its rates are raised."),
    ("budget", "The budget would be $500.00 short."),
  )
  play(() => {
    cast = Cast()
    id = plant_before_a_rise(cast)
    office = signed_in("admin").open_tab("/plots/{cast.ridge}")
    office.click(button)
    match obstacle {
      "raised" => cast.raise(id)
      "returned" => cast.return_planting(id, "No.")
      else => cast.set_budget(2_500)
    }

    wait(30s)
    made = cast.raises_made()
    office.click("Raise them")
    expect office.has_text(css("dialog"), why) and cast.raises_made() == made
  })
}
