import test_tabs { css }
import server/scenarios
import ../share/details { Planting }
import ./account { joined }
import ./cast { Cast, acacias, place_of }
import ./main { play }
import ./plantings
import ./review

with scenarios, test_tabs

test "a partner's overview adds up its own trees, as an officer's view of that partner does" {
  play(() => {
    cast = Cast()
    _ = cast.grow()
    for tab in [cast.ann.open_tab("/"), cast.olga.open_tab("/partners/{cast.roots}")] {
      expect tab.texts(css("h1")) == ["Roots"] and tab.texts(css(".stats dd"))[0] == "900"
      expect tab.texts(css(".grant-parts dd")) == ["$400.00", "$525.00", "$1,375.00", "$700.00"]
      expect tab.has_text(css("main"), "It would come to $3,000.00")
      expect (tab.attribute(css(".grant-bar .part-owed"), "style") else "").contains("17.5%")
      expect tab.texts(css(".next-counts li")) == [
        "Ridge, Group 2 1st birthday, Feb 1, 2027 Count due",
        "Ridge, Group 1 3rd birthday, Jan 10, 2028 Still growing",
      ]
    }

    expect cast.bo.send(Server.overview.summary(cast.roots)).totals == Totals {}
  })
}

test "the program's curves weigh groups by their trees, and leave out those not yet counted" {
  play(() => {
    cast = Cast()
    cast.count(cast.grow().1, :first, 180, "2027-02-01")
    lower_case = Planting { ..acacias(100, "2026-01-01"), species: "acacia" }
    id = cast.ann.send(Server.plantings.record(cast.ridge, none, lower_case))
    cast.approve(id)
    cast.count(id, :first, 30, "2027-01-01")
    _ = cast.plant(5_000, "2027-01-01")

    tab = cast.olga.open_tab("/")
    expect place_of(tab, "First plantings: 70% at the 1st birthday (980 of 1,400)") == "33.3% 30.0%"
    expect tab.is_visible("First plantings: 70% at the 2nd birthday (700 of 1,000)")
    expect tab.is_visible("Replacements: 90% at the 1st birthday (180 of 200)")
    tab.click("By partner")
    expect tab.is_visible("Canopy: 50% at the 1st birthday (150 of 300)")
    tab.click("By species")
    expect tab.texts(css(".key")) == ["Acacia", "Mangrove"]
    tab.click("By year")
    expect tab.is_visible("Planted in 2026: 70% at the 1st birthday (210 of 300)")
  })
}

test "a group that's in review isn't asked for another count" {
  play(() => {
    cast = Cast()
    _ = cast.hand_in(cast.plant(100, "2024-01-10"), :first, 90, "2025-01-10")
    tab = cast.ann.open_tab("/")
    expect tab.is_visible("There's nothing to count.")
    expect tab.is_visible("The curves begin with the first accepted count.")
  })
}

test "with no trees yet, each person is told what comes next" {
  play(() => {
    cast = Cast()
    expect cast.ann.open_tab("/").is_visible("Go to your plots")
    expect cast.olga.open_tab("/").is_visible("Add partners")
    expect joined("newcomer").open_tab("/").has_text(css("main"), "has to place you")
  })
}

test "the list of partners has each one's totals" {
  play(() => {
    cast = Cast()
    _ = cast.grow()
    cells = cast.olga.open_tab("/partners").texts(css("tbody td"))
    expect cells[0] == "Canopy Kenya" and cells[2..6] == ["150", "$75.00", "$75.00", "$300.00"]
    expect cells[10] == "Roots Kenya"
      and cells[12..16] == ["900", "$925.00", "$525.00", "$1,375.00"]
  })
}

test "the next counts are all those that are needed, and the five that come soonest" {
  play(() => {
    cast = Cast()
    for month in 4..=9 {
      _ = (cast.plant(10, "2026-0{month}-01"), cast.plant(10, "2025-0{month}-01"))
    }

    tab = cast.ann.open_tab("/")
    tab.click("Show all 11")
    numbers = [2, 4, 6, 8, 10, 12, 1, 3, 5, 7, 9]
    expect tab.texts(css(".next-counts a")) == numbers.map(number => "Ridge, Group {number}")
  })
}

test "a birthday that was missed or returned doesn't hide the count that's due now" {
  play(() => {
    cast = Cast()
    group_id = cast.plant(100, "2025-02-10")
    expect cast.ann.open_tab("/").texts(css(".next-counts li"))
      == ["Ridge, Group 1 2nd birthday, Feb 10, 2027 Count due"]

    id = cast.hand_in(group_id, :first, 90, "2026-02-10")
    cast.olga.send(Server.review.send_back(group_id, id, "Send the tally sheet."))
    expect cast.ann.open_tab("/").texts(css(".next-counts li")) == [
      "Ridge, Group 1 1st birthday, Feb 10, 2026 Returned",
      "Ridge, Group 1 2nd birthday, Feb 10, 2027 Count due",
    ]
  })
}

test "each link in the side bar opens its screen, and the first leads back to the overview" {
  play(() => {
    tab = Cast().olga.open_tab("/account")
    for label in ["Plots", "Grants", "Review", "Partners", "People", "Overview"] {
      tab.click(css("nav a", text: label))
      expect tab.texts(css("header nav [aria-current]")) == [label]
    }

    expect tab.texts(css("h1")) == ["The whole program"]
  })
}
