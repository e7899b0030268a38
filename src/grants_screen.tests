// The screen of grants, as a partner and an officer use it.
import test_tabs { css }
import server/scenarios { wait }
import ./account { signed_in }
import ./cast { Cast, paying }
import ./main { play }

with scenarios, test_tabs

test "a partner sees and downloads its own grants, the newest first" {
  play(() => {
    cast = Cast()
    _ = cast.grow()
    tab = cast.ann.open_tab("/grants")
    expect tab.texts(css(".stats dd"))
      == ["$925.00", "2 birthdays", "$400.00", "1 birthday", "$525.00", "1 birthday"]
    expect tab.texts(css("tbody td"))[1..6] == ["Jan 10, 2027", "700", "$0.75", "$525.00", "Owed"]
    expect not tab.is_visible("To pay")
    tab.click("Download")
    expect tab.downloads()[0].text().lines()[1..] == [
      `Roots,"Ridge, Group 1",2nd birthday,2027-01-10,700,0.75,525.00,,`,
      `Roots,"Ridge, Group 1",1st birthday,2026-01-10,800,0.50,400.00,2027-02-20,TR-17`,
    ]
  })
}

test "an officer pays some of what's owed, once, though the reply is lost" {
  play(() => {
    cast = Cast()
    cast.count(cast.grow().1, :first, 180, "2027-02-01")
    tab = cast.olga.open_tab("/grants")
    expect tab.texts(css(".to-pay strong")) == ["$615.00", "$75.00"]
    tab.click("Record a payment to Roots")
    tab.click("Ridge, Group 1, 2nd birthday: $525.00")
    tab.type("Reference", "TR-18")
    tab.set_network(:lost_reply(1))
    tab.click("Record $90.00")
    wait(45s)
    expect tab.count(css("dialog")) == 0 and tab.is_visible("Paid Mar 1, 2027")
    expect tab.texts(css(".to-pay strong")) == ["$525.00", "$75.00"]
  })
}

test "an open payment doesn't grow, and is refused if a colleague has just made it" {
  play(() => {
    cast = Cast()
    (older, younger) = cast.grow()
    tab = cast.olga.open_tab("/grants")
    tab.click("Record a payment to Roots")
    tab.type("Reference", "TR-18")
    cast.count(younger, :first, 180, "2027-02-01")
    signed_in("admin").send(paying(cast.roots, [(older, :second, 525)]))
    wait(15s)
    tab.click("Record $525.00")
    expect tab.has_text(css("dialog"), "has already been paid, so nothing was recorded.")
  })
}
