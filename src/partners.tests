import test_tabs { css }
import server/scenarios
import ./account { joined, signed_in }
import ./cast { add_partner, usual_terms }
import ./main { play }

test "an officer adds a partner, and is told of a rate that makes no sense"
    with scenarios, test_tabs {
  play(() => {
    tab = signed_in("admin").open_tab("/partners")
    tab.click("Add a partner")
    tab.type("Name", "Green Belt")
    tab.type("1st birthday", "-1")
    tab.type("2nd birthday", "0.75")
    tab.type("3rd birthday", "1.25")
    tab.click("Save")
    expect tab.is_visible("Enter an amount from 0 to 1,000 dollars.")
    tab.type("1st birthday", "0.5")
    tab.click("Save")
    expect tab.has_text(css("tbody"), "$0.50 · $0.75 · $1.25")
  })
}

test "two partners can't have the same name" with scenarios {
  play(() => {
    officer = signed_in("admin")
    (_, id) = (add_partner(officer, "Green Belt"), add_partner(officer, "Roots"))
    expect add_partner(officer, "green belt") fails e
      and e.message == "Another partner has that name."
    renaming = Edit.of(usual_terms("Roots"), usual_terms("Green Belt"))
    expect officer.send(Server.partners.update(id, renaming)) fails e
      and e.message == "Another partner has that name."
  })
}

test "only an officer lists or adds partners" with scenarios {
  play(() => {
    ann = joined("ann")
    expect add_partner(ann, "Mine") fails e and e.kind is :forbidden
    expect ann.send(Server.partners.list()) fails e and e.kind is :forbidden
  })
}
