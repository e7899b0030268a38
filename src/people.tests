import test_tabs { css, open_tab }
import server/scenarios { TestClient, anonymous, checkpoint, stored_rows }
import ./account { joined, mailed_code, signed_in }
import ./cast { Cast, add_partner }
import ./main { play }
import ./people
import ./plots
import ./reset
import ./roles { Role }

// Returns someone whom the admin has invited, and their account's id.
pub fn invited(name: Str, role: Role = :partner, partner_id: Text? = none) -> (TestClient, Text) {
  (id, code) = still_invited(signed_in("admin"), name, role, partner_id)
  anonymous().send(Server.reset.set_password(code, "a-password"))
  (signed_in(name), id)
}

fn id_of(staff: TestClient, name: Str) -> Text {
  everyone = staff.send(Server.people.list())
  copy (everyone.first_where(it => it.email == "{name}@example.com") else panic("not listed")).id
}

test "an admin invites someone as an officer, demotes them, and disables them"
    with scenarios, test_tabs {
  play(() => {
    (office, since) = (signed_in("admin").open_tab("/account"), checkpoint())
    office.click("People")
    office.click("Invite someone")
    office.type("Their name", "ann")
    office.type("Their email", "ann@example.com")
    office.type("Their role", "officer")
    office.click("Invite")
    anonymous().send(Server.reset.set_password(mailed_code("ann", since), "a-password"))

    ann = signed_in("ann")
    expect ann.send(Server.people.list()).size == 2
    office.click("Change ann@example.com")
    office.click("Make partner")
    expect ann.send(Server.people.list()) fails e and e.kind is :forbidden
    office.click("Change ann@example.com")
    office.click("Disable")
    expect ann.send(Server.people.list()) fails e and e.kind is :signed_out
  })
}

test "officers can't give a role, or change their equals or an admin" with scenarios {
  play(() => {
    ((ann, _), _) = (invited("ann", :officer), invited("bo", :officer))
    inviting = Server.people.invite("cy", "cy@example.com", :officer)
    expect ann.send(inviting) fails e and e.kind is :forbidden
    for person in ann.send(Server.people.list()) {
      expect ann.send(Server.people.set_disabled(person.id, true)) fails e and e.kind is :forbidden
    }
  })
}

test "an admin can disable another, even the first, but not themselves" with scenarios {
  play(() => {
    ((ann, ann_id), first) = (invited("ann", :admin), signed_in("admin"))
    ann.send(Server.people.set_disabled(id_of(ann, "admin"), true))
    expect first.send(Server.people.list()) fails e and e.kind is :signed_out
    expect ann.send(Server.people.set_disabled(ann_id, true)) fails e and e.kind is :forbidden
  })
}

test "an officer places someone who has joined with a partner, and takes them out again"
    with scenarios, test_tabs {
  play(() => {
    ((olga, _), ann) = (invited("olga", :officer), joined("ann"))
    _ = add_partner(olga, "Roots")
    office = olga.open_tab("/people")
    for choice in [some("Roots"), none] {
      office.click("Change ann@example.com")
      office.click("Choose their partner")
      office.type("Their partner", choice else "None")
      office.click("Save")
      expect ann.send(Server.account.me()).partner?.name == choice
      expect office.has_text(css("tbody"), choice else "Not placed")
    }
  })
}

test "someone who is invited to a partner sees it as soon as they sign in"
    with scenarios, test_tabs {
  play(() => {
    admin = signed_in("admin")
    _ = add_partner(admin, "Roots")
    (office, since) = (admin.open_tab("/people"), checkpoint())
    office.click("Invite someone")
    office.type("Their name", "ann")
    office.type("Their email", "ann@example.com")
    office.type("Their partner", "Roots")
    office.click("Invite")
    anonymous().send(Server.reset.set_password(mailed_code("ann", since), "a-password"))
    expect signed_in("ann").open_tab("/").texts(css("h1")) == ["Roots"]
  })
}

// Invites someone who doesn't answer yet, and returns their account's id and their link's code.
pub fn still_invited(
  admin: TestClient,
  name: Str,
  role: Role,
  partner_id: Text? = none,
) -> (Text, Text) {
  since = checkpoint()
  id = admin.send(Server.people.invite(name, "{name}@example.com", role, partner_id))
  (id, mailed_code(name, since))
}

test "withdrawing an invitation ends its link and its placement, and frees the address"
    with scenarios, test_tabs {
  play(() => {
    (olga, _) = invited("olga", :officer)
    (id, code) = still_invited(signed_in("admin"), "ann", :partner, add_partner(olga, "Roots"))
    office = olga.open_tab("/people")
    office.click("Change ann@example.com")
    office.click("Withdraw the invitation")
    expect not office.has_text(css("tbody"), "ann@example.com")
    expect anonymous().send(Server.reset.set_password(code, "a-password")) fails e
      and e.kind is :invalid
    expect stored_rows("placements").is_empty()
    expect not stored_rows("names").any(row => row.key.contains(id))
    expect joined("ann").send(Server.account.me()).partner is none
  })
}

test "an invitation that has been accepted can't be withdrawn" with scenarios {
  play(() => {
    admin = signed_in("admin")
    (ann, id) = invited("ann", partner_id: add_partner(admin, "Roots"))
    expect admin.post_call(Server.people.withdraw(id)).status() == 409
    expect ann.send(Server.account.me()).partner?.name == "Roots"
  })
}

test "an officer can't withdraw or replace the invitation of an equal or an admin" with scenarios {
  role = each(Role.officer, Role.admin)
  play(() => {
    ((olga, _), (id, code)) =
      (invited("olga", :officer), still_invited(signed_in("admin"), "cy", role))
    expect olga.send(Server.people.withdraw(id)) fails e and e.kind is :forbidden
    expect olga.send(Server.people.invite("cy", "cy@example.com", :partner)) fails e
      and e.kind is :forbidden
    anonymous().send(Server.reset.set_password(code, "a-password"))
    expect olga.send(Server.people.list()).first_where(it => it.id == id)?.role == role
  })
}

test "only an admin changes a role, and not their own" with scenarios {
  play(() => {
    (admin, (olga, olga_id), (ann, ann_id)) =
      (signed_in("admin"), invited("olga", :officer), invited("ann"))
    for (asker, id) in [
      (ann, ann_id),
      (olga, ann_id),
      (olga, olga_id),
      (admin, id_of(admin, "admin")),
    ] {
      for role in Role.all {
        expect asker.send(Server.people.set_role(id, role)) fails e and e.kind is :forbidden
      }
    }
  })
}

test "an officer can't arrange to keep a partner's plots after a demotion" with scenarios {
  play(() => {
    (cast, (omar, id)) = (Cast(), invited("omar", :officer))
    placing = Edit.of(Placement { partner_id: none }, Placement { partner_id: cast.roots })
    for officer in [omar, cast.olga] {
      expect officer.send(Server.people.place(id, placing)) fails e
        and e.message == "An officer can't be placed with a partner."
    }

    admin = signed_in("admin")
    expect admin.send(Server.people.invite("cy", "cy@example.com", :officer, cast.roots)) fails e
      and e.message == "An officer can't be placed with a partner."
    admin.send(Server.people.set_role(id, :partner))
    expect omar.send(Server.plots.list()).is_empty()
  })
}

test "someone who left a partner to be an officer doesn't get it back by a demotion"
    with scenarios {
  play(() => {
    (cast, admin) = (Cast(), signed_in("admin"))
    (_, id) = invited("cy", partner_id: cast.roots)
    admin.send(Server.people.set_role(id, :partner))  // That's no change of role.
    expect signed_in("cy").send(Server.plots.list()).size == 1
    for role in [each(Role.officer, Role.admin), :partner] {
      admin.send(Server.people.set_role(id, role))
    }

    expect signed_in("cy").send(Server.plots.list()).is_empty()
  })
}
