import calls { Edit, Seen, Upload }
import server/access_test { Customer }
import server/request_search
import server/scenarios { Reply, TestClient, anonymous }
import server/two_worlds
import ./account { joined, signed_in }
import ./main { play }
import ./people { Placement, invited, still_invited }
import ./partners
import ./cast {
  Cast, acacias, add_partner, add_plot, count_of, higher_rates, paying, plot_named, tiny_png,
  usual_rates, usual_terms,
}
import ./plots
import ./plantings
import ./counts
import ./review
import ../share/birthday { Birthday }
import ../share/details { PartnerDetails, Planted }
import ../share/money { Budget, Rate, Rates, Usd }
import ../share/raise_offer { RaiseOffer }
import ../share/words { Name }
import ./reset
import ./roles { Role }

// This fails if a partner can see or change what's another's, or use what's only for officers. It
// finds each route by itself, so it also covers those that are added later.
test "each route keeps users apart" with scenarios {
  set_time_limit(5m)
  access_test.run(play, set_up_users, [
    :shared("/_calls/account/join"),
    :shared("/_calls/reset/*"),
  ])
}

test "no request breaks a rule or ends in an error of the server's" (seed: request_search.Seed)
    with scenarios {
  set_time_limit(15m)
  request_search.run(play, seed, set_up_with_links, requests: 200)
}

// The next tests play a scene twice, changing only a secret, and fail if any route then sends an
// outsider something different.
test "nobody outside a partner can tell its budget, or what it has planted, counted or been paid"
    with scenarios {
  set_time_limit(5m)
  two_worlds.run(play, worlds => {
    (cast, newcomer) = (Cast(), joined("newcomer"))
    _ = cast.grow()
    outsiders = [cast.bo, newcomer, anonymous()]
    ridge = worlds.secretly_either(
      owner: cast.ann,
      outsiders: outsiders,
      () => plant_and_be_paid(cast, "Valley", 400),
      () => plant_and_be_paid(cast, "Lagoon", 60),
    )

    for outsider in outsiders { pry(outsider, ridge, 2) }
  })
}

fn plant_and_be_paid(cast: Cast, plot_name: Name, trees: Planted) -> Reply {
  cast.set_budget(Budget(Usd.units(10_000 * trees)))
  id = cast.plant(trees, "2026-01-10")
  handing_in =
    Server.counts.hand_in(id, count_of(:first, trees, "2027-01-10"), photo_named(plot_name))
  cast.olga.send(Server.review.accept(id, cast.ann.send(handing_in)))
  cast.olga.send(paying(cast.roots, [(id, :first, usual_rates.first * trees)]))
  cast.remove(cast.plant(trees, "2026-02-10"), acacias(trees, "2026-02-10"))
  cast.return_planting(cast.record(trees, "2026-03-10"), "Not {plot_name}.")
  _ = cast.record(trees, "2026-04-10")
  cast.set_rates(Rates { ..usual_rates, third: Rate(Usd.units(200 + trees)) })
  cast.raise(id)
  _ = add_plot(cast.ann, plot_name)
  cast.ann.post_call(Server.plots.one(cast.ridge))
}

// The scene above has too many ids for every pair to be tried in a photo's address. This one has
// few, and its outsiders also send the writes whose inputs have to agree.
test "an outsider who has their ids can't tell whether a group and its photo exist" with scenarios {
  set_time_limit(5m)
  two_worlds.run(play, worlds => {
    (cast, newcomer) = (Cast(), joined("newcomer"))
    outsiders = [cast.bo, newcomer, anonymous()]
    ridge = worlds.secretly(owner: cast.ann, outsiders: outsiders, () => {
      count = count_of(:first, 90, "2027-01-10")
      _ = cast.ann.send(
        Server.counts.hand_in(cast.plant(100, "2026-01-10"), count, photo_named("ridge"))
      )
      cast.ann.post_call(Server.plots.one(cast.ridge))
    })

    for outsider in outsiders { pry(outsider, ridge, 0) }
  })
}

// Asks for a group that's shown in `plot`, and for its first count. two_worlds compares the
// replies.
fn pry(outsider: TestClient, plot: Reply, position: Int) {
  id = plot.text_at("groups.{position}.id")
  report_id = plot.text_at("groups.{position}.milestones.0.report.id")
  planting = acacias(100, "2026-01-10")
  _ = outsider.get("/photos/{id}/{report_id}")
  _ = outsider.post_call(Server.counts.withdraw(id, report_id))
  _ = outsider.post_call(Server.counts.hand_in(id, count_of(:first, 100, "2027-01-10")))
  _ = outsider.post_call(Server.plantings.correct(id, Edit.of(planting, planting)))
  _ = outsider.post_call(Server.plantings.send_again(id, Seen.of(1)))
  _ = outsider.post_call(Server.plantings.remove(id, Seen.of(planting)))
  offer = RaiseOffer { revision: 1, was: usual_rates, now: higher_rates, rise: 50 }
  _ = outsider.post_call(Server.review.raise_rates(id, Seen.of(offer)))
}

test "only officers can tell what someone's email address is" with scenarios {
  set_time_limit(5m)
  two_worlds.run(play, worlds => {
    (admin, (bo, _)) = (signed_in("admin"), invited("bo"))
    _ = worlds.secretly_either(
      owner: admin,
      outsiders: [bo, anonymous()],
      () => admin.post_call(Server.people.invite("Ann", "ann@example.com", :partner)),
      () => admin.post_call(Server.people.invite("Ann", "amy@example.com", :partner)),
    )
  })
}

// List what a lower role may use after `except`, so that a route that's added later is refused too.
const only_for_admins = """
  /_calls/people/* except /_calls/people/list /_calls/people/invite /_calls/people/withdraw
  /_calls/people/set_disabled /_calls/people/place
  """

// This is called for each of two users, on one server. If the test can't make an export work, it
// prints a line to add here, and a release waits for that.
fn set_up_users(name: Str) -> Customer {
  (signed_out, admin) = (joined("old-{name}"), signed_in("admin"))
  partner_id = add_partner(admin, "Partner of {name}")
  (user, _) = invited(name, partner_id: partner_id)
  expect signed_out.post("/_calls/sign_out", "").status() == 204
  ((clerk, _), (leaver, leaver_id)) =
    (invited("clerk-{name}", :officer), invited("left-{name}", :officer))
  (mover, mover_id) = invited("moved-{name}")
  placing = Edit.of(Placement { partner_id: none }, Placement { partner_id })
  _ = admin.send(Server.people.place(mover_id, placing))
  unplacing = Edit.of(Placement { partner_id }, Placement { partner_id: none })
  invite_and_think_again(admin, name)
  growing = report_everything(user, admin, partner_id, name)
  agree_more(admin, partner_id, name, growing)
  Customer {
    people: [user],
    staff: [copy admin, copy clerk],  // They may see every user's data.
    staff_only: [
      "/_calls/people/*", "/_calls/partners/*", "/_calls/review/*", "/_calls/payments/record",
    ],
    refused: [(signed_out, "/_calls/account/me"), (clerk, only_for_admins)],
    leavers: [
      (leaver, admin.new_call(Server.people.set_disabled(leaver_id, true))),
      (mover, admin.new_call(Server.people.place(mover_id, unplacing))),
    ],
  }
}

// A mailed link works once, and the search can't read mail. So this shows it a used code and an
// open one, as the names of plots. The access test would then take every plot's name for a secret.
fn set_up_with_links(name: Str) -> Customer {
  customer = set_up_users(name)
  (user, admin) = (customer.people[0], customer.staff[0])
  (_, used_code) = still_invited(admin, "answered-{name}", :partner)
  (_, open_code) = still_invited(admin, "invited-{name}", :partner)
  for code in [used_code, open_code] {
    _ = add_plot(user, Name.of(code) else panic("a code is short"))
  }

  _ = user.send(Server.plots.list())
  user.send(Server.reset.set_password(used_code, "a-password"))
  customer
}

fn invite_and_think_again(admin: TestClient, name: Str) {
  (id, _) = still_invited(admin, "withdrawn-{name}", :admin)
  for role in [Role.officer, :partner] { admin.send(Server.people.set_role(id, role)) }
  for is_disabled in [true, false] { admin.send(Server.people.set_disabled(id, is_disabled)) }
  admin.send(Server.people.withdraw(id))
}

// Makes the calls whose inputs have to agree with each other, which the test can't make up. The
// revisions are written out, since reading each from its plot makes the search slower. This
// returns the id of a group that's still growing.
fn report_everything(user: TestClient, officer: TestClient, partner_id: Str, name: Str) -> Text {
  (plot, planting) = (plot_named("Plot of {name}"), acacias(100, "2025-01-10"))
  user.send(Server.plots.remove(add_plot(user, plot.name), Seen.of(plot)))
  plot_id = add_plot(user, plot.name)
  _ = user.send(Server.plots.update(plot_id, Edit.of(plot, plot)))

  first = user.send(Server.plantings.record(plot_id, none, acacias(900, "2024-01-10")))
  officer.send(Server.review.return_planting(first, Seen.of(0), "No, {name}."))
  user.send(Server.plantings.send_again(first, Seen.of(1)))
  officer.send(Server.review.approve_planting(first, Seen.of(2)))
  second = user.send(Server.plantings.record(plot_id, first, planting))
  _ = user.send(Server.plantings.correct(second, Edit.of(planting, planting)))
  user.send(Server.plantings.remove(second, Seen.of(planting)))

  handing_in = Server.counts.hand_in(first, count_of(:first, 800, "2025-01-10"))
  user.send(Server.counts.withdraw(first, user.send(handing_in)))
  officer.send(Server.review.send_back(first, user.send(handing_in), "Count again, {name}."))
  mistaken = user.send(handing_in)
  officer.send(Server.review.accept(first, mistaken))
  officer.send(Server.review.take_back(first, mistaken, "Count once more, {name}."))
  for birthday in Birthday.all {
    count = count_of(birthday, 800, "{2024 + birthday.years}-01-10")
    officer.send(Server.review.accept(first, user.send(Server.counts.hand_in(first, count))))
    officer.send(paying(partner_id, [(first, birthday, usual_rates.at(birthday) * 800)]))
  }

  // This is left awaiting approval.
  _ = user.send(Server.plantings.record(plot_id, none, planting))

  // One count is left accepted but unpaid, and another waiting.
  photo = photo_named(name)
  var id = ""
  for is_accepted in [true, false] {
    id = user.send(Server.plantings.record(plot_id, none, planting))
    officer.send(Server.review.approve_planting(id, Seen.of(0)))
    report_id = user.send(Server.counts.hand_in(id, count_of(:first, 90, "2026-01-10"), photo))
    expect user.get("/photos/{id}/{report_id}").status() == 200
    if is_accepted { officer.send(Server.review.accept(id, report_id)) }
  }

  id
}

// Gives a partner a budget and higher rates, and passes those on to one group of 100 trees.
fn agree_more(officer: TestClient, partner_id: Str, name: Str, group_id: Str) {
  terms = usual_terms(Name.of("Partner of {name}") else panic("a name is short"))
  changed = PartnerDetails { ..terms, rates: higher_rates, budget: 3_000 }
  _ = officer.send(Server.partners.update(partner_id, Edit.of(terms, changed)))
  offer = RaiseOffer {
    revision: 1,
    was: usual_rates,
    now: Rates { ..usual_rates, third: 1.50 },
    rise: 25,
  }

  officer.send(Server.review.raise_rates(group_id, Seen.of(offer)))
}

fn photo_named(name: Str) -> Upload<10_000_000> {
  Upload<10_000_000> {
    client_file_name: "{name}.png",
    client_content_type: "image/png",
    bytes: tiny_png(),
  }
}
