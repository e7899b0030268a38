// The people and the plot that most scenes begin with, and the steps that they share. A scene
// starts on 2027-03-01.
import server/scenarios { TestClient }
import ../share/birthday { Birthday, date }
import ../share/details { Alive, Count, Planted, Planting, PlotDetails }
import ../share/words { Name }
import ./partners { add_partner }
import ./people { invited }
import ./plantings
import ./plots
import ./counts
import ./review

// Olga is an officer. Ann works for Roots, whose plot is Ridge, and Bo works for Canopy.
pub data Cast { olga: TestClient, ann: TestClient, bo: TestClient, roots: Text, ridge: Text }

pub fn Cast.new() -> Cast {
  (olga, _) = invited("olga", :officer)
  (roots, canopy) = (add_partner(olga, "Roots"), add_partner(olga, "Canopy"))
  ((ann, _), (bo, _)) = (invited("ann", partner_id: roots), invited("bo", partner_id: canopy))
  Cast { olga, ridge: add_plot(ann, "Ridge"), ann, bo, roots }
}

pub fn plot_named(name: Name) -> PlotDetails { PlotDetails { name, place: "Nyeri" } }

pub fn add_plot(partner: TestClient, name: Name) -> Text {
  partner.send(Server.plots.add(plot_named(name)))
}

pub fn acacias(trees: Planted, planted_on: Str) -> Planting {
  Planting { species: "Acacia", planted_on: date(planted_on), trees }
}

// Ann records a group on Ridge, and this returns its id.
pub fn Cast.plant(self, trees: Planted, planted_on: Str, replaces: Text? = none) -> Text {
  @ann.send(Server.plantings.record(@ridge, replaces, acacias(trees, planted_on)))
}

pub fn count_of(birthday: Birthday, alive: Alive, counted_on: Str) -> Count {
  Count { birthday, counted_on: date(counted_on), alive }
}

// Ann hands in a count, and this returns its id.
pub fn Cast.hand_in(self, group_id: Str, birthday: Birthday, alive: Alive, day: Str) -> Text {
  @ann.send(Server.counts.hand_in(group_id, count_of(birthday, alive, day)))
}

// Ann hands in a count, and Olga accepts it.
pub fn Cast.count(self, group_id: Str, birthday: Birthday, alive: Alive, day: Str) {
  @olga.send(Server.review.accept(group_id, @hand_in(group_id, birthday, alive, day)))
}
