// What people fill in on the forms. A saved row holds one of these, beside what only the server
// may set.
import time { Date }
import ./birthday { Birthday, PlantingDate }
import ./money { Budget, Rates }
import ./words { Name, Note, Place, Reference }

pub data PartnerDetails { name: Name, region: Place, rates: Rates, budget: Budget? = none }
pub data PlotDetails { name: Name, place: Place }

const max_trees = 10_000_000

pub type Planted = Int where 1 <= it <= max_trees, "Enter a number from 1 to 10,000,000."
pub type Alive = Int where 0 <= it <= max_trees, "Enter a number from 0 to 10,000,000."

pub data Planting { species: Name, planted_on: PlantingDate, trees: Planted }
pub data Count { birthday: Birthday, counted_on: Date, alive: Alive, note: Note = "" }
pub data Transfer { paid_on: Date, reference: Reference }

// How many of these trees had not been replaced by a day. It's none if an earlier release saved
// more replacements than there were trees.
pub fn Planting.unreplaced_on(self, day: Date, replacements: [Planting]) -> Alive? {
  replaced = replacements.sum(it => i128(if it.planted_on <= day { it.trees } else { 0 }))
  if replaced > @trees { none } else { Alive(@trees - replaced) }
}
