// What a planting's card needs of its plot's other groups. It's read once for all of a plot's
// cards, since there may be thousands of both.
import time { Date }
import unicode
import server/backend { User }
import ../../share/details { Planting }
import ../access
import ../group { Group }
import ../state { State }

pub type Neighbors {
  numbers: Map<PlantingKey, List<Int>>,  // of the groups that have each planting, the lowest first
  pub readonly has_removed_return: Bool,
}

data PlantingKey { planted_on: Date, trees: Int, species: Text }

fn PlantingKey.new(planting: Planting) -> PlantingKey {
  Planting { planted_on, trees, species } = planting
  PlantingKey { planted_on, trees, species: unicode.name_key(species) }
}

pub fn Neighbors.new(db: State, officer: User, plot_id: Str) -> Neighbors {
  var numbers = Map<PlantingKey, List<Int>>()
  for found in access.groups_on(db, officer, plot_id).sorted_by(it => it.row.number) {
    numbers.get_or_insert(PlantingKey(found.row.planting), []).push(found.row.number)
  }

  removed = access.removed_groups_on(db, officer, plot_id)
  Neighbors { numbers, has_removed_return: removed.any(it => it.row.group.has_returns()) }
}

// The lowest number of another group that has the same planting.
pub fn Neighbors.twin_of(self, group: Group) -> Int? {
  @numbers[PlantingKey(group.planting)].first_where(number => number != group.number)
}
