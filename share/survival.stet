// Survival by age, for one group or for several together.
import ./birthday { Birthday }

// Of the trees whose groups have an accepted count at this birthday, how many were alive.
pub data Point { birthday: Birthday, planted: Int, alive: Int }

pub data Curve { label: Text, is_replacement: Bool = false, points: List<Point> }

// Adds curves together. A group that has no count at a birthday is left out of that point, so that
// young trees aren't taken for dead ones.
pub fn pooled(curves: [Curve]) -> List<Point> {
  all_points = curves.flat_map(curve => curve.points)
  Birthday.all.filter_map(birthday => {
    points = all_points.filter(point => point.birthday == birthday)
    if points.is_empty() { return none }
    Point { birthday, planted: points.sum(it => it.planted), alive: points.sum(it => it.alive) }
  })
}
