// Survival by age, for one group or for several together.
import ./birthday { Birthday }

// Of the trees whose groups have an accepted count at this birthday, how many were alive.
pub data Point { birthday: Birthday, planted: Int, alive: Int }

pub data Curve { label: Text, is_replacement: Bool = false, points: List<Point> }
