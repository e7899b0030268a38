// A partner's budget, and how much of it is spoken for.
import ./money { Budget, Usd }

// `committed` is the most that the partner's approved groups could cost.
pub data Funds { budget: Budget?, committed: Usd }

// With no budget there's no ceiling, and this is none.
pub fn Funds.left(self) -> Usd? {
  claim (result is none) == (@budget is none)
  claim if @budget is some(budget) and result is some(left) { left + @committed == budget }

  (try @budget) - @committed
}
