// The trees and money of one group, or of any number added together.
import ./money { Usd }

pub data Totals {
  planted: Int = 0,
  standing: Int = 0,
  uncounted: Int = 0,  // those of `standing` that haven't had an accepted count yet
  earned: Usd = 0,
  paid: Usd = 0,
  attainable: Usd = 0,  // what could still be earned, if no more trees die
  lost: Usd = 0,        // what dead trees and skipped birthdays would have earned
}

pub fn Totals.owed(self) -> Usd { @earned - @paid }

pub fn Totals.of(parts: [Totals]) -> Totals {
  Totals {
    planted: parts.sum(it => it.planted),
    standing: parts.sum(it => it.standing),
    uncounted: parts.sum(it => it.uncounted),
    earned: parts.sum(it => it.earned),
    paid: parts.sum(it => it.paid),
    attainable: parts.sum(it => it.attainable),
    lost: parts.sum(it => it.lost),
  }
}
