// The trees and money of one group, or of any number added together.
import ./money { Usd }

pub data Totals {
  planted: Int = 0,
  standing: Int = 0,
  uncounted: Int = 0,  // those of `standing` that haven't had an accepted count yet
  earned: Usd = 0,
  paid: Usd = 0,
  attainable: Usd = 0,  // what could still be earned, if no more trees die
  lost: Usd = 0,        // what dead trees and skipped or missed birthdays would have earned
}

pub fn Totals.owed(self) -> Usd {
  claim result + @paid == @earned
  claim if @are_sound() { result >= 0 }

  @earned - @paid
}

// No figure is below zero, no more trees stand than were planted, and nobody has been overpaid.
pub spec fn Totals.are_sound(self) -> Bool {
  0 <= @uncounted <= @standing <= @planted
    and 0 <= @paid <= @earned
    and @attainable >= 0
    and @lost >= 0
}

pub fn Totals.of(parts: [Totals]) -> Totals {
  claim if every part in parts { part.are_sound() } { result.are_sound() }

  // No money appears or goes missing in the adding up.
  claim result.earned == parts.sum(it => it.earned) and result.paid == parts.sum(it => it.paid)
  claim result.attainable == parts.sum(it => it.attainable)
    and result.lost == parts.sum(it => it.lost)

  Totals {
    planted: parts.sum(it => it.planted),
    standing: parts.sum(it => it.standing),
    uncounted: parts.sum(it => it.uncounted),
    earned: parts.sum(it => it.earned),
    paid: parts.sum(it => it.paid),
    attainable: parts.sum(it => it.attainable),
    lost: parts.sum(it => it.lost),
  }
}
