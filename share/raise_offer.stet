// What an officer sees of a raise before they confirm it.
import ./money { Rates, Usd }

pub data RaiseOffer {
  revision: Int,  // the planting's, so that a raise is only made for the one that was seen
  was: Rates,
  now: Rates,
  rise: Usd,  // in what the group could still earn
}
