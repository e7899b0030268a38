// Amounts of money, and what a tree earns at each birthday.
import ./birthday { Birthday }

pub type Usd = Decimal(2)

pub type Rate = Usd where 0 <= it <= 1_000, "Enter an amount from 0 to 1,000 dollars."

pub type Budget = Usd
  where 0 <= it <= 1_000_000_000, "Enter an amount from 0 to 1,000,000,000 dollars."

// What's paid for each tree that's alive at its first, second and third birthday.
pub data Rates { first: Rate, second: Rate, third: Rate }

pub fn Rates.at(self, birthday: Birthday) -> Rate {
  // The claims about earnings call this too, so only this one would notice a mistake in it.
  claim result == [@first, @second, @third][birthday.years - 1]

  match birthday {
    :first => @first
    :second => @second
    :third => @third
  }
}
