// How figures are written on every screen.
import locale
import ../../share/details { Planting }
import ../../share/money { Rates, Usd }

pub fn dollars(amount: Usd) -> Text { locale.money(amount, "USD") }

pub fn budget_text(budget: Usd?) -> Text { budget.map(dollars) else "None" }

pub fn left_text(left: Usd?) -> Text { left.map(dollars) else "No ceiling" }

pub fn rates_text(rates: Rates) -> Text {
  "{dollars(rates.first)} · {dollars(rates.second)} · {dollars(rates.third)}"
}

pub fn planting_text(planting: Planting) -> Text {
  "{planting.trees.with_commas()} {planting.species} on {locale.date(planting.planted_on)}"
}

// This rounds to the nearest, except that only all is 100%, and only none is 0%.
pub fn percent(part: Int, whole: Int) -> Text {
  if part == 0 { return "0%" }
  rounded = (200 * part + whole) / (2 * whole)
  "{if part < whole { rounded.clamp(1, 99) } else { rounded }}%"
}

expect [0, 1, 664, 665, 999, 1_000].map(it => percent(it, 1_000))
  == ["0%", "1%", "66%", "67%", "99%", "100%"]

pub fn rates_sentence(rates: Rates) -> Text {
  "A new tree earns {dollars(rates.first)}, {dollars(rates.second)} and {dollars(rates.third)} at its three birthdays."
}
