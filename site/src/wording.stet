// How figures are written on every screen.
import locale
import ../../share/money { Rates, Usd }

pub fn dollars(amount: Usd) -> Text { locale.money(amount, "USD") }

pub fn rates_text(rates: Rates) -> Text {
  "{dollars(rates.first)} · {dollars(rates.second)} · {dollars(rates.third)}"
}
