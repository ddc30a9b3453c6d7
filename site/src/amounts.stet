// Money as the page writes it.
import locale
import ../../share/terms { Currency, Money, Terms }

// A whole amount is written without its cents.
pub fn money(cents: Int, currency: Currency) -> Text {
  locale.money(Money.units(cents), currency.code, decimals: if cents % 100 == 0 { 0 } else { 2 })
}

// An amount that was added or taken off.
pub fn signed_money(cents: Int, currency: Currency) -> Text {
  if cents > 0 { "+{money(cents, currency)}" } else { money(cents, currency) }
}

pub fn rent_and_rooms(terms: Terms) -> Text {
  "{money(terms.total.units, terms.currency)} for {terms.rooms.size} bedrooms"
}
