// What a result says of rounding.
import locale
import ../../share/terms { Details, dollar }
import ../../src/houses { Share }
import ./amounts { money }
import ./methods { harm_under }

pub fn has_moved_a_rent(shares: [Share]) -> Bool { shares.any(share => share.rounding != 0) }

// Whether the house asked for rounding, and every way to do that would have broken a promise.
pub fn could_not_round(details: Details, shares: [Share]) -> Bool {
  details.is_rounded and shares.any(share => share.rent % dollar != 0)
}

// It's none if there was nothing to round. `shares` are in the order of joining.
pub fn rounding_reason(details: Details, shares: [Share]) -> Text? {
  harm = harm_under(details.method)
  if could_not_round(details, shares) {
    return "The rents keep their cents, since rounding them to make the total would make someone {harm}."
  }

  if not has_moved_a_rent(shares) { return none }
  payers = shares.filter(share => share.rounding > 0).map(share => share.person.name)
  (short, one) =
    (money(payers.size * dollar, details.terms.currency), money(dollar, details.terms.currency))
  who_pays = if payers.size == 1 {
    "{payers[0]} pays that"
  } else {
    "{locale.list(payers)} pay {one} of that each"
  }

  why = if is_out_of_turn(shares) {
    ". Going just by whose rent lost the most cents, and then by who joined first, would make someone {harm}."
  } else {
    ", having lost the most cents. In a tie, whoever joined first pays."
  }

  "Each rent is then rounded down to a whole amount, which leaves the total {short} short. {who_pays}{why}"
}

// Whether someone pays an odd dollar while someone who is ahead of them in line doesn't.
fn is_out_of_turn(shares: [Share]) -> Bool {
  line = shares.sorted_by(share => 0 - (share.rent - share.rounding).floor_mod(dollar))
  line[shares.count(share => share.rounding > 0)..].any(share => share.rounding > 0)
}
