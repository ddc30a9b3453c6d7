// The sums that help someone divide the total among the rooms. All amounts are in cents.
import ../../share/terms { Cents, Money }

// `Money.read` alone would take "1.200" for 1.20, though its writer may mean twelve hundred.
pub fn read_cents(typed: Str) -> Cents? {
  (_, fraction) = typed.cut('.')
  if (fraction else "").bytes.count(byte => byte.is_digit()) > 2 { return none }
  Cents.of((try Money.read(typed.trim())).units)
}

pub fn field_text(cents: Int) -> Text {
  if cents % 100 == 0 { "{cents / 100}" } else { Money.units(cents).text() }
}

// The rooms that have no figure yet share whatever the others leave.
pub fn fill_blanks(entered: [Cents?], total: Int) -> List<Int> {
  left = max(0, total - entered.sum(figure => figure else 0))
  parts = in_proportion(entered.map(figure => if figure is none { 1 } else { 0 }), left)
  List.filled_by(entered.size, room => entered[room] else parts[room])
}

// Stretches or shrinks the amounts so that they make the total, unless they're all zero.
pub fn in_proportion(amounts: [Int], total: Int) -> List<Int> {
  // People think in whole amounts, so cents only come in if the total has some.
  unit = if total % 100 == 0 { 100 } else { 1 }
  parts = Money.units(total / unit).split_by_weights(amounts) else return amounts
  parts.map(part => part.units * unit)
}

pub table slider_step(total: Int) -> Int {
  0..=9_999         => 1
  10_000..=99_999   => 100
  100_000..=999_999 => 500
  else              => 5_000
}
