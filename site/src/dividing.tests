test "an amount is read to the cent, and never rounded" {
  expect read_cents("1200") == 120_000 and read_cents(" 0.5") == 50
  expect read_cents(each("", "-1", "1.005", "lots", "10000000.01")) is none
}

type Whole = Int where 0 <= it < 10_000_000
type Digit = Int where 0 <= it <= 9
type Digits = List<Digit> where it.size <= 4

test "an amount is read as it's written, or refused if over two digits follow the point" (
  whole: Whole,
  digits: Digits,
) {
  fraction = digits + List.filled(each(0..4), Digit(0))
  typed = "{whole}.{fraction.map(digit => "{digit}").join("")}{each("", " ")}"
  if fraction.size > 2 {
    expect read_cents(typed) is none
  } else {
    expect read_cents(typed)
      == whole * 100 + (fraction.get(0) else 0) * 10 + (fraction.get(1) else 0)
  }
}

test "a field's text is read back as it was written" (cents: Cents) {
  expect read_cents(field_text(cents)) == cents
}

test "blank rooms share what's left" {
  expect fill_blanks([none, none, none], 100_000) == [33_400, 33_300, 33_300]
  expect fill_blanks([none, some(49_999), none], 100_000) == [25_001, 49_999, 25_000]
  expect fill_blanks([some(120_000), none], 100_000) == [120_000, 0]
  expect fill_blanks([some(0), some(5)], 100_000) == [0, 5]
}

test "scaling keeps the proportions" {
  expect in_proportion([200_000, 100_000, 100_000, 0], 300_000) == [150_000, 75_000, 75_000, 0]
}

test "scaled amounts make the total" (a: Cents, b: Cents, c: Cents, total: Cents) {
  expect in_proportion([a, b, c], total).sum() == if a + b + c == 0 { 0 } else { total }
}
