fn ratio(numerator: Int, denominator: Int) -> Fraction {
  Fraction(numerator).over(Fraction(denominator))
}

type Price = Decimal(2)

test "equal numbers are equal however they were made" {
  expect ratio(2, 4) == ratio(-1, -2)
  expect ratio(0, -7) == Fraction(0)
  expect Fraction.of_decimal(Price.units(250)) == ratio(5, 2)
  expect ratio(1, 3).plus(ratio(1, 6)) == ratio(1, 2)
}

test "halves round away from zero" {
  expect ratio(5, 2).rounded() == 3
  expect ratio(-5, 2).rounded() == -3
  expect ratio(7, 3).rounded() == 2
  expect Fraction(Int.max_value()).plus(Fraction(1)).rounded() is none
}

test "a fraction is written to four places at most" {
  expect Fraction(0).text() == "0"
  expect Fraction(2400).text() == "2,400"
  expect ratio(800, 3).text() == "266.6667"
  expect ratio(-1, 20).text() == "-0.05"
}

test "subtracting undoes adding, and dividing undoes multiplying" (a: Int, b: Int, c: u32) {
  x = ratio(a, Int(c) + 1)
  y = ratio(b, 7)
  expect x.plus(y).minus(y) == x
  if b != 0 { expect x.times(y).over(y) == x }
}
