// Amounts of money, and numbers as people type them.
import decimal
import ./fraction { Fraction }

// One line's amount is an Int, so no sum of lines can overflow this.
pub type Cents = i128

// A quantity, a unit price or a percentage.
pub type Number = Decimal(6)

// Reads a number such as 1200.5, $1,200.50, -$75 or $(75.00), as a count of its last place. It's
// never rounded. A comma has to separate thousands, so 12,50 and 0,385 aren't taken as whole
// numbers.
pub fn read_number(text: Str, places: Int) -> Int? {
  if text.count("$") > 1 { return none }
  signed = text.trim_prefix("$")
  credit = signed.strip_prefix("-") else signed.strip_prefix("(")?.strip_suffix(")")
  plain = (credit else signed).trim_prefix("$")
  digits = plain.replace(",", "")
  if not digits.bytes.all(byte => byte.is_digit() or byte == '.') { return none }
  if plain != digits and (plain != digits.with_commas() or plain.starts_with("0")) { return none }

  count = try decimal.read(digits, places)
  if credit is none { count } else { -count }
}

// Rounds to the nearest cent, or returns none if the amount is too large for an Int.
pub fn to_cents(dollars: Fraction) -> Int? { dollars.times(Fraction(100)).rounded() }

// The cents that go to each of two causes. A cause that's exactly nothing gets none.
pub data Division { first: Cents? = none, second: Cents? = none }

// Divides a gap between two causes, given the exact dollars of each. The gap also has the cents by
// which its lines were rounded, and those go to the last cause that isn't exactly nothing. Returns
// none if the first cause's part is too large.
pub fn divide(gap: Cents, first: Fraction, second: Fraction) -> Division? {
  claim if result is some(Division { first: some(cents), second: some(rest) }) {
    cents + rest == gap
  }

  match (first.is_zero(), second.is_zero()) {
    (true, true) => Division {}
    (true, false) => Division { second: gap }
    (false, true) => Division { first: gap }
    (false, false) => {
      cents = i128(try to_cents(first))
      Division { first: cents, second: gap - cents }
    }
  }
}

// The result is in dollars.
pub fn percent_of(percent: Fraction, amount: Cents) -> Fraction {
  percent.times(Fraction(amount)).over(Fraction(10_000))
}

pub fn is_within_a_cent(a: Cents, b: Cents) -> Bool { -1 <= a - b <= 1 }

pub fn dollars(amount: Cents) -> Text { with_symbol(decimal.text(amount, 2)) }

pub fn signed_dollars(amount: Cents) -> Text {
  if amount > 0 { "+{dollars(amount)}" } else { dollars(amount) }
}

// Writes a unit price, with more than two places only if it has them.
pub fn price_text(price: Number) -> Text {
  (whole, places) = price.text().without_trailing_zeros().cut('.')
  with_symbol("{whole}.{(places else "").pad_end(2, '0')}")
}

fn with_symbol(number: Str) -> Text {
  if number.strip_prefix("-") is some(rest) {
    "-${rest.with_commas()}"
  } else {
    "${number.with_commas()}"
  }
}

test read_number {
  "1200.5", 2    => 120050
  "$1,200.50", 2 => 120050
  "-$75", 2      => -7500
  "($75.00)", 2  => -7500
  "$(75.00)", 2  => -7500
  "$-75", 2      => -7500
  "12,50", 2     => none
  "0,385", 6     => none
  "1.005", 2     => none
  "--5", 2       => none
  "$-$5", 2      => none
  "1e3", 2       => none
  "", 2          => none
}

test divide {
  1, Fraction(0), Fraction(0)   => Division { first: none, second: none }
  201, Fraction(0), Fraction(2) => Division { first: none, second: some(201) }
  101, Fraction(1), Fraction(0) => Division { first: some(101), second: none }
  301, Fraction(1), Fraction(2) => Division { first: some(100), second: some(201) }
}

test is_within_a_cent {
  98, 100  => false
  99, 100  => true
  101, 100 => true
  102, 100 => false
}

test signed_dollars {
  123456 => "+$1,234.56"
  -5     => "-$0.05"
  0      => "$0.00"
}

test price_text {
  1200.0 => "$1,200.00"
  0.385  => "$0.385"
  -2.5   => "-$2.50"
}
