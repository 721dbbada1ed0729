// Exact fractions. A quantity passes through several unit conversions and bundles before it's
// priced, and rounding on the way would show up as a difference that neither estimate has.
import big { Integer }

part proofs/fraction

// Always in lowest terms with a positive denominator, so equal numbers are `==`.
pub type Fraction { numerator: Integer, denominator: Integer }
  claim @denominator.value() > 0

pub Fraction is Equal

// Claims add and compare fractions as whole numbers of parts, such as twelfths.
pub spec data Scale { parts: Int }

pub spec fn Fraction.in_parts(self, scale: Scale) -> Int {
  @numerator.value() * scale.parts / @denominator.value()
}

pub spec fn Fraction.fits(self, scale: Scale) -> Bool {
  scale.parts > 0 and @in_parts(scale) * @denominator.value() == @numerator.value() * scale.parts
}

pub fn Fraction.new(whole: i128) -> Fraction {
  Fraction { numerator: Integer.from_i128(whole), denominator: Integer.from_int(1) }
}

pub fn Fraction.of_decimal<D: Decimal>(number: D) -> Fraction {
  Fraction(number.units).over(Fraction(10.pow(D.places)))
}

fn in_lowest_terms(numerator: Integer, denominator: Integer) -> Fraction {
  require not denominator.is_zero()
  claim result.numerator.value() * denominator.value()
    == numerator.value() * result.denominator.value()

  common = Integer.from_sign_and_magnitude(
    denominator.negative,
    numerator.magnitude.gcd(denominator.magnitude),
  )
  Fraction { numerator: cancel(numerator, common), denominator: cancel(denominator, common) }
}

// The library's gcd isn't proved, so this checks that nothing is left over.
fn cancel(number: Integer, factor: Integer) -> Integer {
  claim result.value() * factor.value() == number.value()

  division = number.div_rem_truncated(factor) else panic("a denominator is never zero")
  if not division.remainder.is_zero() { panic("a common factor divides exactly") }
  take division.quotient
}

// Rounds halves away from zero, as invoices do.
fn divide(number: Integer, divisor: Integer) -> Integer {
  number.div_rounded(divisor, :half_up) else panic("a denominator is never zero")
}

pub fn Fraction.plus(self, other: Fraction) -> Fraction {
  claim every scale: Scale {
    if @fits(scale) and other.fits(scale) {
      result.fits(scale) and result.in_parts(scale) == @in_parts(scale) + other.in_parts(scale)
    }
  } by {
    parts_add_up(self, other, result, scale)
  }

  in_lowest_terms(
    @numerator.mul(other.denominator).add(other.numerator.mul(@denominator)),
    @denominator.mul(other.denominator),
  )
}

pub fn Fraction.minus(self, other: Fraction) -> Fraction {
  claim every scale: Scale {
    if @fits(scale) and other.fits(scale) {
      result.fits(scale) and result.in_parts(scale) == @in_parts(scale) - other.in_parts(scale)
    }
  }

  @plus(other.negated())
}

fn Fraction.negated(self) -> Fraction {
  claim every scale: Scale {
    if @fits(scale) {
      result.fits(scale) and result.in_parts(scale) == -@in_parts(scale)
    }
  }

  Fraction { numerator: @numerator.neg(), denominator: @denominator }
}

pub fn Fraction.times(self, other: Fraction) -> Fraction {
  in_lowest_terms(@numerator.mul(other.numerator), @denominator.mul(other.denominator))
}

pub fn Fraction.over(self, divisor: Fraction) -> Fraction {
  require not divisor.is_zero()

  in_lowest_terms(@numerator.mul(divisor.denominator), @denominator.mul(divisor.numerator))
}

pub fn Fraction.is_zero(self) -> Bool {
  claim every scale: Scale {
    if @fits(scale) { result == (@in_parts(scale) == 0) }
  }

  @numerator.is_zero()
}

pub fn Fraction.is_negative(self) -> Bool {
  claim every scale: Scale {
    if @fits(scale) { result == (@in_parts(scale) < 0) }
  }

  @numerator.sign() < 0
}

// Returns the nearest whole number, or none if that's too large for an Int.
pub fn Fraction.rounded(self) -> Int? { divide(@numerator, @denominator).to_int() }

// Writes the number for people, to at most this many places.
pub fn Fraction.text(self, places: Int = 4) -> Text {
  scaled = divide(@numerator.mul_int(10.pow(places)), @denominator)
  digits = scaled.abs().decimal().pad_start(places + 1, '0')
  point = digits.size - places
  sign = if scaled.negative { "-" } else { "" }
  "{sign}{digits[..point]}.{digits[point..]}".without_trailing_zeros().with_commas()
}
