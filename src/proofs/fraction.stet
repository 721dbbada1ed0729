// Why adding fractions adds their numbers of parts.
part of fraction

proof fn parts_are(fraction: Fraction, count: Int, scale: Scale) {
  require scale.parts > 0
  require count * fraction.denominator.value() == fraction.numerator.value() * scale.parts
  claim fraction.fits(scale) and fraction.in_parts(scale) == count
}

proof fn parts_add_up(a: Fraction, b: Fraction, sum: Fraction, scale: Scale) {
  require a.fits(scale), b.fits(scale)
  require sum.numerator.value() * (a.denominator.value() * b.denominator.value())
    == (a.numerator.value() * b.denominator.value() + b.numerator.value() * a.denominator.value())
      * sum.denominator.value()
  claim sum.fits(scale) and sum.in_parts(scale) == a.in_parts(scale) + b.in_parts(scale)

  count = a.in_parts(scale) + b.in_parts(scale)
  common = a.denominator.value() * b.denominator.value()
  prove count * sum.denominator.value() * common == sum.numerator.value() * scale.parts * common
  parts_are(sum, count, scale)
}
