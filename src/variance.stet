// Separates measurement from price in a group of measured lines. One side's lines are stretched to
// the other side's quantities, at their own written prices. What that adds is due to measurement,
// and the rest of the gap is due to price. So a bundle's price is never shared out among its tasks.
import ./estimate { Line, Side }
import ./fraction { Fraction }
import ./money { Cents }
import ./names
import ./stretching { Fit, Items, Method, items_of, written_dollars }
import ./tally { Tally }

// Whose prices value a measurement, and whether that's at an average of several.
pub data Valuation { priced_by: Side, is_averaged: Bool }

// Both amounts are exact dollars, and are positive where the contractor is higher.
pub data Variance { valuation: Valuation, measurement: Fraction, price: Fraction }

// The cents of the group's gap that the sheet calls Measurement, or none if that's too large.
pub fn Variance.measurement_in(self, gap: Cents) -> Cents? {
  division = try money.divide(gap, @measurement, @price)
  division.first else 0
}

// Returns none if the units don't convert, if there's no quantity to compare, or if neither side's
// lines can be stretched to the other's quantities. With `priced_by`, only that side's are tried.
pub fn of(lines: [Line], priced_by: Side? = none) -> Variance? {
  require lines.all(line => line.pricing is :measured(_))

  tallies = tally.of_group(lines)
  if tallies.any((_, task) => task.has_unit_clash()) { return none }
  if not tallies.any((_, task) => task.is_comparable()) { return none }

  adjuster = items_of(lines, :adjuster, tallies)
  contractor = items_of(lines, :contractor, tallies)

  // Stretching could trade a bundle for its tasks, and call what that costs a measurement.
  if not tallies.any((_, task) => task.differs_in_quantity()) {
    price = written_dollars(contractor).minus(written_dollars(adjuster))
    valuation = Valuation { priced_by: priced_by else :adjuster, is_averaged: false }
    return Variance { valuation, measurement: Fraction(0), price }
  }

  comparison = Comparison { lines, adjuster, contractor, larger: side_with_more(tallies) }
  if priced_by is some(side) { comparison.fairest([side]) } else { comparison.fairest(Side.all) }
}

// The side that has more of some task that both measure, and less of none.
fn side_with_more(tallies: Map<Text, Tally>) -> Side? {
  sides = Side.all.filter(
    side => tallies.any((_, task) => task.differs_in_quantity() and task.may_have_more(side))
  )
  if sides is [side] { side } else { none }
}

type Comparison { lines: [Line], adjuster: Items, contractor: Items, larger: Side? }

// More or less of a bundle is more or less of all its tasks, even those that the other side lacks,
// so that's a last resort. Prices that make less work cost more, or more cost less, are never used.
type Flaw = stretches_unshared_work | runs_backward
type Repricing { variance: Variance, flaw: Flaw? }

// Prices with no flaw come first, and then the earlier side's come before the later's.
fn Comparison.fairest(self, sides: [Side]) -> Variance? {
  var flawed = List<Repricing>()
  for side in sides {
    for method in [Method.in_proportion, :item_by_item] {
      repricing = @reprice(side, method) else continue
      if repricing.flaw is none { return repricing.variance }
      flawed.push(repricing)
    }
  }

  if flawed.is_empty() { return none }

  // A side's other lines may be able to take the whole difference.
  for side in sides {
    repricing = @reprice(side, :holding_unshared_work) else continue
    if repricing.flaw is none { return repricing.variance }
  }

  flawed.first_where(repricing => repricing.flaw == :stretches_unshared_work)?.variance
}

// Returns none if the method can't fit the side's items to the other side's quantities.
fn Comparison.reprice(self, side: Side, method: Method) -> Repricing? {
  fit = try stretching.fit(@items(side), @items(side.other()), method)
  variance = @variance_at(fit.dollars, side, method)
  Repricing { variance, flaw: @flaw_of(fit, variance) }
}

fn Comparison.items(self, side: Side) -> read Items {
  if side is :adjuster { @adjuster } else { @contractor }
}

// `repriced` is what the side's prices come to at the other side's quantities.
fn Comparison.variance_at(self, repriced: Fraction, side: Side, method: Method) -> Variance {
  from_adjuster = repriced.minus(written_dollars(@adjuster))
  to_contractor = written_dollars(@contractor).minus(repriced)
  (measurement, price) = match side {
    :adjuster => (from_adjuster, to_contractor)
    :contractor => (to_contractor, from_adjuster)
  }

  is_averaged = method is :in_proportion or @has_several_prices(side)
  Variance { valuation: Valuation { priced_by: side, is_averaged }, measurement, price }
}

// The side has some task or bundle at more than one price. Deductions don't count.
fn Comparison.has_several_prices(self, side: Side) -> Bool {
  // This is only for speed.
  if @lines.count(line => line.side == side) == @items(side).size { return false }

  var prices = Map<Text, (Fraction, Text)>()
  for line in @lines {
    :measured(rate) = line.pricing else continue
    if line.side != side or line.is_deduction() { continue }

    // A task's measure is already converted, so its price is in the same unit on every line.
    measure = line.contents.parts.filter_map(part => part.measure)[0]
    price = (rate.exact_dollars().over(measure.quantity), measure.unit)
    if prices.get_or_insert(names.key(line.contents.name), price) != price { return true }
  }

  false
}

fn Comparison.flaw_of(self, fit: Fit, variance: Variance) -> Flaw? {
  if @runs_backward(variance) { return :runs_backward }
  if fit.stretches_unshared_work { :stretches_unshared_work } else { none }
}

// This goes by the cents that the sheet would show, since rounding can outweigh a tiny measurement.
fn Comparison.runs_backward(self, variance: Variance) -> Bool {
  larger = @larger else return false
  gap = estimate.gap(@lines)
  shown = variance.measurement_in(gap).map(cents => Fraction(cents)) else variance.measurement
  not shown.is_zero() and shown.is_negative() == (larger is :contractor)
}
