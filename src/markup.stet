// Separates a different rate of markup from the same rate charged on a different subtotal.
import ./estimate { Line, Side }
import ./fraction { Fraction }
import ./money { Cents }

// The work that each estimate marks up.
pub data Subtotals { adjuster: Cents, contractor: Cents }

pub fn Subtotals.new(lines: [Line]) -> Subtotals {
  Subtotals {
    adjuster: estimate.subtotal(lines.filter(line => line.side is :adjuster)),
    contractor: estimate.subtotal(lines.filter(line => line.side is :contractor)),
  }
}

fn Subtotals.of_side(self, side: Side) -> Cents {
  if side is :adjuster { @adjuster } else { @contractor }
}

// Both amounts are exact dollars, and are positive where the contractor is higher. `carried` is
// what the adjuster's rate adds to the other differences, and goes away when they're settled.
pub data Split { carried: Fraction, rate: Fraction }

// Returns none unless every line is a percentage of its estimate's whole subtotal. A tax on
// materials alone isn't, and nor is profit that's charged on top of overhead.
pub fn split(lines: [Line], subtotals: Subtotals) -> Split? {
  var adjuster = Fraction(0), contractor = Fraction(0)
  for line in lines {
    :percent(written) = line.pricing else return none
    percent = Fraction.of_decimal(written)
    on_subtotal = try money.to_cents(money.percent_of(percent, subtotals.of_side(line.side)))
    if not money.is_within_a_cent(line.amount, on_subtotal) { return none }

    edit rate = if line.side is :adjuster { adjuster } else { contractor }
    rate = rate.plus(percent)
  }

  Split {
    carried: money.percent_of(adjuster, subtotals.contractor - subtotals.adjuster),
    rate: money.percent_of(contractor.minus(adjuster), subtotals.contractor),
  }
}
