// Works out a markup on other work than it was written for, and separates a different rate from the
// same rate charged on a different subtotal.
import ./estimate { Line, Side }
import ./fraction { Fraction }
import ./money { Cents }

// The work that each estimate marks up.
pub data Subtotals { adjuster: Cents, contractor: Cents }

pub fn Subtotals.of_side(self, side: Side) -> Cents {
  if side is :adjuster { @adjuster } else { @contractor }
}

// The line's percentage, if it's of its estimate's whole subtotal. A tax on materials alone isn't,
// and nor is profit that's charged on top of overhead.
fn percent_of_all_the_work(line: Line, written: Subtotals) -> Fraction? {
  :percent(number) = line.pricing else return none
  percent = Fraction.of_decimal(number)
  on_subtotal = try money.to_cents(money.percent_of(percent, written.of_side(line.side)))
  if money.is_within_a_cent(line.amount, on_subtotal) { percent } else { none }
}

// What a line comes to for a side whose work is now `work`. Returns none if that's too large.
pub fn follow(line: Line, work: Cents, written: Subtotals) -> Int? {
  claim if line.pricing is not :percent(_) or work == written.of_side(line.side) {
    result == line.amount
  }

  own_work = written.of_side(line.side)
  if line.pricing is not :percent(_) or work == own_work { return line.amount }
  if percent_of_all_the_work(line, written) is some(percent) {
    return money.to_cents(money.percent_of(percent, work))
  }

  if own_work == 0 { return line.amount }
  Fraction(line.amount).times(Fraction(work)).over(Fraction(own_work)).rounded()
}

// Both amounts are exact dollars, and are positive where the contractor is higher. `carried` is
// what the adjuster's rate adds to the other differences, and goes away when they're settled.
pub data Split { carried: Fraction, rate: Fraction }

// Values the rates on the work now. Returns none unless every line is a percentage of all the work.
pub fn split(lines: [Line], written: Subtotals, now: Subtotals) -> Split? {
  var adjuster = Fraction(0), contractor = Fraction(0)
  for line in lines {
    percent = try percent_of_all_the_work(line, written)
    edit rate = if line.side is :adjuster { adjuster } else { contractor }
    rate = rate.plus(percent)
  }

  Split {
    carried: money.percent_of(adjuster, now.contractor - now.adjuster),
    rate: money.percent_of(contractor.minus(adjuster), now.contractor),
  }
}
