// Accounts for the gap between the estimates, as a ranked list of differences.
import ./estimate { Line, Side }
import ./groups
import ./money { Cents }
import ./rooms { Rooms }
import ./tally
import ./variance

// A Side here is the one whose prices valued the measurement.
pub type Cause =
  | omitted
  | measurement(Side)
  | unit_price(Side)
  | bundle_scope(Side)  // price and scope together, since a bundle's tasks have no prices
  | lump_sum
  | inseparable
  | rounding

// The amount is positive where the contractor is higher. `lines` is the whole group, which two
// differences may share.
pub data Difference { cause: Cause, amount: Cents, lines: List<Line> }

// A measurement at the other side's prices came to more than an Int holds.
pub data TooLarge { line: Line }

// How much higher the contractor's lines are than the adjuster's.
pub fn gap(lines: [Line]) -> Cents {
  lines.sum(line => if line.side is :contractor { i128(line.amount) } else { -i128(line.amount) })
}

// A group that agrees gets a difference of nothing, so that every line is in the result.
pub fn find(lines: [Line], rooms: Rooms) -> List<Difference> {
  alignment = groups.align(lines, rooms)
  var found = List<Difference>()
  for group in alignment.groups { found += of_group(group) }
  for line in alignment.alone { found.push(as_a_whole([line], :omitted)) }
  found.sort_by(difference => -difference.amount.abs())
  found
}

fn as_a_whole(lines: [Line], cause: Cause) -> Difference {
  Difference { cause, amount: gap(lines), lines }
}

fn of_group(lines: [Line]) -> List<Difference> {
  if lines.any(line => line.pricing is :lump_sum) { return [as_a_whole(lines, :lump_sum)] }

  split = variance.of(lines) else return [as_a_whole(lines, :inseparable)]
  measurement = Cause.measurement(split.priced_by)
  price = if tally.by_task(lines).any((_, task) => task.differs_in_scope()) {
    Cause.bundle_scope(split.priced_by)
  } else {
    Cause.unit_price(split.priced_by)
  }

  // Each line was rounded to a cent. Those cents go with a real difference, and never make a price
  // or a measurement that's exactly the same look different.
  match (split.measurement.is_zero(), split.price.is_zero()) {
    (true, true) => [as_a_whole(lines, :rounding)]
    (true, false) => [as_a_whole(lines, price)]
    (false, true) => [as_a_whole(lines, measurement)]
    (false, false) => {
      amount = money.to_cents(split.measurement) else fail TooLarge { line: lines[0] }
      in_two(lines, measurement, amount, price)
    }
  }
}

// The second difference takes whatever the first leaves of the group's gap.
fn in_two(lines: [Line], first: Cause, amount: Cents, second: Cause) -> List<Difference> {
  [
    Difference { cause: first, amount, lines },
    Difference { cause: second, amount: gap(lines) - amount, lines },
  ]
}
