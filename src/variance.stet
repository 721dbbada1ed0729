// Separates measurement from price in a group of measured lines. One side's lines are stretched to
// the other side's quantities, at their own written prices. What that adds is due to measurement,
// and the rest of the gap is due to price. So a bundle's price is never shared out among its tasks.
import ./estimate { Line, Side }
import ./fraction { Fraction }
import ./money { Cents }
import ./names
import ./tally { Tally }

// Both amounts are exact dollars, and are positive where the contractor is higher.
pub data Variance { priced_by: Side, measurement: Fraction, price: Fraction }

// The cents of the group's gap that the sheet calls Measurement, or none if that's too large. The
// cents by which the lines were rounded never go to a cause that's exactly nothing.
pub fn Variance.measurement_in(self, gap: Cents) -> Cents? {
  if @price.is_zero() and not @measurement.is_zero() { return gap }
  i128(try money.to_cents(@measurement))
}

// Returns none if the units don't convert, if there's no quantity to compare, or if neither side's
// lines can be stretched to the other's quantities. With `priced_by`, only that side's are tried.
pub fn of(lines: [Line], priced_by: Side? = none) -> Variance? {
  require lines.all(line => line.pricing is :measured(_))

  tallies = tally.by_task(lines)
  if tallies.any((_, task) => task.has_unit_clash()) { return none }
  if not tallies.any((_, task) => task.is_comparable()) { return none }

  adjuster = items_of(lines, :adjuster, tallies)
  contractor = items_of(lines, :contractor, tallies)

  // Stretching could trade a bundle for its tasks, and call what that costs a measurement.
  if not tallies.any((_, task) => task.differs_in_quantity()) {
    price = value_of(contractor).minus(value_of(adjuster))
    return Variance { priced_by: priced_by else :adjuster, measurement: Fraction(0), price }
  }

  Repricing { side, value, .. } = try match priced_by {
    none => fairest_repricing(adjuster, contractor)
    some(:adjuster) => reprice(:adjuster, adjuster, contractor)
    some(:contractor) => reprice(:contractor, contractor, adjuster)
  }

  (from_adjuster, to_contractor) =
    (value.minus(value_of(adjuster)), value_of(contractor).minus(value))
  match side {
    :adjuster => Variance { priced_by: side, measurement: from_adjuster, price: to_contractor }
    :contractor => Variance { priced_by: side, measurement: to_contractor, price: from_adjuster }
  }
}

// The side has some task or bundle at more than one price, so a measurement is valued at an
// average. Deductions don't count, and nor does a quantity of nothing.
pub fn has_several_prices(lines: [Line], side: Side) -> Bool {
  var prices = Map<Text, (Fraction, Text)>()
  for line in lines {
    :measured(rate) = line.pricing else continue
    quantity = rate.measure.quantity
    if line.side != side or quantity.is_negative() or quantity.is_zero() { continue }

    // A task's measure is already converted, so its price is in the same unit on every line.
    measure = line.contents.parts.filter_map(part => part.measure)[0]
    price = (rate.exact_dollars().over(measure.quantity), measure.unit)
    if prices.get_or_insert(names.key(line.contents.name), price) != price { return true }
  }

  false
}

// What one side's lines come to at the other side's quantities.
type Repricing { side: Side, value: Fraction, stretches_unshared_work: Bool }

// More or less of a bundle is more or less of all its tasks, even those that the other side lacks.
// Prices that avoid that come first, and then the adjuster's come before the contractor's.
fn fairest_repricing(adjuster: Items, contractor: Items) -> Repricing? {
  first = reprice(:adjuster, adjuster, contractor)
  if first?.stretches_unshared_work == false { return first }

  second = reprice(:contractor, contractor, adjuster)
  if second?.stretches_unshared_work == false { return second }

  // A side's other lines may be able to take the whole difference.
  last_resort = try (first else second)
  reprice(:adjuster, adjuster, contractor, holds_unshared_work: true)
    else reprice(:contractor, contractor, adjuster, holds_unshared_work: true)
    else last_resort
}

// Some lines for one task or bundle. Their size is how much they have of its first comparable task.
type Sum { size: Fraction, dollars: Fraction }

// All of one side's lines for one task or bundle. It has only the quantities that can be compared.
type Item {
  work: Sum,
  deductions: Sum,
  quantities: Map<Text, Fraction> = Map(),
  has_unshared_work: Bool = false,  // The other side lacks one of its tasks.
}

type Items = Map<Text, Item>

fn Item.new() -> Item {
  nothing = Sum { size: Fraction(0), dollars: Fraction(0) }
  Item { work: nothing, deductions: nothing }
}

fn Item.dollars(self) -> Fraction { @work.dollars.plus(@deductions.dollars) }

// Only the work is stretched, or only the deductions if they outweigh it. The net dollars over the
// net quantity could be far from any price that was written.
fn Item.stretched_dollars(self, factor: Fraction) -> Fraction {
  if factor == Fraction(1) { return @dollars() }

  net = @work.size.plus(@deductions.size)
  stretched = if net.is_negative() { @deductions } else { @work }
  extra = net.times(factor).minus(net)
  @dollars().plus(stretched.dollars.times(extra).over(stretched.size))
}

fn items_of(lines: [Line], side: Side, tallies: Map<Text, Tally>) -> Items {
  var items = Items()
  for line in lines {
    if line.side != side { continue }
    :measured(rate) = line.pricing else panic("only measured lines are split")
    edit item = items.get_or_insert(names.key(line.contents.name), Item())
    var size: Fraction? = none
    for part in line.contents.parts {
      counts = tallies[part.task]
      if counts.share(side.other()).extent is :absent { item.has_unshared_work = true }
      if part.measure is some(measure) and counts.is_comparable() {
        add(edit item.quantities, part.task, measure.quantity)
        if size is none { size = measure.quantity }
      }
    }

    edit sum = if rate.measure.quantity.is_negative() { item.deductions } else { item.work }
    sum.size = sum.size.plus(size else Fraction(0))
    sum.dollars = sum.dollars.plus(rate.exact_dollars())
  }

  items
}

fn add(edit quantities: Map<Text, Fraction>, task: Str, more: Fraction) {
  edit quantity = quantities.get_or_insert(task, Fraction(0))
  quantity = quantity.plus(more)
}

fn value_of(items: Items) -> Fraction {
  var value = Fraction(0)
  for _, item in items { value = value.plus(item.dollars()) }
  value
}

// Stretches each of the side's own items so that the tasks add up to the other side's quantities.
// Returns none if they don't.
fn reprice(side: Side, own: Items, other: Items, holds_unshared_work: Bool = false) -> Repricing? {
  var repricing = Repricing { side, value: Fraction(0), stretches_unshared_work: false }
  var waiting = copy own, left = Map<Text, Fraction>()
  for _, item in other {
    for task, quantity in item.quantities { add(edit left, task, quantity) }
  }

  while not waiting.is_empty() {
    for (name, factor) in try next_factors(waiting, left, other, holds_unshared_work) {
      item = waiting.swap_remove(name) else panic("a factor is for an item that's waiting")
      repricing.value = repricing.value.plus(item.stretched_dollars(factor))
      if item.has_unshared_work and factor != Fraction(1) {
        repricing.stretches_unshared_work = true
      }

      for task, quantity in item.quantities {
        left[task] = left[task].minus(quantity.times(factor))
      }
    }
  }

  if left.all((_, quantity) => quantity.is_zero()) { repricing } else { none }
}

// Returns the factors of one or more waiting items. An item that's the last to have a task has to
// supply all that's left of it.
fn next_factors(
  waiting: Items,
  left: Map<Text, Fraction>,
  other: Items,
  holds_unshared_work: Bool,
) -> List<(Text, Fraction)>? {
  var suppliers = Map<Text, Int>(), factors = List<(Text, Fraction)>()
  for _, item in waiting {
    for task, _ in item.quantities { suppliers.increment(task) }
  }

  for name, item in waiting {
    if item.quantities.is_empty() or (holds_unshared_work and item.has_unshared_work) {
      factors.push((name, Fraction(1)))
    } else if item.quantities.keys().first_where(task => suppliers[task] == 1) is some(task) {
      factors.push((name, try stretch(item.quantities[task], left[task])))
    }
  }

  if not factors.is_empty() { return factors }

  // Every task has several suppliers, as when a bundle's tasks are all itemized too. So the widest
  // bundle follows the other side's lines for that bundle, or stays as it is if there are none.
  name = try waiting.keys().max_by(name => (waiting[name].quantities.size, name[..]))
  twin = other.get(name) else return [(name, Fraction(1))]
  task = waiting[name].quantities.keys()[0]
  [(name, try stretch(waiting[name].quantities[task], twin.quantities[task]))]
}

// The factor that turns one quantity into another. Nothing can't be stretched, and work can't be
// turned into a deduction.
fn stretch(own: Fraction, wanted: Fraction) -> Fraction? {
  if own == wanted { return Fraction(1) }
  if own.is_zero() { return none }
  factor = wanted.over(own)
  if factor.is_negative() { none } else { factor }
}
