// Separates measurement from price in a group of measured lines. One side's lines are stretched to
// the other side's quantities, at their own written prices. What that adds is due to measurement,
// and the rest of the gap is due to price. So a bundle's price is never shared out among its tasks.
import ./estimate { Line, Side }
import ./fraction { Fraction }
import ./money { Cents }
import ./names
import ./tally { Tally }

// Both amounts are exact dollars, and are positive where the contractor is higher.
pub data Variance {
  priced_by: Side,
  measurement: Fraction,
  price: Fraction,
  method: Method = :item_by_item,
}

// How a side's items are stretched: all alike, each as far as it needs, or each but those with a
// task that the other side lacks.
pub type Method = in_proportion | item_by_item | holding_unshared_work

// The cents of the group's gap that the sheet calls Measurement, or none if that's too large.
pub fn Variance.measurement_in(self, gap: Cents) -> Cents? {
  division = try money.divide(gap, @measurement, @price)
  division.first else 0
}

// Returns none if the units don't convert, if there's no quantity to compare, or if neither side's
// lines can be stretched to the other's quantities. With `priced_by`, only that side's are tried.
pub fn of(lines: [Line], priced_by: Side? = none) -> Variance? {
  require lines.all(line => line.pricing is :measured(_))

  tallies = tally.of_group(lines)
  if tallies.any((_, task) => task.has_unit_clash()) { return none }
  if not tallies.any((_, task) => task.is_comparable()) { return none }

  adjuster = items_of(lines, :adjuster, tallies)
  contractor = items_of(lines, :contractor, tallies)

  // Stretching could trade a bundle for its tasks, and call what that costs a measurement.
  if not tallies.any((_, task) => task.differs_in_quantity()) {
    price = value_of(contractor).minus(value_of(adjuster))
    return Variance { priced_by: priced_by else :adjuster, measurement: Fraction(0), price }
  }

  comparison = Comparison {
    adjuster,
    contractor,
    gap: estimate.gap(lines),
    larger: side_with_more(tallies),
  }

  if priced_by is some(side) { comparison.fairest([side]) } else { comparison.fairest(Side.all) }
}

// The side that has more of some task that both measure, and less of none.
fn side_with_more(tallies: Map<Text, Tally>) -> Side? {
  sides = Side.all.filter(
    side => tallies.any((_, task) => task.differs_in_quantity() and task.may_have_more(side))
  )
  if sides is [side] { side } else { none }
}

// The side that values this group's measurement does so at an average of its prices.
pub fn is_averaged(lines: [Line], side: Side) -> Bool {
  if has_several_prices(lines, side) { return true }

  forms =
    Set.of(lines.filter_map(line => if line.side == side { line.contents.form } else { none }))
  if forms.size == 1 { return false }  // This is only for speed.
  of(lines)?.method == :in_proportion
}

// The side has some task or bundle at more than one price. Deductions don't count.
fn has_several_prices(lines: [Line], side: Side) -> Bool {
  var prices = Map<Text, (Fraction, Text)>()
  for line in lines {
    :measured(rate) = line.pricing else continue
    if line.side != side or line.is_deduction() { continue }

    // A task's measure is already converted, so its price is in the same unit on every line.
    measure = line.contents.parts.filter_map(part => part.measure)[0]
    price = (rate.exact_dollars().over(measure.quantity), measure.unit)
    if prices.get_or_insert(names.key(line.contents.name), price) != price { return true }
  }

  false
}

type Comparison { adjuster: Items, contractor: Items, gap: Cents, larger: Side? }

// More or less of a bundle is more or less of all its tasks, even those that the other side lacks,
// so that's a last resort. Prices that make less work cost more, or more cost less, are never used.
type Flaw = stretches_unshared_work | runs_backward
type Repricing { variance: Variance, flaw: Flaw? }

// Prices with no flaw come first, and then the earlier side's come before the later's.
fn Comparison.fairest(self, sides: [Side]) -> Variance? {
  var flawed = List<Repricing>()
  for side in sides {
    for method in [Method.in_proportion, :item_by_item] {
      repricing = @reprice(side, method) else continue
      if repricing.flaw is none { return repricing.variance }
      flawed.push(repricing)
    }
  }

  if flawed.is_empty() { return none }

  // A side's other lines may be able to take the whole difference.
  for side in sides {
    repricing = @reprice(side, :holding_unshared_work) else continue
    if repricing.flaw is none { return repricing.variance }
  }

  flawed.first_where(repricing => repricing.flaw == :stretches_unshared_work)?.variance
}

// This goes by the cents that the sheet would show, since rounding can outweigh a tiny measurement.
fn Comparison.runs_backward(self, variance: Variance) -> Bool {
  larger = @larger else return false
  shown = variance.measurement_in(@gap).map(cents => Fraction(cents)) else variance.measurement
  not shown.is_zero() and shown.is_negative() == (larger is :contractor)
}

// Some lines for one task or bundle. Their size is how much they have of its first comparable task.
type Sum { size: Fraction, dollars: Fraction }

// All of one side's lines for one task or bundle. It has only the quantities that can be compared.
type Item {
  is_bundle: Bool,
  work: Sum,
  deductions: Sum,
  quantities: Map<Text, Fraction> = Map(),
  has_unshared_work: Bool = false,  // The other side lacks one of its tasks.
}

type Items = Map<Text, Item>

fn Item.new(is_bundle: Bool) -> Item {
  nothing = Sum { size: Fraction(0), dollars: Fraction(0) }
  Item { is_bundle, work: nothing, deductions: nothing }
}

fn Item.dollars(self) -> Fraction { @work.dollars.plus(@deductions.dollars) }

// Only the work is stretched, or only the deductions if they outweigh it. The net dollars over the
// net quantity could be far from any price that was written.
fn Item.stretched_dollars(self, factor: Fraction) -> Fraction {
  if factor == Fraction(1) { return @dollars() }

  net = @work.size.plus(@deductions.size)
  stretched = if net.is_negative() { @deductions } else { @work }
  extra = net.times(factor).minus(net)
  @dollars().plus(stretched.dollars.times(extra).over(stretched.size))
}

fn items_of(lines: [Line], side: Side, tallies: Map<Text, Tally>) -> Items {
  var items = Items()
  for line in lines {
    if line.side != side { continue }
    :measured(rate) = line.pricing else panic("only measured lines are split")
    edit item =
      items.get_or_insert(names.key(line.contents.name), Item(line.contents.form is :bundle))
    var size: Fraction? = none
    for part in line.contents.parts {
      counts = tallies[part.task]
      if counts.share(side.other()).extent is :absent { item.has_unshared_work = true }
      if part.measure is some(measure) and counts.is_comparable() {
        add(edit item.quantities, part.task, measure.quantity)
        if size is none { size = measure.quantity }
      }
    }

    edit sum = if line.is_deduction() { item.deductions } else { item.work }
    sum.size = sum.size.plus(size else Fraction(0))
    sum.dollars = sum.dollars.plus(rate.exact_dollars())
  }

  items
}

fn add(edit quantities: Map<Text, Fraction>, task: Str, more: Fraction) {
  edit quantity = quantities.get_or_insert(task, Fraction(0))
  quantity = quantity.plus(more)
}

fn value_of(items: Items) -> Fraction {
  var value = Fraction(0)
  for _, item in items { value = value.plus(item.dollars()) }
  value
}

fn quantities_of(items: Items) -> Map<Text, Fraction> {
  var quantities = Map<Text, Fraction>()
  for _, item in items {
    for task, quantity in item.quantities { add(edit quantities, task, quantity) }
  }

  quantities
}

// Stretches each of the side's own items so that the tasks add up to the other side's quantities.
// Returns none if they don't.
fn Comparison.reprice(self, side: Side, method: Method) -> Repricing? {
  own = @items(side)
  other = @items(side.other())
  if method is :in_proportion and not is_mixed_against(own, other) { return none }

  var value = Fraction(0), flaw: Flaw? = none
  var waiting = copy own, left = quantities_of(other)

  // The other side may have no line for a task that's 0 on both.
  for _, item in own {
    for task, _ in item.quantities { _ = left.get_or_insert(task, Fraction(0)) }
  }

  while not waiting.is_empty() {
    factors = try if method is :in_proportion {
      common_factors(waiting, left)
    } else {
      next_factors(waiting, left, other, method is :holding_unshared_work)
    }

    for (name, factor) in factors {
      item = waiting.swap_remove(name) else panic("a factor is for an item that's waiting")
      value = value.plus(item.stretched_dollars(factor))
      if item.has_unshared_work and factor != Fraction(1) { flaw = :stretches_unshared_work }
      for task, quantity in item.quantities {
        left[task] = left[task].minus(quantity.times(factor))
      }
    }
  }

  if not left.all((_, quantity) => quantity.is_zero()) { return none }

  (from_adjuster, to_contractor) =
    (value.minus(value_of(@adjuster)), value_of(@contractor).minus(value))
  (measurement, price) = match side {
    :adjuster => (from_adjuster, to_contractor)
    :contractor => (to_contractor, from_adjuster)
  }

  variance = Variance { priced_by: side, measurement, price, method }
  if @runs_backward(variance) { flaw = :runs_backward }
  Repricing { variance, flaw }
}

fn Comparison.items(self, side: Side) -> read Items {
  if side is :adjuster { @adjuster } else { @contractor }
}

// One side has some work both bundled and itemized, and the other has it just one way.
fn is_mixed_against(own: Items, other: Items) -> Bool {
  tasks = tasks_written_both_ways(own)
  not tasks.is_empty() and not tasks.has_any(tasks_written_both_ways(other))
}

// A deduction isn't a second way to write the work.
fn tasks_written_both_ways(items: Items) -> Set<Text> {
  var bundled = Set<Text>(), itemized = Set<Text>()
  for _, item in items {
    edit tasks = if item.is_bundle { bundled } else { itemized }
    if not item.work.size.is_zero() { tasks.extend(item.quantities.keys()) }
  }

  bundled.intersection(itemized)
}

// Gives all the items that have a quantity one factor, which is what their first task needs.
fn common_factors(items: Items, wanted: Map<Text, Fraction>) -> List<(Text, Fraction)>? {
  own = quantities_of(items)
  task = try own.keys().first_where(task => not own[task].is_zero())
  factor = try stretch(own[task], wanted[task])
  items.map((name, item) => {
    is_nothing = item.quantities.all((_, quantity) => quantity.is_zero())
    (name, if is_nothing { Fraction(1) } else { factor })
  })
}

// Returns the factors of one or more waiting items. An item that's the last to have a task has to
// supply all that's left of it.
fn next_factors(
  waiting: Items,
  left: Map<Text, Fraction>,
  other: Items,
  holds_unshared_work: Bool,
) -> List<(Text, Fraction)>? {
  var suppliers = Map<Text, Int>(), factors = List<(Text, Fraction)>()
  for _, item in waiting {
    for task, _ in item.quantities { suppliers.increment(task) }
  }

  for name, item in waiting {
    if item.quantities.is_empty() or (holds_unshared_work and item.has_unshared_work) {
      factors.push((name, Fraction(1)))
    } else if item.quantities.keys().first_where(task => suppliers[task] == 1) is some(task) {
      factors.push((name, try stretch(item.quantities[task], left[task])))
    }
  }

  if not factors.is_empty() { return factors }

  // Every task has several suppliers, as when a bundle's tasks are all itemized too. So the widest
  // bundle follows the other side's lines for that bundle, or stays as it is if there are none.
  name = try waiting.keys().max_by(name => (waiting[name].quantities.size, name[..]))
  twin = other.get(name) else return [(name, Fraction(1))]
  task = waiting[name].quantities.keys()[0]
  [(name, try stretch(waiting[name].quantities[task], twin.quantities[task]))]
}

// The factor that turns one quantity into another. Nothing can't be stretched, and work can't be
// turned into a deduction.
fn stretch(own: Fraction, wanted: Fraction) -> Fraction? {
  if own == wanted { return Fraction(1) }
  if own.is_zero() { return none }
  factor = wanted.over(own)
  if factor.is_negative() { none } else { factor }
}
