// Fits one side's lines to the other side's quantities. Each task or bundle is stretched by a
// factor, at its own written prices.
import ./estimate { Line, Side }
import ./fraction { Fraction }
import ./names
import ./tally { Tally }

// How much there is of each task.
type Quantities = Map<Text, Fraction>

// Some lines for one task or bundle. Their size is how much they have of its first comparable task.
type Sum { size: Fraction, dollars: Fraction }

// All of one side's lines for one task or bundle. It has only the quantities that can be compared.
pub type Item {
  is_bundle: Bool,
  work: Sum,
  deductions: Sum,
  quantities: Quantities = Map(),
  has_unshared_work: Bool = false,  // The other side lacks one of its tasks.
}

pub type Items = Map<Text, Item>

fn Item.new(is_bundle: Bool) -> Item {
  nothing = Sum { size: Fraction(0), dollars: Fraction(0) }
  Item { is_bundle, work: nothing, deductions: nothing }
}

fn Item.dollars(self) -> Fraction { @work.dollars.plus(@deductions.dollars) }

// Only the work is stretched, or only the deductions if they outweigh it. The net dollars over the
// net quantity could be far from any price that was written.
fn Item.stretched_dollars(self, factor: Fraction) -> Fraction {
  if factor == Fraction(1) { return @dollars() }

  net = @work.size.plus(@deductions.size)
  stretched = if net.is_negative() { @deductions } else { @work }
  extra = net.times(factor).minus(net)
  @dollars().plus(stretched.dollars.times(extra).over(stretched.size))
}

pub fn items_of(lines: [Line], side: Side, tallies: Map<Text, Tally>) -> Items {
  var items = Items()
  for line in lines {
    if line.side != side { continue }
    :measured(rate) = line.pricing else panic("only measured lines are split")
    edit item =
      items.get_or_insert(names.key(line.contents.name), Item(line.contents.form is :bundle))
    var size: Fraction? = none
    for part in line.contents.parts {
      counts = tallies[part.task]
      if counts.share(side.other()).extent is :absent { item.has_unshared_work = true }
      if part.measure is some(measure) and counts.is_comparable() {
        add(edit item.quantities, part.task, measure.quantity)
        if size is none { size = measure.quantity }
      }
    }

    edit sum = if line.is_deduction() { item.deductions } else { item.work }
    sum.size = sum.size.plus(size else Fraction(0))
    sum.dollars = sum.dollars.plus(rate.exact_dollars())
  }

  items
}

fn add(edit quantities: Quantities, task: Str, more: Fraction) {
  edit quantity = quantities.get_or_insert(task, Fraction(0))
  quantity = quantity.plus(more)
}

pub fn written_dollars(items: Items) -> Fraction {
  var dollars = Fraction(0)
  for _, item in items { dollars = dollars.plus(item.dollars()) }
  dollars
}

fn quantities_of(items: Items) -> Quantities {
  var quantities = Quantities()
  for _, item in items {
    for task, quantity in item.quantities { add(edit quantities, task, quantity) }
  }

  quantities
}

fn are_nothing(quantities: Quantities) -> Bool {
  quantities.all((_, quantity) => quantity.is_zero())
}

// How a side's items are stretched: all alike, each as far as it needs, or each but those with a
// task that the other side lacks.
pub type Method = in_proportion | item_by_item | holding_unshared_work

// What a side's items come to once they're stretched.
pub data Fit { dollars: Fraction, stretches_unshared_work: Bool = false }

// Each item's name, and what its quantities are multiplied by.
type Factors = List<(Text, Fraction)>

// Stretches a side's own items so that their tasks add up to the other side's quantities. Returns
// none if the method can't do that.
pub fn fit(own: Items, other: Items, method: Method) -> Fit? {
  factors = try match method {
    :in_proportion => common_factors(own, other)
    :item_by_item => separate_factors(own, other, holds_unshared_work: false)
    :holding_unshared_work => separate_factors(own, other, holds_unshared_work: true)
  }

  var found = Fit { dollars: Fraction(0) }
  for (name, factor) in factors {
    item = own[name]
    found.dollars = found.dollars.plus(item.stretched_dollars(factor))
    if item.has_unshared_work and factor != Fraction(1) { found.stretches_unshared_work = true }
  }

  found
}

fn quantities_wanted(own: Items, other: Items) -> Quantities {
  var wanted = quantities_of(other)

  // The other side may have no line for a task that's 0 on both.
  for _, item in own {
    for task, _ in item.quantities { _ = wanted.get_or_insert(task, Fraction(0)) }
  }

  wanted
}

// Takes what the stretched items supply off what's left to supply.
fn supply(edit left: Quantities, items: Items, factors: Factors) {
  for (name, factor) in factors {
    for task, quantity in items[name].quantities {
      left[task] = left[task].minus(quantity.times(factor))
    }
  }
}

// Gives all the items that have a quantity one factor, which is what their first task needs.
fn common_factors(own: Items, other: Items) -> Factors? {
  if not is_mixed_against(own, other) { return none }

  var left = quantities_wanted(own, other)
  written = quantities_of(own)
  task = try written.keys().first_where(task => not written[task].is_zero())
  factor = try stretch(written[task], left[task])
  factors: Factors =
    own.map((name, item) => (name, if are_nothing(item.quantities) { Fraction(1) } else { factor }))
  supply(edit left, own, factors)
  if are_nothing(left) { factors } else { none }
}

// One side has some work both bundled and itemized, and the other has it just one way.
fn is_mixed_against(own: Items, other: Items) -> Bool {
  tasks = tasks_written_both_ways(own)
  not tasks.is_empty() and not tasks.has_any(tasks_written_both_ways(other))
}

// A deduction isn't a second way to write the work.
fn tasks_written_both_ways(items: Items) -> Set<Text> {
  var bundled = Set<Text>(), itemized = Set<Text>()
  for _, item in items {
    edit tasks = if item.is_bundle { bundled } else { itemized }
    if not item.work.size.is_zero() { tasks.extend(item.quantities.keys()) }
  }

  bundled.intersection(itemized)
}

fn separate_factors(own: Items, other: Items, holds_unshared_work: Bool) -> Factors? {
  var waiting = copy own, left = quantities_wanted(own, other), factors = Factors()
  while not waiting.is_empty() {
    next = try next_factors(waiting, left, other, holds_unshared_work)
    for (name, _) in next { _ = waiting.swap_remove(name) }
    supply(edit left, own, next)
    factors += next
  }

  if are_nothing(left) { factors } else { none }
}

// Returns the factors of one or more waiting items. An item that's the last to have a task has to
// supply all that's left of it.
fn next_factors(
  waiting: Items,
  left: Quantities,
  other: Items,
  holds_unshared_work: Bool,
) -> Factors? {
  var suppliers = Map<Text, Int>(), factors = Factors()
  for _, item in waiting {
    for task, _ in item.quantities { suppliers.increment(task) }
  }

  for name, item in waiting {
    if item.quantities.is_empty() or (holds_unshared_work and item.has_unshared_work) {
      factors.push((name, Fraction(1)))
    } else if item.quantities.keys().first_where(task => suppliers[task] == 1) is some(task) {
      factors.push((name, try stretch(item.quantities[task], left[task])))
    }
  }

  if not factors.is_empty() { return factors }

  // Every task has several suppliers, as when a bundle's tasks are all itemized too. So the widest
  // bundle follows the other side's lines for that bundle, or stays as it is if there are none.
  name = try waiting.keys().max_by(name => (waiting[name].quantities.size, name[..]))
  twin = other.get(name) else return [(name, Fraction(1))]
  task = waiting[name].quantities.keys()[0]
  [(name, try stretch(waiting[name].quantities[task], twin.quantities[task]))]
}

// The factor that turns one quantity into another. Nothing can't be stretched, and work can't be
// turned into a deduction.
fn stretch(own: Fraction, wanted: Fraction) -> Fraction? {
  if own == wanted { return Fraction(1) }
  if own.is_zero() { return none }
  factor = wanted.over(own)
  if factor.is_negative() { none } else { factor }
}
