// How a gap is divided between measurement and price, on generated catalogs and estimates.
import decimal
import ../differences { Difference }
import ../estimate { Side }
import ../recipes { Recipes, Work }
import ../samples { Estimates }
import ../spreadsheet { InvalidRow }

// Most of these tests need every quantity in the catalog to be stated.
fn stated(drawn: Recipes) -> Recipes {
  var recipes = drawn
  for edit ingredients in recipes.includes {
    for edit ingredient in ingredients { ingredient.is_unstated = false }
  }

  recipes
}

type Quantity = Int where 1 <= it <= 40
type Price = Int where 0 <= it <= 900

// The price is in cents for one of the work's unit.
data Entry { work: Work, quantity: Int, price: Int }

fn Entry.csv(self) -> Text {
  "Den,{@work.item},{@quantity},{@work.unit},{decimal.text(@price, 2)},"
}

fn Recipes.estimates(self, adjuster: [Entry], contractor: [Entry]) -> Estimates {
  rows = [adjuster, contractor].map(entries => entries.map(entry => entry.csv()))
  Estimates(rows[0], rows[1], @catalog())
}

// The cents that are put down to measurement, and those that are put down to price.
fn divided(found: [Difference]) -> (i128, i128) {
  (
    found
      .filter(difference => difference.cause is :measurement(_))
      .sum(difference => difference.amount),
    found
      .filter(difference => difference.cause is :unit_price(_))
      .sum(difference => difference.amount),
  )
}

fn cents_of(entries: [Entry]) -> Int { entries.sum(entry => entry.quantity * entry.price) }

fn Recipes.per_unit(self, work: Work, task: Work) -> Int {
  @count(work, task) else panic("every quantity is stated")
}

data Quote { quantity: Quantity, price: Price }

test "each side's own quantity and price for the same work are told apart" (
  drawn: Recipes,
  work: Work,
  adjuster: Quote,
  contractor: Quote,
) {
  estimates = drawn.estimates(
    [Entry { work, quantity: adjuster.quantity, price: adjuster.price }],
    [Entry { work, quantity: contractor.quantity, price: contractor.price }],
  )
  (measurement, price) = divided(estimates.differences())
  expect measurement == (contractor.quantity - adjuster.quantity) * adjuster.price
  expect price == (contractor.price - adjuster.price) * contractor.quantity
}

// Each task is itemized at `size` bundles' worth, and `extra` more of its own unit.
data Itemized { extra: Extra, price: Price }
type Extra = Int where 0 <= it <= 2

test "a bundle's price values the measurement only if its tasks all differ alike" (
  drawn: Recipes,
  bundle: Quote,
  size: Quantity,
  quotes: [Itemized; 4],
) {
  recipes = stated(drawn)
  whole = Entry {
    work: each(Work.small, :medium, :large),
    quantity: bundle.quantity,
    price: bundle.price,
  }

  parts = recipes.tasks_of(whole.work).map(task => Entry {
    work: task,
    quantity: size * recipes.per_unit(whole.work, task) + quotes[Int(task)].extra,
    price: quotes[Int(task)].price,
  })

  gap = cents_of(parts) - cents_of([whole])
  at_task_prices = cents_of(parts)
    - parts.sum(part => whole.quantity * recipes.per_unit(whole.work, part.work) * part.price)

  // The first task has `has / each_needs` bundles' worth.
  (has, each_needs) = (parts[0].quantity, recipes.per_unit(whole.work, parts[0].work))
  differ_alike =
    parts.all(part => part.quantity * each_needs == has * recipes.per_unit(whole.work, part.work))
  (measurement, price) = divided(recipes.estimates([whole], parts).differences())
  expect measurement + price == gap
  if differ_alike {
    error = measurement * each_needs - (has - whole.quantity * each_needs) * whole.price
    expect 2 * error.abs() <= each_needs
  } else {
    expect measurement == at_task_prices
  }

  // The adjuster's own tasks can always be stretched to a bundle.
  expect divided(recipes.estimates(parts, [whole]).differences())
    == (i128(-at_task_prices), i128(at_task_prices - gap))
}

// Bit n of `opened` says whether the side writes out what a bundle includes, n levels down.
type Opened = Int where 0 <= it <= 7
data Job { work: Work, quantity: Quantity, adjuster: Opened, contractor: Opened }
type Jobs = List<Job> where 1 <= it.size <= 5
type PriceList = [Price; 8]

fn written(recipes: Recipes, work: Work, quantity: Int, opened: Int, prices: [Int]) -> List<Entry> {
  if opened % 2 == 0 or recipes.tasks_of(work).has(work) {
    return [Entry { work, quantity, price: prices[Int(work)] }]
  }

  recipes.inclusions(work).flat_map(
    inclusion => written(
      recipes,
      inclusion.work,
      quantity * (inclusion.count else panic("every quantity is stated")),
      opened / 2,
      prices,
    )
  )
}

// A price for each kind of work, at which a bundle costs just what its tasks do.
fn adding_up(recipes: Recipes, prices: PriceList) -> List<Int> {
  Work.all.map(
    work => recipes.tasks_of(work).sum(task => recipes.per_unit(work, task) * prices[Int(task)])
  )
}

test "the same work at the same prices agrees, however each side bundles it" (
  drawn: Recipes,
  jobs: Jobs,
  task_prices: PriceList,
) {
  recipes = stated(drawn)
  prices = adding_up(recipes, task_prices)
  adjuster = jobs.flat_map(job => written(recipes, job.work, job.quantity, job.adjuster, prices))
  contractor =
    jobs.flat_map(job => written(recipes, job.work, job.quantity, job.contractor, prices))
  expect recipes.estimates(adjuster, contractor)
    .differences()
    .all(difference => difference.cause is :no_difference and difference.amount == 0)
}

test "the same quantities are never a measurement, whatever each bundle costs" (
  drawn: Recipes,
  jobs: Jobs,
  first: PriceList,
  second: PriceList,
) {
  recipes = stated(drawn)
  adjuster = jobs.flat_map(
    job => written(recipes, job.work, job.quantity, job.adjuster, first.map(price => Int(price)))
  )
  contractor = jobs.flat_map(
    job => written(recipes, job.work, job.quantity, job.contractor, second.map(price => Int(price)))
  )
  expect recipes.estimates(adjuster, contractor)
    .differences()
    .all(difference => difference.cause is :unit_price(_) | :no_difference)
}

test "a measurement is each task's extra quantity at the prices of the side that it names" (
  drawn: Recipes,
  jobs: Jobs,
  remeasured: [Quantity; 5],
  task_prices: [PriceList; 2],
) {
  recipes = stated(drawn)
  prices = task_prices.map(list => adding_up(recipes, list))
  var adjuster = List<Entry>(), contractor = List<Entry>()
  for at, job in jobs {
    adjuster += written(recipes, job.work, job.quantity, job.adjuster, prices[0])
    contractor += written(recipes, job.work, remeasured[at], job.contractor, prices[1])
  }

  for difference in recipes.estimates(adjuster, contractor).differences() {
    // What the gap would be if both sides charged the adjuster's prices, and then the contractor's.
    at_prices = Side.all.map(side => difference.lines.sum(line => {
      entry = if line.side is :adjuster { adjuster[line.row - 2] } else { contractor[line.row - 2] }
      (if line.side is :adjuster { -1 } else { 1 }) * entry.quantity
        * prices[Int(side)][Int(entry.work)]
    }))

    gap = estimate.gap(difference.lines)
    expect match difference.cause {
      :measurement(valuation) => difference.amount == at_prices[Int(valuation.priced_by)]
      :unit_price(side) => difference.amount == gap - at_prices[Int(side)]
      :no_difference => gap == 0 and at_prices.has(0)
      :inseparable => difference.lines.size > 2
      else => false
    }
  }
}

// What the contractor's extra quantities come to at these prices, over the tasks that both sides
// have.
fn Recipes.extra_of_shared_tasks(self, sides: [List<Entry>], prices: PriceList) -> Int {
  recipes.tasks.sum(task => {
    has = sides.map(side => side.sum(entry => entry.quantity * @per_unit(entry.work, task)))
    if has.has(0) { 0 } else { (has[1] - has[0]) * prices[Int(task)] }
  })
}

// Each side's bundles cost just what their tasks do, so a task has a price even inside one.
fn expect_only_shared_work_measured(
  recipes: Recipes,
  sides: [List<(Work, Int)>],
  task_prices: [PriceList; 2],
) {
  entries = Side.all.map(side => {
    prices = adding_up(recipes, task_prices[Int(side)])
    sides[Int(side)].map(((work, quantity)) => Entry { work, quantity, price: prices[Int(work)] })
  })

  for difference in recipes.estimates(entries[0], entries[1]).differences() {
    in_group = Side.all.map(
      side => difference.lines
        .filter(line => line.side == side)
        .map(line => entries[Int(side)][line.row - 2])
    )
    extra = task_prices.map(prices => recipes.extra_of_shared_tasks(in_group, prices))
    gap = estimate.gap(difference.lines)
    match difference.cause {
      :measurement(valuation) => expect difference.amount == extra[Int(valuation.priced_by)]
      :unit_price(side) | :bundle_scope(side) => expect difference.amount == gap - extra[Int(side)]
      :no_difference => expect gap == 0 and extra.has(0)
      else => expect difference.lines.size == 1
    }
  }
}

type Works = List<(Work, Quantity)> where 1 <= it.size <= 3

// A side that has no bundles can always value a measurement task by task.
test "a measurement has no price for work that one side lacks, if either side is itemized" (
  drawn: Recipes,
  bundled: Works,
  itemized: [Quantity?; 4],
  task_prices: [PriceList; 2],
) {
  var sides: List<List<(Work, Int)>> = [
    bundled.map(((work, quantity)) => (work, Int(quantity))),
    recipes.tasks.filter_map(task => (task, Int(try itemized[Int(task)]))),
  ]
  if each(false, true) { sides.reverse() }
  expect_only_shared_work_measured(stated(drawn), sides, task_prices)
}

test "a measurement has no price for unshared work, if a side has a line for each shared task" (
  drawn: Recipes,
  bundle_size: Quantity,
  itemized: [Quantity; 4],
  task_prices: [PriceList; 2],
) {
  recipes = stated(drawn)
  (own, other) = (each(Work.small, :medium, :large), each(Work.small, :medium, :large))
  other_tasks = recipes.tasks_of(other)
  if recipes.tasks_of(own).all(task => other_tasks.has(task)) { return }

  var own_lines: List<(Work, Int)> = [(own, bundle_size)]
  for task in other_tasks.filter(task => recipes.tasks_of(own).has(task)) {
    own_lines.push((task, itemized[Int(task)]))
  }

  // The other side has enough of each task that the first side's bundle needn't shrink.
  enough = bundle_size * recipes.tasks_of(own).sum(task => recipes.per_unit(own, task))
  var sides: List<List<(Work, Int)>> = [own_lines, [(other, enough)]]
  if each(false, true) { sides.reverse() }
  expect_only_shared_work_measured(recipes, sides, task_prices)
}

type AnyQuantity = Int where -40 <= it <= 40
type Quotes = List<(AnyQuantity, Price)> where 1 <= it.size <= 4

test "a measurement is never valued above or below all the prices that its side wrote" (
  drawn: Recipes,
  work: Work,
  quotes: [Quotes; 2],
) {
  entries = quotes.map(side => side.map(((quantity, price)) => Entry { work, quantity, price }))
  extra = entries[1].sum(entry => entry.quantity) - entries[0].sum(entry => entry.quantity)
  for difference in drawn.estimates(entries[0], entries[1]).differences() {
    :measurement(valuation) = difference.cause else continue
    at_each_price = entries[Int(valuation.priced_by)].map(entry => extra * entry.price)
    expect at_each_price.any(cents => cents <= difference.amount)
    expect at_each_price.any(cents => cents >= difference.amount)
  }
}

// A side's lines for a bundle and for each of its tasks, at prices that have nothing in common.
data Mix { bundled: Quantity?, itemized: Quantity?, extras: [Extra; 4], prices: PriceList }

fn Mix.entries(self, recipes: Recipes, bundle: Work) -> List<Entry> {
  var entries = List<Entry>()
  if @bundled is some(quantity) {
    entries.push(Entry { work: bundle, quantity, price: @prices[Int(bundle)] })
  }

  size = @itemized else return entries
  entries + recipes.tasks_of(bundle).map(task => Entry {
    work: task,
    quantity: size * recipes.per_unit(bundle, task) + @extras[Int(task)],
    price: @prices[Int(task)],
  })
}

fn Recipes.quantity_of(self, task: Work, entries: [Entry]) -> Int {
  entries.sum(entry => entry.quantity * @per_unit(entry.work, task))
}

test "at a side's own prices, less work never costs more, nor more work less" (
  drawn: Recipes,
  mixes: [Mix; 2],
) {
  (recipes, bundle, side) = (stated(drawn), each(Work.small, :medium, :large), each(Side.all))
  entries = mixes.map(mix => mix.entries(recipes, bundle))
  (own, other) = (entries[Int(side)], entries[Int(side.other())])
  if own.is_empty() or other.is_empty() { return }

  agreed = "Adjuster row 2,{side.other().name} quantities"
  found = recipes.estimates(entries[0], entries[1])
      .differences([agreed]) catch InvalidRow(refusal) {
    expect refusal.message.contains("prices don't fit")
    return
  }

  // If neither side has the bundle, each task is a group, and only the first was agreed.
  tasks = recipes.tasks_of(bundle)
  in_group = if mixes.all(mix => mix.bundled is none) { 1 } else { tasks.size }
  changes =
    tasks[..in_group].map(task => recipes.quantity_of(task, other) - recipes.quantity_of(task, own))
  now = differences.total_now(found, side)
  if changes.all(change => change <= 0) { expect now <= cents_of(own) }
  if changes.all(change => change >= 0) { expect now >= cents_of(own) }
}

test "work that's both bundled and itemized keeps its average price, at any size" (
  drawn: Recipes,
  sizes: [Quantity; 3],
  prices: [PriceList; 2],
) {
  (recipes, bundle, side) = (stated(drawn), each(Work.small, :medium, :large), each(Side.all))
  mixed = Mix { bundled: sizes[0], itemized: sizes[1], extras: [0; 4], prices: prices[0] }
  var one_way = Mix { bundled: sizes[2], itemized: none, extras: [0; 4], prices: prices[1] }
  if each(false, true) { swap(edit one_way.bundled, edit one_way.itemized) }

  entries =
    Side.all.map(one => (if one == side { mixed } else { one_way }).entries(recipes, bundle))
  agreed = "Adjuster row 2,{side.other().name} quantities"
  now = recipes.estimates(entries[0], entries[1]).differences([agreed])[0].now.of_side(side)
  own_size = sizes[0] + sizes[1]
  error = now * own_size - cents_of(entries[Int(side)]) * sizes[2]
  expect 2 * error.abs() <= own_size
}

// A bundle costs what its stated tasks do, or has a price of its own if none is stated.
fn Recipes.price_of(self, work: Work, prices: PriceList) -> Int {
  costs = @tasks_of(work).filter_map(task => (try @count(work, task)) * prices[Int(task)])
  if costs.is_empty() { prices[Int(work)] } else { costs.sum() }
}

test "agreeing prices that are the same already moves nothing, whatever is on top of a bundle" (
  drawn: Recipes,
  on_top: Work,
  sizes: [Quantity; 3],
  prices: PriceList,
  sides: [Side; 2],
) {
  bundle = each(Work.small, :medium, :large)
  var entries: List<List<Entry>> = Side.all.map(side => [
    Entry { work: bundle, quantity: sizes[Int(side)], price: drawn.price_of(bundle, prices) },
  ])
  quantity = sizes[2] * each(1, -1)
  entries[Int(sides[0])].push(Entry {
    work: on_top,
    quantity,
    price: drawn.price_of(on_top, prices),
  })

  agreed = "Adjuster row 2,{sides[1].name} prices"
  found = drawn.estimates(entries[0], entries[1]).differences([agreed]) catch InvalidRow(_) {
    expect drawn.tasks_of(on_top).any(task => drawn.tasks_of(bundle).has(task))
    return
  }

  for side in Side.all {
    expect differences.total_now(found, side) == cents_of(entries[Int(side)])
  }
}
