// What an agreement moves and what it leaves alone, on generated estimates.
import ../differences { Cause, Difference }
import ../estimate { Side }
import ../interiors { Entries, Entry, Hundredths, Percent, Price, Unit, marked_up, rows_of }
import ../samples { Estimates }
import ../spreadsheet { InvalidRow }

// The rows that agree one value for each of these groups.
fn agreeing(named: [Difference], value: Str) -> List<Text> {
  named.map(group => "{group.lines[0].side.title} row {group.lines[0].row},{value}")
}

fn one_for_each_group(found: [Difference]) -> List<Difference> {
  found.filter(difference => difference.portion is not :smaller)
}

test "taking one side on every group brings both estimates to its total" (
  entries: Entries,
  percents: [Percent; 2],
  taken: Side,
) {
  estimates = marked_up(entries, percents)
  agreed = agreeing(one_for_each_group(estimates.differences()), taken.name)
  found = estimates.differences(agreed)
  total = estimate.total_of(estimates.lines, taken)
  expect Side.all.all(side => differences.total_now(found, side) == total)

  sheet = estimates.sheet(agreed)
  expect not sheet.contains("DIFFERENCE")
  expect estimates.lines.all(line => sheet.count("{line.side.title} row {line.row} ") == 1)
}

test "an agreement moves only its own group and the percentages" (
  entries: Entries,
  percents: [Percent; 2],
  pick: u8,
) {
  estimates = marked_up(entries, percents)
  before = estimates.differences()
  named = before[Int(pick) % before.size]
  after = estimates.differences(agreeing([named], each("adjuster", "contractor", "123.45")))
  (was, now) = (
    before.filter(other => is_apart_from(named, other)),
    after.filter(other => is_apart_from(named, other)),
  )
  expect now.size == was.size
  for at, item in was {
    // An item that cited the group may get another reason, which a test below checks.
    cause = if cites(item, named) { now[at].cause } else { item.cause }
    expect now[at] == Difference { ..item, cause }
  }
}

fn cites(item: Difference, group: Difference) -> Bool {
  item.cause is :unresolved(:in_other_room(cited) | :near_unknown_work(cited))
    and group.lines.any(line => line.id() == (cited.side, cited.row))
}

fn is_apart_from(named: Difference, other: Difference) -> Bool {
  other.lines != named.lines and other.lines.all(line => line.pricing is not :percent(_))
}

type Picks = List<u8> where 1 <= it.size <= 4

test "reasons are chosen as if the settled lines weren't there, and nothing else changes" (
  entries: Entries,
  picks: Picks,
) {
  estimates = Estimates(rows_of(entries, :adjuster), rows_of(entries, :contractor))
  groups = one_for_each_group(estimates.differences())
  named = groups.filter(group => picks.any(pick => groups[Int(pick) % groups.size] == group))
  settled = named.flat_map(group => group.lines)
  without = estimates.without(settled).differences()
  before = estimates.differences().filter(item => not settled.has(item.lines[0]))
  after =
    estimates.differences(agreeing(named, "12")).filter(item => not settled.has(item.lines[0]))
  expect after.size == before.size and after.size == without.size
  for at, item in after {
    expect Difference { ..item, cause: before[at].cause } == before[at]
    if item == without[at] { continue }

    // Only a bundle or a matched lump sum still holds back work that would be omitted.
    expect without[at].cause is :omitted and before[at].cause is :unresolved(_)
    :unresolved(:in_other_room(cited) | :near_unknown_work(cited)) =
      item.cause else panic("a line is cited")
    line =
      settled.first_where(line => line.id() == (cited.side, cited.row)) else panic("it's settled")
    is_matched = named.any(
      group => group.lines.has(line) and group.lines.any(other => other.side != line.side)
    )
    expect line.contents.form is :bundle
      or (line.contents.form is :unknown and line.pricing is :lump_sum and is_matched)
  }
}

// The contractor has each of these too, with its own quantity and price.
data Remeasured {
  entry: Entry,
  unit: Unit,
  quantity: Hundredths,
  price: Price,
  is_same_price: Bool,
}

type AllRemeasured = List<Remeasured> where it.size <= 4

fn lacks_a_task(side: Side, group: [Entry]) -> Bool {
  "rdsp".bytes.any(task => {
    having = group.filter(entry => entry.tasks().has(task))
    having.all(entry => entry.side != side) and having.sum(entry => entry.size()) != 0
  })
}

test "quantities settle just the Measurement, and prices all the rest" (all: AllRemeasured) {
  entries = all.flat_map(one => {
    first = Entry { ..one.entry, side: :adjuster, style: :measured(one.unit) }
    price = if one.is_same_price { first.price } else { one.price }
    [first, Entry { ..first, side: :contractor, quantity: one.quantity, price }]
  })

  estimates = marked_up(entries, [0, 0])
  before = estimates.differences()
  for named in before {
    priced_by = match named.cause {
      :measurement(valuation) => valuation.priced_by
      :unit_price(side) => side
      else => continue
    }

    value = if named.cause is :measurement(_) {
      "{priced_by.name} prices"
    } else {
      "{priced_by.other().name} quantities"
    }

    // A quantity of 0 can leave a side without one of the group's tasks.
    group = named.lines.map(line => entries.filter(entry => entry.side == line.side)[line.row - 2])
    if Side.all.any(side => lacks_a_task(side, group)) {
      expect estimates.differences(agreeing([named], value)) fails InvalidRow { .. }
      continue
    }

    left =
      estimates.differences(agreeing([named], value)).filter(after => after.lines == named.lines)
    cause: Cause = if named.amount == 0 { :settled } else { named.cause }
    expect left.map(after => (after.cause, after.amount)) == [(cause, named.amount)]
  }
}
