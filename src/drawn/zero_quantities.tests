// Compares generated estimates with and without their lines that have a quantity of 0.
import ../differences { Difference }
import ../estimate { Line }
import ../interiors { Entries, Entry, marked_up }
import ../samples { Estimates }
import ../spreadsheet { InvalidRow }

// The items that have any of these lines, or none if the agreement is refused.
fn items_with(wanted: [Line], estimates: Estimates, agreed: [Str]) -> List<Difference>? {
  found = estimates.differences(agreed) catch InvalidRow(_) { return none }
  found.filter(item => item.lines.any(line => wanted.has(line)))
}

type Zeroed = List<Entry> where 1 <= it.size <= 3

test "once rooms are paired, a quantity of 0 is listed alone and changes no other item" (
  entries: Entries,
  zeroed: Zeroed,
  pick: u8,
) {
  zeros = zeroed
    .filter(entry => entry.style is not :lump_sum)
    .map(entry => Entry { ..entry, quantity: 0 })
  var estimates = marked_up(zeros + entries, [10, 21])
  estimates.rooms.guess(estimates.lines)
  idle = estimates.lines.filter(
    line => line.pricing is :measured(rate) and rate.measure.quantity.is_zero()
  )
  rest = estimates.without(idle)

  named = rest.lines[Int(pick) % rest.lines.size]
  row = "{named.side.title} row {named.row},adjuster {each("", "quantities", "prices")}"
  agreed: List<Str> = if each(false, true) { [row] } else { [] }
  expect items_with(rest.lines, estimates, agreed) == items_with(rest.lines, rest, agreed)

  alone = items_with(idle, estimates, agreed) else return
  expect alone.size == idle.size and alone.all(item => item.lines.size == 1 and item.amount == 0)
}
