// Works out where both sides stand on each group, given what they've agreed so far.
import ./agreements { Agreement, Terms }
import ./estimate { Line, LineId, Side, TooLarge, exact_total }
import ./markup { Subtotals }
import ./money { Cents }
import ./spreadsheet { InvalidRow }
import ./tally
import ./variance

// What's agreed for one group, and the rows that name it, which may be one and the same.
pub data Deal { terms: Terms, first_row: Size, last_row: Size }

fn Deal.refusal(self, message: Str) -> InvalidRow { InvalidRow { row: @last_row, message } }

// What each side is now at for one group.
pub data Standing { adjuster: Cents, contractor: Cents, deal: Deal? }

pub fn Standing.of_side(self, side: Side) -> Cents {
  if side is :adjuster { @adjuster } else { @contractor }
}

// How much higher the contractor is than the adjuster.
pub fn Standing.gap(self) -> Cents { @contractor - @adjuster }

pub spec fn Standing.exact_gap(self) -> Int { @contractor - @adjuster }

pub spec fn Standing.is_as_written(self, group: [Line]) -> Bool {
  @deal is none
    and @adjuster == exact_total(group, :adjuster)
    and @contractor == exact_total(group, :contractor)
}

// There's a standing for each group, in their order.
pub data Round { standings: List<Standing>, written: Subtotals, now: Subtotals }

pub fn Round.new(groups: [[Line]], agreed: [Agreement]) -> Round {
  var plans = groups.map(lines => Plan { lines })
  written = work_of(plans)
  for at, deal in deals_by_group(groups, agreed) { plans[at] = plan_for(groups[at], deal) }

  // The work has to be settled first, since the percentages follow it.
  now = work_of(plans)
  Round { standings: plans.map(plan => plan.standing(written, now)), written, now }
}

// Each key is a group's position.
fn deals_by_group(groups: [[Line]], agreed: [Agreement]) -> Map<Size, Deal> {
  var deals = Map<Size, Deal>(), positions = Map<LineId, Size>()
  if agreed.is_empty() { return deals }  // This is only for speed.

  for at, group in groups {
    for line in group { positions[line.id()] = at }
  }

  for Agreement { row, line, terms } in agreed {
    at = positions.get(line)
      else fail InvalidRow { row, message: "{line.0.title} row {line.1} isn't on the sheet" }
    deal = Deal { terms, first_row: row, last_row: row }
    deals[at] = if deals.get(at) is some(earlier) { joined(earlier, deal) } else { deal }
  }

  deals
}

fn joined(earlier: Deal, later: Deal) -> Deal {
  terms = earlier.terms.and_also(later.terms) else fail later.refusal(
    "row {earlier.last_row} already names this line's group, "
      + "which may have two rows only if one agrees quantities and the other prices"
  )
  Deal { terms, first_row: earlier.first_row, last_row: later.last_row }
}

// What a side uses for a group: one estimate's lines, or an amount that stays as it is.
type Basis = lines_of(Side) | work(Cents) | markup(Cents)

type Plan {
  lines: [Line],
  deal: Deal? = none,
  adjuster: Basis = :lines_of(:adjuster),
  contractor: Basis = :lines_of(:contractor),
}

fn plan_for(lines: [Line], deal: Deal) -> Plan {
  Plan {
    lines,
    deal,
    adjuster: basis_for(:adjuster, lines, deal),
    contractor: basis_for(:contractor, lines, deal),
  }
}

fn basis_for(side: Side, lines: [Line], deal: Deal) -> Basis {
  match deal.terms {
    :figures(chosen) => :lines_of(chosen)
    :amount(cents) if lines.any(line => line.is_markup()) => :markup(cents)
    :amount(cents) => :work(cents)
    :quantities(measured_by) => :work(value_of(lines, measured_by, side, deal))
    :prices(priced_by) => :work(value_of(lines, side, priced_by, deal))
    :both(measured_by, priced_by) => :work(value_of(lines, measured_by, priced_by, deal))
  }
}

// What a group comes to at one side's quantities and one side's prices.
fn value_of(lines: [Line], measured_by: Side, priced_by: Side, deal: Deal) -> Cents {
  if why_only_whole(lines) is some(reason) {
    fail deal.refusal("this line's group has {reason}, so it can be agreed only as a whole")
  }

  own = estimate.total_of(lines, priced_by)
  if measured_by == priced_by { return own }

  split = variance.of(lines, priced_by) else fail deal.refusal(
    "the {priced_by.name}'s prices don't fit the {measured_by.name}'s quantities"
  )
  measurement = split.measurement_in(estimate.gap(lines))
    else fail deal.refusal("the amount is too large to work out")
  if priced_by is :adjuster { own + measurement } else { own - measurement }
}

fn why_only_whole(lines: [Line]) -> Str? {
  if lines.any(line => line.is_markup()) { return "a markup" }
  if lines.any(line => line.pricing is :lump_sum) { return "a lump sum" }
  if tally.by_task(lines).any((_, task) => task.is_one_sided()) {
    return "a task that one side lacks"
  }

  none
}

fn work_of(plans: [Plan]) -> Subtotals {
  Subtotals {
    adjuster: plans.sum(plan => plan.adjuster.subtotal(plan.lines)),
    contractor: plans.sum(plan => plan.contractor.subtotal(plan.lines)),
  }
}

fn Basis.subtotal(self, lines: [Line]) -> Cents {
  match self {
    :lines_of(side) => estimate.subtotal(lines, side)
    :work(cents) => cents
    :markup(_) => 0
  }
}

fn Plan.standing(self, written: Subtotals, now: Subtotals) -> Standing {
  Standing {
    adjuster: @adjuster.total(@lines, now.adjuster, written),
    contractor: @contractor.total(@lines, now.contractor, written),
    deal: @deal,
  }
}

// `work` is all the work of the side that uses this basis, whichever side wrote the lines.
fn Basis.total(self, lines: [Line], work: Cents, written: Subtotals) -> Cents {
  match self {
    :lines_of(side) => {
      var total: Cents = 0
      for line in lines {
        if line.side != side { continue }
        total += markup.follow(line, work, written) else fail TooLarge { line }
      }

      total
    }
    :work(cents) | :markup(cents) => cents
  }
}
