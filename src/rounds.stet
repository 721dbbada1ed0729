// Works out where both sides stand on each group, given what they've agreed so far.
import ./agreements { Agreement, Terms }
import ./estimate { Line, LineId, Side, TooLarge, exact_total }
import ./markup { Subtotals }
import ./money { Cents }
import ./spreadsheet { InvalidRow }

// What's agreed for one group, and the row that first names it.
pub data Deal { terms: Terms, first_row: Size }

// What each side is now at for one group.
pub data Standing { adjuster: Cents, contractor: Cents, deal: Deal? }

pub fn Standing.of_side(self, side: Side) -> Cents {
  if side is :adjuster { @adjuster } else { @contractor }
}

// How much higher the contractor is than the adjuster.
pub fn Standing.gap(self) -> Cents { @contractor - @adjuster }

pub spec fn Standing.exact_gap(self) -> Int { @contractor - @adjuster }

pub spec fn Standing.is_as_written(self, group: [Line]) -> Bool {
  @deal is none
    and @adjuster == exact_total(group, :adjuster)
    and @contractor == exact_total(group, :contractor)
}

// There's a standing for each group, in their order.
pub data Round { standings: List<Standing>, written: Subtotals, now: Subtotals }

pub fn Round.new(groups: [[Line]], agreed: [Agreement]) -> Round {
  var plans = groups.map(lines => Plan { lines })
  written = work_of(plans)
  for at, deal in deals_by_group(groups, agreed) { plans[at] = plan_for(groups[at], deal) }

  // The work has to be settled first, since the percentages follow it.
  now = work_of(plans)
  Round { standings: plans.map(plan => plan.standing(written, now)), written, now }
}

// Each key is a group's position.
fn deals_by_group(groups: [[Line]], agreed: [Agreement]) -> Map<Size, Deal> {
  var deals = Map<Size, Deal>(), positions = Map<LineId, Size>()
  if agreed.is_empty() { return deals }  // This is only for speed.

  for at, group in groups {
    for line in group { positions[line.id()] = at }
  }

  for Agreement { row, line, terms } in agreed {
    at = positions.get(line)
      else fail InvalidRow { row, message: "{line.0.title} row {line.1} isn't on the sheet" }
    if deals.get(at) is some(earlier) {
      fail InvalidRow { row, message: "row {earlier.first_row} already names this line's group" }
    }

    deals[at] = Deal { terms, first_row: row }
  }

  deals
}

// What a side uses for a group: one estimate's lines, or an amount that stays as it is.
type Basis = lines_of(Side) | work(Cents) | markup(Cents)

type Plan {
  lines: [Line],
  deal: Deal? = none,
  adjuster: Basis = :lines_of(:adjuster),
  contractor: Basis = :lines_of(:contractor),
}

fn plan_for(lines: [Line], deal: Deal) -> Plan {
  basis: Basis = match deal.terms {
    :figures(side) => :lines_of(side)
    :amount(cents) if lines.any(line => line.is_markup()) => :markup(cents)
    :amount(cents) => :work(cents)
  }

  Plan { lines, deal, adjuster: basis, contractor: basis }
}

fn work_of(plans: [Plan]) -> Subtotals {
  Subtotals {
    adjuster: plans.sum(plan => plan.adjuster.subtotal(plan.lines)),
    contractor: plans.sum(plan => plan.contractor.subtotal(plan.lines)),
  }
}

fn Basis.subtotal(self, lines: [Line]) -> Cents {
  match self {
    :lines_of(side) => estimate.subtotal(lines, side)
    :work(cents) => cents
    :markup(_) => 0
  }
}

fn Plan.standing(self, written: Subtotals, now: Subtotals) -> Standing {
  Standing {
    adjuster: @adjuster.total(@lines, now.adjuster, written),
    contractor: @contractor.total(@lines, now.contractor, written),
    deal: @deal,
  }
}

// `work` is all the work of the side that uses this basis, whichever side wrote the lines.
fn Basis.total(self, lines: [Line], work: Cents, written: Subtotals) -> Cents {
  match self {
    :lines_of(side) => {
      var total: Cents = 0
      for line in lines {
        if line.side != side { continue }
        total += markup.follow(line, work, written) else fail TooLarge { line }
      }

      total
    }
    :work(cents) | :markup(cents) => cents
  }
}
