// Works out where both sides stand on each group, given what they've agreed so far.
import ./agreements { Agreement, Terms }
import ./estimate { Line, LineId, Side, TooLarge, exact_total }
import ./groups { is_one_sided }
import ./markup { Subtotals }
import ./money { Cents }
import ./spreadsheet { InvalidRow }
import ./tally
import ./variance { Variance }

// What's agreed for one group, and the rows that name it, which may be one and the same.
pub data Deal { terms: Terms, first_row: Size, last_row: Size }

fn Deal.refusal(self, message: Str) -> InvalidRow { InvalidRow { row: @last_row, message } }

// What each side is now at for one group. If the deal puts one side's prices at the other's
// quantities, `repricing` is how that was valued.
pub data Standing { adjuster: Cents, contractor: Cents, deal: Deal?, repricing: Variance? }

pub fn Standing.of_side(self, side: Side) -> Cents {
  if side is :adjuster { @adjuster } else { @contractor }
}

// How much higher the contractor is than the adjuster.
pub fn Standing.gap(self) -> Cents { @contractor - @adjuster }

// The group is under AGREED.
pub fn Standing.is_settled(self) -> Bool { @deal is not none and @adjuster == @contractor }

pub spec fn Standing.exact_gap(self) -> Int { @contractor - @adjuster }

pub spec fn Standing.is_as_written(self, group: [Line]) -> Bool {
  @deal is none
    and @adjuster == exact_total(group, :adjuster)
    and @contractor == exact_total(group, :contractor)
}

pub spec fn Standing.takes(self, side: Side) -> Bool {
  @deal is some(deal) and deal.terms == :figures(side)
}

pub spec fn Standing.is_agreed_in_parts(self) -> Bool {
  @deal is some(deal) and deal.terms is not :figures(_) | :amount(_)
}

spec fn is_named(group: [Line], agreed: [Agreement]) -> Bool {
  any line in group {
    any agreement in agreed { agreement.line == (line.side, line.row) }
  }
}

// A group that no row names stands as written, unless it has a percentage and something is agreed.
pub spec fn Standing.moves_only_if_agreed(self, group: [Line], agreed: [Agreement]) -> Bool {
  if not is_named(group, agreed) {
    @deal is none
      and if agreed.is_empty() or every line in group { line.pricing is not :percent(_) } {
        @is_as_written(group)
      }
  }
}

pub spec fn Standing.keeps_lump_sums_whole(self, group: [Line]) -> Bool {
  if group.any(line => line.pricing is :lump_sum) { not @is_agreed_in_parts() }
}

pub spec fn are_standings_of(standings: [Standing], groups: [[Line]], agreed: [Agreement]) -> Bool {
  standings.size == groups.size
    and (every at, standing in standings {
      standing.moves_only_if_agreed(groups[at], agreed)
        and standing.keeps_lump_sums_whole(groups[at])
    })
    // With one side taken on every group, even the percentages come to what that side wrote.
    and every taken: Side {
      if every standing in standings { standing.takes(taken) } {
        every at, standing in standings {
          standing.adjuster == exact_total(groups[at], taken)
            and standing.contractor == exact_total(groups[at], taken)
        }
      }
    }
}

// There's a standing for each group, in their order.
pub data Round { standings: List<Standing>, written: Subtotals, now: Subtotals }

pub fn Round.new(groups: [[Line]], agreed: [Agreement]) -> Round {
  claim if succeeds { are_standings_of(result.standings, groups, agreed) }

  var plans = groups.map(lines => Plan { lines })
  written = work_of(plans)
  spec unagreed = plans
  for at, deal in deals_by_group(groups, agreed) {
    invariant plans.size == groups.size
    invariant every next, plan in plans { plan.is_for(groups[next], agreed) }
    invariant if agreed.is_empty() { identical(plans, unagreed) }

    plans[at] = plan_for(groups[at], deal)
  }

  // The work has to be settled first, since the percentages follow it.
  now = work_of(plans)
  prove if agreed.is_empty() { now == written }
  prove every taken: Side {
    if every plan in plans { plan.takes(taken) } {
      now.adjuster == written.of_side(taken) and now.contractor == written.of_side(taken)
    }
  }

  var standings = List<Standing>()
  for at, plan in plans {
    invariant standings.size == at
    invariant every done, standing in standings { plans[done].gives(standing, written, now) }

    standings.push(plan.standing(written, now))
  }

  Round { standings, written, now }
}

pub spec fn is_settled_in(id: LineId, standings: [Standing], groups: [[Line]]) -> Bool {
  any at, standing in standings {
    standing.is_settled()
      and at < groups.size
      and any line in groups[at] { id == (line.side, line.row) }
  }
}

// The groups are those that the round was made for.
pub fn Round.settled_lines(self, groups: [[Line]]) -> Set<LineId> {
  claim every id: LineId {
    if result.has(id) { is_settled_in(id, @standings, groups) }
  }

  var settled = Set<LineId>()
  for at, standing in @standings {
    if standing.is_settled() { settled.extend(groups[at].map(line => line.id())) }
  }

  settled
}

spec fn lead_to_groups(positions: Map<LineId, Size>, groups: [[Line]]) -> Bool {
  every id, at in positions {
    at < groups.size and any line in groups[at] { id == (line.side, line.row) }
  }
}

// Each key is a group's position.
fn deals_by_group(groups: [[Line]], agreed: [Agreement]) -> Map<Size, Deal> {
  claim if succeeds {
    every at, _ in result { at < groups.size and is_named(groups[at], agreed) }
  }

  var deals = Map<Size, Deal>(), positions = Map<LineId, Size>()
  if agreed.is_empty() { return deals }  // This is only for speed.

  for at, group in groups {
    invariant lead_to_groups(positions, groups)

    for line in group { positions[line.id()] = at }
  }

  for Agreement { row, line, terms } in agreed {
    at = positions.get(line)
      else fail InvalidRow { row, message: "{line.0.title} row {line.1} isn't on the sheet" }
    deal = Deal { terms, first_row: row, last_row: row }
    deals[at] = if deals.get(at) is some(earlier) { joined(earlier, deal) } else { deal }
  }

  deals
}

fn joined(earlier: Deal, later: Deal) -> Deal {
  terms = earlier.terms.and_also(later.terms) else fail later.refusal(
    "row {earlier.last_row} already names this line's group, "
      + "which may have two rows only if one agrees quantities and the other prices"
  )
  Deal { terms, first_row: earlier.first_row, last_row: later.last_row }
}

// What a side uses for a group: one estimate's lines, or an amount that stays as it is.
type Basis = lines_of(Side) | work(Cents) | repriced(Cents, Variance) | markup(Cents)

fn Basis.repricing(self) -> Variance? {
  if self is :repriced(_, split) { split } else { none }
}

type Plan {
  lines: [Line],
  deal: Deal? = none,
  adjuster: Basis = :lines_of(:adjuster),
  contractor: Basis = :lines_of(:contractor),
}

spec fn Plan.takes(self, side: Side) -> Bool {
  @deal is some(deal) and deal.terms == :figures(side)
}

spec fn Plan.follows(self, deal: Deal) -> Bool {
  match deal.terms {
    :figures(side) => @adjuster == :lines_of(side) and @contractor == :lines_of(side)
    :amount(_) => true
    else => every line in @lines { line.pricing is not :lump_sum }
  }
}

spec fn Plan.is_for(self, group: [Line], agreed: [Agreement]) -> Bool {
  identical(@lines, group) and match @deal {
    some(deal) => is_named(group, agreed) and @follows(deal)
    none => @adjuster == :lines_of(:adjuster) and @contractor == :lines_of(:contractor)
  }
}

fn plan_for(lines: [Line], deal: Deal) -> Plan {
  claim if succeeds {
    identical(result.lines, lines) and result.deal == deal and result.follows(deal)
  }

  if deal.terms is not :figures(_) | :amount(_) { check_parts(lines, deal) }

  Plan {
    lines,
    deal,
    adjuster: basis_for(:adjuster, lines, deal),
    contractor: basis_for(:contractor, lines, deal),
  }
}

fn basis_for(side: Side, lines: [Line], deal: Deal) -> Basis {
  match deal.terms {
    :figures(chosen) => :lines_of(chosen)
    :amount(cents) if lines.any(line => line.is_markup()) => :markup(cents)
    :amount(cents) => :work(cents)
    :quantities(measured_by) => basis_in_parts(lines, measured_by, side, deal)
    :prices(priced_by) => basis_in_parts(lines, side, priced_by, deal)
    :both(measured_by, priced_by) => basis_in_parts(lines, measured_by, priced_by, deal)
  }
}

// What a group comes to at one side's quantities and one side's prices.
fn basis_in_parts(lines: [Line], measured_by: Side, priced_by: Side, deal: Deal) -> Basis {
  own = estimate.total_of(lines, priced_by)
  if measured_by == priced_by { return :work(own) }

  split = variance.of(lines, priced_by) else fail deal.refusal(
    "the {priced_by.name}'s prices don't fit the {measured_by.name}'s quantities"
  )
  measurement = split.measurement_in(estimate.gap(lines))
    else fail deal.refusal("the amount is too large to work out")
  :repriced(if priced_by is :adjuster { own + measurement } else { own - measurement }, split)
}

// Fails unless the group's quantities or prices can be agreed apart from the rest.
fn check_parts(lines: [Line], deal: Deal) {
  claim if succeeds {
    every line in lines { line.pricing is not :lump_sum }
  }

  if why_only_whole(lines) is some(reason) {
    fail deal.refusal("this line's group has {reason}, so it can be agreed only as a whole")
  }

  // A task that's only partly stated isn't measured, so more of it would pass for a higher price,
  // and agreeing prices would add or cancel that work.
  if deal.terms is not :quantities(_) and tally.partly_stated_task(lines) is some(task) {
    fail deal.refusal(
      "this line's group has {task} on top of a bundle that doesn't say how much it includes, "
        + "so it can be agreed only as a whole or by quantities alone"
    )
  }
}

fn why_only_whole(lines: [Line]) -> Str? {
  if lines.any(line => line.is_markup()) { return "a markup" }
  if lines.any(line => line.pricing is :lump_sum) { return "a lump sum" }
  if lines.any(line => line.is_zeroed()) { return "a quantity of 0" }
  if is_one_sided(lines) or tally.of_group(lines).any((_, task) => task.is_one_sided()) {
    return "a task that one side lacks"
  }

  none
}

fn work_of(plans: [Plan]) -> Subtotals {
  Subtotals {
    adjuster: plans.sum(plan => plan.adjuster.subtotal(plan.lines)),
    contractor: plans.sum(plan => plan.contractor.subtotal(plan.lines)),
  }
}

fn Basis.subtotal(self, lines: [Line]) -> Cents {
  match self {
    :lines_of(side) => estimate.subtotal(lines, side)
    :work(cents) | :repriced(cents, _) => cents
    :markup(_) => 0
  }
}

// An estimate's lines come to what it wrote, unless they have a percentage and the work differs.
spec fn Basis.may_come_to(
  self,
  total: Cents,
  lines: [Line],
  work: Cents,
  written: Subtotals,
) -> Bool {
  if self is :lines_of(side) {
    if work == written.of_side(side) or every line in lines { line.pricing is not :percent(_) } {
      total == exact_total(lines, side)
    }
  }
}

spec fn Plan.gives(self, standing: Standing, written: Subtotals, now: Subtotals) -> Bool {
  standing.deal == @deal
    and @adjuster.may_come_to(standing.adjuster, @lines, now.adjuster, written)
    and @contractor.may_come_to(standing.contractor, @lines, now.contractor, written)
}

fn Plan.standing(self, written: Subtotals, now: Subtotals) -> Standing {
  claim if succeeds { @gives(result, written, now) }

  Standing {
    adjuster: @adjuster.total(@lines, now.adjuster, written),
    contractor: @contractor.total(@lines, now.contractor, written),
    deal: @deal,
    repricing: @adjuster.repricing() else @contractor.repricing(),
  }
}

// `work` is all the work of the side that uses this basis, whichever side wrote the lines.
fn Basis.total(self, lines: [Line], work: Cents, written: Subtotals) -> Cents {
  claim if succeeds { @may_come_to(result, lines, work, written) }

  match self {
    :lines_of(side) => {
      var total: Cents = 0
      for line in lines {
        if line.side != side { continue }
        total += markup.follow(line, work, written) else fail TooLarge { line }
      }

      total
    }
    :work(cents) | :repriced(cents, _) | :markup(cents) => cents
  }
}
