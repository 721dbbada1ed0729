// Accounts for the gap between the estimates, as a ranked list of differences.
import ./agreements { Agreement, Terms }
import ./doubts { Doubt, Leads }
import ./estimate { Line, LineId, Side, TooLarge, exact_total }
import ./fraction { Fraction }
import ./groups { Index }
import ./markup
import ./money { Cents }
import ./rooms { Rooms }
import ./rounds { Round, Standing, are_standings_of }
import ./tally
import ./variance { Valuation }

part proofs/differences

// A Side here is the one whose prices valued the measurement.
pub type Cause =
  | omitted
  | unresolved(Doubt)
  | measurement(Valuation)
  | unit_price(Side)
  | bundle_scope(Side)  // price and scope together, since a bundle's tasks have no prices
  | markup
  | markup_rate
  | markup_carried  // the same rate, on a different subtotal
  | lump_sum
  | inseparable
  | rounding
  | no_difference  // the two sides already agree, to the cent
  | settled        // an agreement has brought both sides to one amount

// How much of its group's gap a difference is. A smaller portion doesn't list the lines again.
pub type Portion = whole | larger | smaller

// The amount is positive where the contractor is higher. `lines` is the whole group, which two
// differences may share, and `now` is where both sides stand on it.
pub data Difference {
  cause: Cause,
  amount: Cents,
  lines: List<Line>,
  now: Standing,
  portion: Portion,
}

// What one estimate comes to now. A group counts once, under its larger portion if it has two.
pub fn total_now(found: [Difference], side: Side) -> Cents {
  claim result == exact_total_now(found, side)

  found.sum(difference => if difference.portion is :smaller {
    0
  } else {
    difference.now.of_side(side)
  })
}

spec fn exact_total_now(found: [Difference], side: Side) -> Int {
  found.sum(difference => match (difference.portion, side) {
    (:smaller, _) => 0
    (_, :adjuster) => difference.now.adjuster
    (_, :contractor) => difference.now.contractor
  })
}

spec fn sum_of(found: [Difference]) -> Int { found.sum(difference => difference.amount) }

pub spec fn times_listed(line: Line, found: [Difference]) -> Int {
  found.sum(difference => if difference.portion is :smaller {
    0
  } else {
    difference.lines.count_of(line)
  })
}

// The differences count each of these standings once, and add up to their gaps.
spec fn stand_for(found: [Difference], standings: [Standing]) -> Bool {
  exact_total_now(found, :adjuster) == standings.sum(standing => standing.adjuster)
    and exact_total_now(found, :contractor) == standings.sum(standing => standing.contractor)
    and sum_of(found) == exact_total_now(found, :contractor) - exact_total_now(found, :adjuster)
    and every standing in standings {
      any difference in found { difference.now == standing }
    }
}

spec fn divide_one_gap(larger: Difference, smaller: Difference) -> Bool {
  larger.portion is :larger
    and smaller.portion is :smaller
    and larger.lines == smaller.lines
    and larger.now == smaller.now
    and larger.amount + smaller.amount == larger.now.exact_gap()
    and max(larger.amount, -larger.amount) >= max(smaller.amount, -smaller.amount)
}

spec fn accounts_for_its_lines(difference: Difference, found: [Difference]) -> Bool {
  match difference.portion {
    :whole => difference.amount == difference.now.exact_gap()
    :larger => any other in found { divide_one_gap(difference, other) }
    :smaller => any other in found { divide_one_gap(other, difference) }
  }
}

spec fn has_all_that_belongs(difference: Difference, lines: [Line], rooms: Rooms) -> Bool {
  difference.lines.size > 0 and every line in difference.lines {
    every other in lines {
      if groups.belongs_with(line, other, rooms) { difference.lines.has(other) }
    }
  }
}

spec fn is_under_agreed(id: LineId, found: [Difference]) -> Bool {
  any difference in found {
    difference.now.deal is not none
      and difference.amount == 0
      and any line in difference.lines { id == (line.side, line.row) }
  }
}

spec fn is_fair(difference: Difference, found: [Difference], lines: [Line], rooms: Rooms) -> Bool {
  if difference.cause is :omitted {
    every line in difference.lines {
      groups.meets_nothing(line, lines, rooms)
        and line.contents.form is not :unknown
        and every other in lines {
          if doubts.may_have_it(other, line, lines, rooms) {
            other.contents.form is not :bundle and is_under_agreed((other.side, other.row), found)
          }
        }
    }
  }
}

spec fn is_fair_to(difference: Difference, group: [Line], rooms: Rooms) -> Bool {
  if difference.cause is :omitted {
    every line in difference.lines { not doubts.may_be_in_a_lump_sum(line, group, rooms) }
  }
}

spec fn agrees_if_it_says_so(difference: Difference) -> Bool {
  (difference.cause is :settled) == difference.now.is_settled()
    and if difference.cause is :settled | :no_difference { difference.amount == 0 }
}

pub spec fn keeps_lump_sums_whole(difference: Difference) -> Bool {
  if difference.lines.any(line => line.pricing is :lump_sum) {
    difference.amount == difference.now.exact_gap()
      and not difference.now.is_agreed_in_parts()
      and (difference.cause is :lump_sum | :markup | :omitted | :unresolved(_)
        or (difference.cause is :settled and difference.amount == 0))
  }
}

// A group that agrees gets a difference of nothing, so that every line is in the result.
pub fn find(lines: [Line], rooms: Rooms, agreed: [Agreement] = []) -> List<Difference> {
  // The differences add up to the gap now, and the largest comes first.
  claim if succeeds {
    sum_of(result) == exact_total_now(result, :contractor) - exact_total_now(result, :adjuster)
  }

  claim if succeeds {
    every at in 1..result.size { result[at - 1].amount.abs() >= result[at].amount.abs() }
  }

  // With nothing agreed, both sides stand as written, in all and on each group.
  claim if succeeds and agreed.is_empty() {
    every side: Side { exact_total_now(result, side) == exact_total(lines, side) }
  }

  claim if succeeds and agreed.is_empty() {
    every difference in result { difference.now.is_as_written(difference.lines) }
  }

  // An agreement moves only its own group and the percentages.
  claim if succeeds {
    every difference in result {
      difference.now.moves_only_if_agreed(difference.lines, agreed)
    }
  }

  // Taking one side on every group brings both estimates to that side's written total.
  claim if succeeds {
    every taken: Side {
      if every difference in result { difference.now.takes(taken) } {
        every side: Side { exact_total_now(result, side) == exact_total(lines, taken) }
      }
    }
  }

  // Each line is listed exactly once, with all the lines that it meets. A deduction is never
  // compared or agreed apart from the work that it comes off.
  claim if succeeds {
    every line: Line { times_listed(line, result) == lines.count_of(line) }
  }

  claim if succeeds {
    every difference in result { has_all_that_belongs(difference, lines, rooms) }
  }

  // A line that belongs with nothing, such as one with a quantity of 0, is listed with no other
  // row.
  claim if succeeds {
    every difference in result {
      groups.leaves_lone_lines_alone(difference.lines, lines, rooms)
    }
  }

  // A difference is the gap now in its own group, or else it and one other add up to that.
  claim if succeeds {
    every difference in result { accounts_for_its_lines(difference, result) }
  }

  // Work is never called omitted if the other side has any of it there, bundled or not, or may have
  // it under another room, to spare in a bundle, or in words that the catalog doesn't know. Only a
  // line that's under AGREED, and isn't a bundle, is let off.
  claim if succeeds {
    every difference in result { is_fair(difference, result, lines, rooms) }
  }

  // Nor if it may be in a lump sum of the other side's that comes to more than its match.
  claim if succeeds {
    every difference in result {
      every other in result { is_fair_to(difference, other.lines, rooms) }
    }
  }

  // A lump sum is only ever compared or agreed as a whole.
  claim if succeeds {
    every difference in result { keeps_lump_sums_whole(difference) }
  }

  // No dollars go to a cause which says that the sides agree.
  claim if succeeds {
    every difference in result { agrees_if_it_says_so(difference) }
  }

  index = Index(lines, rooms)
  alignment = groups.align(lines, index, rooms)
  proof doubts.every_group_is_there(alignment, lines, rooms)
  all = alignment.all()
  round = Round(all, agreed)
  leads = Leads(lines, alignment.matched, index, rooms, round.settled_lines(all))
  proof groups_are_sound(alignment, all, lines, rooms, leads)

  var found = of_groups(all, round, leads, rooms)
  found.sort_by(difference => -difference.amount.abs())
  prove cover(found, all, round.standings)
  prove every difference in found { is_sound(difference.lines, lines, rooms, leads) }
  prove every difference in found { has_a_fair_cause(difference, leads, rooms) }
  proof settled_lines_are_under_agreed(found, round.standings, all)
  proof totals_follow_the_groups(found, round.standings, all, lines, agreed)
  found
}

fn of_groups(all: [[Line]], round: Round, leads: Leads, rooms: Rooms) -> List<Difference> {
  proved require round.standings.size == all.size
  proved require every at, now in round.standings { now.keeps_lump_sums_whole(all[at]) }
  claim if succeeds { cover(result, all, round.standings) }
  claim if succeeds {
    every difference in result { has_a_fair_cause(difference, leads, rooms) }
  }

  var found = List<Difference>()
  for at, group in all {
    invariant cover(found, all[..at], round.standings[..at])

    found += of_group(group, round.standings[at], round, leads, rooms)
  }

  found
}

fn of_group(
  lines: [Line],
  now: Standing,
  round: Round,
  leads: Leads,
  rooms: Rooms,
) -> List<Difference> {
  proved require now.keeps_lump_sums_whole(lines)
  claim if succeeds {
    cover_one(result, lines, now) and lists_if_settled(result, lines, now)
  }

  claim if succeeds {
    every difference in result { has_a_fair_cause(difference, leads, rooms) }
  }

  if now.deal is some(deal) { return [of_named_group(lines, now, deal.terms)] }
  if groups.is_one_sided(lines) {
    return [of_one_sided_group(lines, now, leads.doubt_about(lines, rooms))]
  }

  of_matched_group(lines, now, round)
}

// A named group is one difference, for whatever its terms leave open.
fn of_named_group(lines: [Line], now: Standing, terms: Terms) -> Difference {
  if now.is_settled() { return as_a_whole(lines, now, :settled) }

  cause: Cause = match (terms, now.repricing) {
    (:quantities(_), some(split)) if split.price.is_zero() => :rounding
    (:quantities(side), _) => price_cause(lines, side.other())
    (:prices(_), some(split)) => :measurement(split.valuation)
    // Both sides use the same figures, so only a percentage can still differ.
    else => :markup
  }

  as_a_whole(lines, now, cause)
}

fn of_one_sided_group(lines: [Line], now: Standing, doubt: Doubt?) -> Difference {
  claim result.amount == now.exact_gap() and result.now == now and result.portion is :whole
  claim (result.cause is :omitted)
    == (doubt is none and not lines.any(line => line.is_markup()) and not comes_to_nothing(lines))

  if lines.any(line => line.is_markup()) { return as_a_whole(lines, now, :markup) }
  if comes_to_nothing(lines) { return of_agreeing_group(lines, now) }

  as_a_whole(lines, now, if doubt is some(reason) { :unresolved(reason) } else { :omitted })
}

// The stated quantities and the exact dollars both net to 0.
fn comes_to_nothing(lines: [Line]) -> Bool {
  var dollars = Fraction(0)
  for line in lines {
    :measured(rate) = line.pricing else return false
    dollars = dollars.plus(rate.exact_dollars())
  }

  dollars.is_zero()
    and tally.by_task(lines).all((_, task) => task.nets_to_zero() or task.lacks_a_quantity())
}

fn of_matched_group(lines: [Line], now: Standing, round: Round) -> List<Difference> {
  proved require now.deal is none
  claim if succeeds { cover_one(result, lines, now) }
  claim if succeeds {
    every difference in result {
      difference.cause is not :omitted
        and keeps_lump_sums_whole(difference)
        and agrees_if_it_says_so(difference)
    }
  }

  is_markup = lines.any(line => line.is_markup())
  if lines.any(line => line.pricing is :lump_sum) {
    return [as_a_whole(lines, now, if is_markup { :markup } else { :lump_sum })]
  }

  if is_markup { of_markup(lines, now, round) } else { of_measured_work(lines, now) }
}

fn of_markup(lines: [Line], now: Standing, round: Round) -> List<Difference> {
  split =
    markup.split(lines, round.written, round.now) else return [as_a_whole(lines, now, :markup)]
  in_two(lines, now, (:markup_carried, split.carried), (:markup_rate, split.rate))
}

fn of_measured_work(lines: [Line], now: Standing) -> List<Difference> {
  split = variance.of(lines) else return [as_a_whole(lines, now, :inseparable)]
  measurement = Cause.measurement(split.valuation)
  price = price_cause(lines, split.valuation.priced_by)
  in_two(lines, now, (measurement, split.measurement), (price, split.price))
}

fn price_cause(lines: [Line], priced_by: Side) -> Cause {
  differs_in_scope = tally.of_group(lines).any((_, task) => task.differs_in_scope())
  if differs_in_scope { :bundle_scope(priced_by) } else { :unit_price(priced_by) }
}

// Divides a group's gap between two causes, given the exact dollars of each.
fn in_two(
  lines: [Line],
  now: Standing,
  first: (Cause, Fraction),
  second: (Cause, Fraction),
) -> List<Difference> {
  claim if succeeds { cover_one(result, lines, now) }
  claim if succeeds {
    every difference in result {
      difference.cause == first.0
        or difference.cause == second.0
        or difference == of_agreeing_group(lines, now)
    }
  }

  division = money.divide(now.gap(), first.1, second.1) else fail TooLarge { line: lines[0] }
  match (division.first, division.second) {
    (none, none) => [of_agreeing_group(lines, now)]
    (none, some(_)) => [as_a_whole(lines, now, second.0)]
    (some(_), none) => [as_a_whole(lines, now, first.0)]
    (some(amount), some(rest)) => {
      portions: (Portion, Portion) = if amount.abs() >= rest.abs() {
        (:larger, :smaller)
      } else {
        (:smaller, :larger)
      }

      [
        Difference { cause: first.0, amount, lines, now, portion: portions.0 },
        Difference { cause: second.0, amount: rest, lines, now, portion: portions.1 },
      ]
    }
  }
}

// The exact dollars agree, so only rounding can leave a cent (rule 5 in NOTES.md).
fn of_agreeing_group(lines: [Line], now: Standing) -> Difference {
  as_a_whole(lines, now, if now.gap() == 0 { :no_difference } else { :rounding })
}

fn as_a_whole(lines: [Line], now: Standing, cause: Cause) -> Difference {
  Difference { cause, amount: now.gap(), lines, now, portion: :whole }
}
