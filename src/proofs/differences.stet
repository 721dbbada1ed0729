// Why what holds of each group holds of the totals now, and why a settled line is under AGREED.
part of differences

// If the group is settled, it's listed under AGREED.
spec fn lists_if_settled(found: [Difference], group: [Line], now: Standing) -> Bool {
  if now.is_settled() {
    any difference in found {
      difference.now.deal is not none and difference.amount == 0 and difference.lines == group
    }
  }
}

proof fn settled_lines_are_under_agreed(found: [Difference], standings: [Standing], all: [[Line]]) {
  require standings.size == all.size
  require every at, now in standings { lists_if_settled(found, all[at], now) }
  claim every id: LineId {
    if rounds.is_settled_in(id, standings, all) { is_under_agreed(id, found) }
  }
}

// If both sides stand at one estimate's amount on each group, they do so in all.
proof fn totals_follow_the_groups(
  found: [Difference],
  standings: [Standing],
  all: [[Line]],
  lines: [Line],
  agreed: [Agreement],
) {
  require stand_for(found, standings), are_standings_of(standings, all, agreed)
  require every side: Side {
    all.sum(group => exact_total(group, side)) == exact_total(lines, side)
  }

  claim if agreed.is_empty() {
    every side: Side { exact_total_now(found, side) == exact_total(lines, side) }
  }

  claim every taken: Side {
    if every difference in found { difference.now.takes(taken) } {
      every side: Side { exact_total_now(found, side) == exact_total(lines, taken) }
    }
  }

  prove every first: Side {
    if every at, standing in standings { standing.adjuster == exact_total(all[at], first) } {
      exact_total_now(found, :adjuster) == exact_total(lines, first)
    }
  }

  prove every second: Side {
    if every at, standing in standings { standing.contractor == exact_total(all[at], second) } {
      exact_total_now(found, :contractor) == exact_total(lines, second)
    }
  }
}
