// Why what holds of each group holds of the totals now.
part of differences

// If both sides stand at one estimate's amount on each group, they do so in all.
proof fn totals_follow_the_groups(
  found: [Difference],
  standings: [Standing],
  all: [[Line]],
  lines: [Line],
  agreed: [Agreement],
) {
  require stand_for(found, standings), are_standings_of(standings, all, agreed)
  require every side: Side {
    all.sum(group => exact_total(group, side)) == exact_total(lines, side)
  }

  claim if agreed.is_empty() {
    every side: Side { exact_total_now(found, side) == exact_total(lines, side) }
  }

  claim every taken: Side {
    if every difference in found { difference.now.takes(taken) } {
      every side: Side { exact_total_now(found, side) == exact_total(lines, taken) }
    }
  }

  prove every first: Side {
    if every at, standing in standings { standing.adjuster == exact_total(all[at], first) } {
      exact_total_now(found, :adjuster) == exact_total(lines, first)
    }
  }

  prove every second: Side {
    if every at, standing in standings { standing.contractor == exact_total(all[at], second) } {
      exact_total_now(found, :contractor) == exact_total(lines, second)
    }
  }
}
