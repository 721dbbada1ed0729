// Why what holds of each group holds of all the differences and of the totals now, and why a
// settled line is under AGREED.
part of differences

// If the group is settled, it's listed under AGREED.
spec fn lists_if_settled(found: [Difference], group: [Line], now: Standing) -> Bool {
  if now.is_settled() {
    any difference in found {
      difference.now.deal is not none and difference.amount == 0 and difference.lines == group
    }
  }
}

// These are the differences of one group.
spec fn cover_one(found: [Difference], group: [Line], now: Standing) -> Bool {
  stand_for(found, [now])
    and (every line: Line { times_listed(line, found) == group.count_of(line) })
    and every difference in found {
      difference.lines == group
        and difference.now == now
        and accounts_for_its_lines(difference, found)
    }
}

// These are the differences of all the groups, each of which has a standing.
spec fn cover(found: [Difference], all: [[Line]], standings: [Standing]) -> Bool {
  standings.size == all.size
    and stand_for(found, standings)
    and (every at, now in standings { lists_if_settled(found, all[at], now) })
    and (every line: Line {
      times_listed(line, found) == all.sum(group => group.count_of(line))
    })
    and every difference in found {
      accounts_for_its_lines(difference, found)
        and any at, now in standings { difference.lines == all[at] and difference.now == now }
    }
}

spec fn has_a_fair_cause(difference: Difference, leads: Leads, rooms: Rooms) -> Bool {
  keeps_lump_sums_whole(difference)
    and agrees_if_it_says_so(difference)
    and if difference.cause is :omitted {
      difference.now.deal is none
        and lacks_a_side(difference.lines)
        and leads.leave_no_doubt(difference.lines, rooms)
    }
}

spec fn lacks_a_side(group: [Line]) -> Bool {
  (every line in group { line.side is :adjuster })
    or every line in group { line.side is :contractor }
}

// What's known of any group, whether it's matched or not.
spec fn is_sound(group: [Line], lines: [Line], rooms: Rooms, leads: Leads) -> Bool {
  group.size > 0
    and groups.is_complete(group, lines, rooms)
    and groups.leaves_lone_lines_alone(group, lines, rooms)
    and leads.has_lump_sums(group, rooms)
    and if lacks_a_side(group) {
      every line in group { groups.meets_nothing(line, lines, rooms) }
    }
}

proof fn groups_are_sound(
  alignment: groups.Alignment,
  all: [[Line]],
  lines: [Line],
  rooms: Rooms,
  leads: Leads,
) {
  require all.size == alignment.matched.size + alignment.one_sided.size
  require every at, group in alignment.matched {
    identical(all[at], group[..])
      and groups.is_matched(group, lines, rooms)
      and groups.leaves_lone_lines_alone(group, lines, rooms)
      and leads.has_lump_sums(group, rooms)
  }

  require every at, group in alignment.one_sided {
    identical(all[alignment.matched.size + at], group[..])
      and groups.is_unmatched(group, lines, rooms)
      and groups.leaves_lone_lines_alone(group, lines, rooms)
  }

  claim every group in all { is_sound(group, lines, rooms, leads) }
}

proof fn settled_lines_are_under_agreed(found: [Difference], standings: [Standing], all: [[Line]]) {
  require standings.size == all.size
  require every at, now in standings { lists_if_settled(found, all[at], now) }
  claim every id: LineId {
    if rounds.is_settled_in(id, standings, all) { is_under_agreed(id, found) }
  }
}

// If both sides stand at one estimate's amount on each group, they do so in all.
proof fn totals_follow_the_groups(
  found: [Difference],
  standings: [Standing],
  all: [[Line]],
  lines: [Line],
  agreed: [Agreement],
) {
  require stand_for(found, standings), are_standings_of(standings, all, agreed)
  require every side: Side {
    all.sum(group => exact_total(group, side)) == exact_total(lines, side)
  }

  claim if agreed.is_empty() {
    every side: Side { exact_total_now(found, side) == exact_total(lines, side) }
  }

  claim every taken: Side {
    if every difference in found { difference.now.takes(taken) } {
      every side: Side { exact_total_now(found, side) == exact_total(lines, taken) }
    }
  }

  prove every first: Side {
    if every at, standing in standings { standing.adjuster == exact_total(all[at], first) } {
      exact_total_now(found, :adjuster) == exact_total(lines, first)
    }
  }

  prove every second: Side {
    if every at, standing in standings { standing.contractor == exact_total(all[at], second) } {
      exact_total_now(found, :contractor) == exact_total(lines, second)
    }
  }
}
