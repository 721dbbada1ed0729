// Why the leads miss no reason for doubt.
part of doubts

spec fn Leads.has(self, side: Side, lead: Lead) -> Bool {
  @citations.has((side, lead, :open)) or @citations.has((side, lead, :settled))
}

spec fn Leads.keeps(self, before: Leads) -> Bool {
  identical(@settled, before.settled) and every key: (Side, Lead, Status) {
    if before.citations.has(key) { @citations.has(key) }
  }
}

spec fn Leads.has_unanswered(self, line: Line, task: Text, rooms: Rooms) -> Bool {
  if is_let_off(line, @settled) { return true }

  @has(line.side, :unanswered(task))
    and if line.contents.form is :unknown {
      @has(line.side, :unknown_in(rooms.place_of(line)))
        and @has(line.side, :unknown_anywhere)
        and if rooms.is_unpaired(line) { @has(line.side, :unknown_in_unpaired_room) }
    }
}

spec fn Leads.has_surplus(self, line: Line, part: Part, lines: [Line], rooms: Rooms) -> Bool {
  if line.contents.form is :bundle and rooms.place_of(line) != whole_house {
    @has(line.side, :surplus_in_bundle(part.task)) or is_matched_in_full(line, part, lines, rooms)
  }
}

spec fn Leads.has_surpluses(self, line: Line, group: [Line], rooms: Rooms) -> Bool {
  every part in line.contents.parts { @has_surplus(line, part, group, rooms) }
}

pub spec fn Leads.has_lump_sums(self, group: [Line], rooms: Rooms) -> Bool {
  every line in group {
    if may_cover_more(line, group) { @has(line.side, :larger_lump_sum_in(rooms.place_of(line))) }
  }
}

pub spec fn Leads.are_for(self, lines: [Line], rooms: Rooms) -> Bool {
  every line in lines {
    every part in line.contents.parts {
      if is_answered(line, part.task, lines, rooms) {
        @has_surplus(line, part, lines, rooms)
      } else {
        @has_unanswered(line, part.task, rooms)
      }
    }
  }
}

// The other side has no lead with this status that bears on the line.
spec fn Leads.have_none_for(self, line: Line, status: Status, rooms: Rooms) -> Bool {
  (other, place) = (line.side.other(), rooms.place_of(line))
  (every part in line.contents.parts {
    not @citations.has((other, :unanswered(part.task), status))
      and not @citations.has((other, :surplus_in_bundle(part.task), status))
  })
    and not @citations.has((other, :unknown_in(place), status))
    and not @citations.has((other, :unknown_in(whole_house), status))
    and not (place == whole_house and @citations.has((other, :unknown_anywhere, status)))
    and not (rooms.is_unpaired(line) and @citations.has((other, :unknown_in_unpaired_room, status)))
    and not @citations.has((other, :larger_lump_sum_in(place), status))
}

pub spec fn are_all_the_groups(all: [List<Line>], lines: [Line], rooms: Rooms) -> Bool {
  (every group in all { is_complete(group, lines, rooms) }) and every line in lines {
    meets_nothing(line, lines, rooms) or any group in all { group.has(line) }
  }
}

pub proof fn every_group_is_there(alignment: Alignment, lines: [Line], rooms: Rooms) {
  require every line: Line { alignment.count_of(line) == lines.count_of(line) }
  require every group in alignment.matched { is_complete(group, lines, rooms) }
  require every group in alignment.one_sided { groups.is_unmatched(group, lines, rooms) }
  claim are_all_the_groups(alignment.matched, lines, rooms)
}

proof fn a_group_is_enough(leads: Leads, all: [List<Line>], lines: [Line], rooms: Rooms) {
  require are_all_the_groups(all, lines, rooms)
  require every group in all {
    every line in group { leads.has_surpluses(line, group, rooms) }
  }

  claim every line in lines {
    every part in line.contents.parts {
      if is_answered(line, part.task, lines, rooms) { leads.has_surplus(line, part, lines, rooms) }
    }
  } by {
    if is_answered(line, part.task, lines, rooms) {
      if all.first_where(group => group.has(line)) is some(group) {
        if is_matched_in_full(line, part, group, rooms) and rooms.place_of(line) != whole_house {
          matched_in_its_group(line, part, group, lines, rooms)
        }
      }
    }
  }
}

// An answered bundle's group has all of that task that's in its room or in General.
proof fn matched_in_its_group(
  bundle: Line,
  part: Part,
  group: [Line],
  lines: [Line],
  rooms: Rooms,
) {
  require is_complete(group, lines, rooms), group.has(bundle), bundle.has_task(part.task)
  require rooms.place_of(bundle) != whole_house
  require is_answered(bundle, part.task, lines, rooms),
    is_matched_in_full(bundle, part, group, rooms)
  claim is_matched_in_full(bundle, part, lines, rooms)

  place = rooms.place_of(bundle)
  if lines.first_where(other => faces(bundle, other, rooms) and other.has_task(part.task))
      is some(answer) {
    prove every line in lines {
      if is_near(line, place, rooms) and line.has_task(part.task) { group.has(line) }
    }
  }

  prove every line in group { lines.has(line) }

  prove every scale: Scale {
    lines.sum(line => if is_near(line, place, rooms) {
      excess_of(line, bundle.side, part.task, scale)
    } else {
      0
    })
      == group.sum(line => if is_near(line, place, rooms) {
        excess_of(line, bundle.side, part.task, scale)
      } else {
        0
      })
  } by {
    only_the_group_counts(group, lines, line => if is_near(line, place, rooms) {
      excess_of(line, bundle.side, part.task, scale)
    } else {
      0
    })
  }
}

proof fn only_the_group_counts(group: [Line], lines: [Line], term: fn(Line) -> Int) {
  require every line in group { group.count_of(line) == lines.count_of(line) }
  require every line in lines { group.has(line) or term(line) == 0 }
  claim lines.sum(term) == group.sum(term)

  members = lines.filter(line => group.has(line))
  permutation_sum(members, group, term)
}

spec fn lines_in(place: Str, group: [Line], rooms: Rooms) -> [Line] {
  group.filter(line => rooms.place_of(line) == place)
}

spec fn are_tallies_of(by_room: ByRoom, group: [Line], rooms: Rooms) -> Bool {
  every place, tallies in by_room {
    every task: Text {
      tally_in(tallies, task).adds_up(lines_in(place, group, rooms), task)
    }
  }
}

spec fn rooms_fit(by_room: ByRoom, scale: Scale) -> Bool {
  every _, tallies in by_room {
    every _, room in tallies { room.fits(scale) }
  }
}

// Whatever matches the pool matches the room's.
spec fn stands_for(pool: Tally, room: Tally, side: Side, by_room: ByRoom) -> Bool {
  (if room.has(side) { pool.has(side) })
    and (every scale: Scale {
      if rooms_fit(by_room, scale) { pool.fits(scale) }
    })
    and every unit: Text {
      if pool.is_in(unit) {
        room.is_in(unit) and every scale: Scale {
          if rooms_fit(by_room, scale) { pool.excess(side, scale) >= room.excess(side, scale) }
        }
      }
    }
}

spec fn are_sound(pools: Pools, by_room: ByRoom) -> Bool {
  every key, pool in pools { stands_for(pool, Tally {}, key.0, by_room) }
}

spec fn have_grown(pools: Pools, before: Pools, by_room: ByRoom) -> Bool {
  every key, had in before {
    pools.get(key) is some(pool) and stands_for(pool, had, key.0, by_room)
  }
}

spec fn is_pooled(room: Tally, side: Side, task: Text, pools: Pools, by_room: ByRoom) -> Bool {
  if room.may_have_more(side) returns has_more and has_more {
    pools.get((side, task)) is some(pool) and stands_for(pool, room, side, by_room)
  }
}

spec fn are_pooled(tallies: Map<Text, Tally>, pools: Pools, by_room: ByRoom) -> Bool {
  every task, room in tallies {
    every side: Side { is_pooled(room, side, task, pools, by_room) }
  }
}

proof fn a_pool_grows(
  before: Pools,
  after: Pools,
  room: Tally,
  side: Side,
  task: Text,
  by_room: ByRoom,
) {
  require are_sound(before, by_room), stands_for(room, Tally {}, side, by_room)
  require after.get((side, task)) is some(pool)
    and pool.is_sum_of(before.get((side, task)) else Tally {}, room)
  require every key: (Side, Text) { key == (side, task) or after.get(key) == before.get(key) }
  claim are_sound(after, by_room) and have_grown(after, before, by_room)
  claim stands_for(after[(side, task)], room, side, by_room)
}

proof fn nothing_is_spare(
  bundle: Line,
  part: Part,
  to_match: Tally,
  general: Tally,
  both: Tally,
  by_room: ByRoom,
  group: [Line],
  rooms: Rooms,
) {
  require group.has(bundle), bundle.contents.parts.has(part), rooms.place_of(bundle) != whole_house
  require are_tallies_of(by_room, group, rooms),
    general.adds_up(lines_in(whole_house, group, rooms), part.task)
  require by_room.get(rooms.place_of(bundle)) is some(tallies)
    and stands_for(to_match, tally_in(tallies, part.task), bundle.side, by_room)
  require both.is_sum_of(to_match, general), not both.may_have_more(bundle.side)
  require not part.counts_bundles
  claim is_matched_in_full(bundle, part, group, rooms)

  (place, side, task) = (rooms.place_of(bundle), bundle.side, part.task)
  (here, everywhere) = (lines_in(place, group, rooms), lines_in(whole_house, group, rooms))
  room = tally_in(by_room[place], task)
  prove room.adds_up(here, task)
  prove here.has(bundle) and bundle.has_task(task)
  prove room.has(side) and both.has(side)
  if both.extent(side) is :measured(own) {
    prove both.is_in(own.unit)
    prove to_match.is_in(own.unit) and general.is_in(own.unit) and room.is_in(own.unit)
    prove every line in group {
      if is_near(line, place, rooms) { are_in(line.contents.parts, task, own.unit) }
    } by {
      prove here.has(line) or everywhere.has(line)
    }

    prove part.measure is some(measure) and measure.unit == own.unit
    prove every scale: Scale {
      if all_fit(group, scale) {
        group.sum(line => if is_near(line, place, rooms) {
          excess_of(line, side, task, scale)
        } else {
          0
        }) <= 0
      }
    } by {
      every_room_fits(by_room, group, rooms, scale)
      prove all_fit(here, scale) and all_fit(everywhere, scale)
      prove to_match.fits(scale) and general.fits(scale) and both.fits(scale)
      prove both.excess(side, scale) <= 0
      prove room.excess(side, scale) + general.excess(side, scale) <= 0
      prove room.excess(side, scale) == here.sum(line => excess_of(line, side, task, scale))
      prove general.excess(side, scale)
        == everywhere.sum(line => excess_of(line, side, task, scale))
      near_is_here_or_general(place, group, rooms, line => excess_of(line, side, task, scale))
    }
  }
}

proof fn near_is_here_or_general(place: Str, group: [Line], rooms: Rooms, term: fn(Line) -> Int) {
  require place != whole_house
  claim group.sum(line => if is_near(line, place, rooms) { term(line) } else { 0 })
    == lines_in(place, group, rooms).sum(term) + lines_in(whole_house, group, rooms).sum(term)
}

proof fn every_room_fits(by_room: ByRoom, group: [Line], rooms: Rooms, scale: Scale) {
  require are_tallies_of(by_room, group, rooms), all_fit(group, scale)
  claim rooms_fit(by_room, scale)

  prove every place, tallies in by_room {
    every task, room in tallies { room.fits(scale) }
  } by {
    prove all_fit(lines_in(place, group, rooms), scale)
    prove tally_in(tallies, task).adds_up(lines_in(place, group, rooms), task)
  }
}
