// Calling work omitted accuses the other side of leaving it out. This finds the reasons to hold
// back, for a group that only one estimate has.
import ./catalog { Part, whole_house }
import ./estimate { Line, LineId, Side, exact_total }
import ./fraction { Scale }
import ./groups { Alignment, Index, faces, is_complete, meets, meets_nothing }
import ./rooms { Rooms }
import ./tally { Tally, all_fit, are_in, excess_of, tally_in }

part proofs/doubts

// The other estimate has this task of the line's, in the same room or for the whole house.
pub spec fn is_answered(line: Line, task: Str, lines: [Line], rooms: Rooms) -> Bool {
  any other in lines { faces(line, other, rooms) and other.has_task(task) }
}

spec fn is_near(line: Line, place: Str, rooms: Rooms) -> Bool {
  rooms.place_of(line) == place or rooms.place_of(line) == whole_house
}

// In this place and General, every quantity of the task is stated, they're all in one unit, and the
// side's add up to no more than the other side's.
spec fn has_none_to_spare(
  side: Side,
  place: Str,
  task: Str,
  unit: Str,
  lines: [Line],
  rooms: Rooms,
) -> Bool {
  (every line in lines {
    if is_near(line, place, rooms) { are_in(line.contents.parts, task, unit) }
  })
    and every scale: Scale {
      if all_fit(lines, scale) {
        lines.sum(line => if is_near(line, place, rooms) {
          excess_of(line, side, task, scale)
        } else {
          0
        }) <= 0
      }
    }
}

spec fn is_matched_in_full(bundle: Line, part: Part, lines: [Line], rooms: Rooms) -> Bool {
  not part.counts_bundles
    and part.measure is some(measure)
    and has_none_to_spare(
      bundle.side,
      rooms.place_of(bundle),
      part.task,
      measure.unit,
      lines,
      rooms,
    )
}

// `other` may be the line's work under another room, or have some of it to spare in a bundle.
spec fn may_have_it_elsewhere(other: Line, line: Line, lines: [Line], rooms: Rooms) -> Bool {
  any part in other.contents.parts {
    line.has_task(part.task)
      and (not is_answered(other, part.task, lines, rooms)
        or (other.contents.form is :bundle and not is_matched_in_full(other, part, lines, rooms)))
  }
}

// `other` isn't in the catalog, nothing answers it, and it may be in the line's room.
spec fn may_have_it_in_other_words(other: Line, line: Line, lines: [Line], rooms: Rooms) -> Bool {
  other.contents.form is :unknown
    and (faces(line, other, rooms) or (rooms.is_unpaired(line) and rooms.is_unpaired(other)))
    and any part in other.contents.parts { not is_answered(other, part.task, lines, rooms) }
}

pub spec fn may_have_it(other: Line, line: Line, lines: [Line], rooms: Rooms) -> Bool {
  other.side != line.side
    and (may_have_it_elsewhere(other, line, lines, rooms)
      or may_have_it_in_other_words(other, line, lines, rooms))
}

spec fn is_let_off(line: Line, settled: Set<LineId>) -> Bool {
  line.contents.form is not :bundle and settled.has((line.side, line.row))
}

pub spec fn is_beyond_doubt(line: Line, lines: [Line], rooms: Rooms, settled: Set<LineId>) -> Bool {
  line.contents.form is not :unknown and every other in lines {
    if may_have_it(other, line, lines, rooms) { is_let_off(other, settled) }
  }
}

// The line is a lump sum that isn't in the catalog. It's matched, and its side comes to more.
spec fn may_cover_more(line: Line, group: [Line]) -> Bool {
  line.pricing is :lump_sum
    and line.contents.form is :unknown
    and (any other in group { other.side != line.side })
    and exact_total(group, line.side) > exact_total(group, line.side.other())
}

// The other side has such a lump sum in this group, in the line's own room.
pub spec fn may_be_in_a_lump_sum(line: Line, group: [Line], rooms: Rooms) -> Bool {
  any other in group {
    other.side != line.side
      and rooms.place_of(other) == rooms.place_of(line)
      and may_cover_more(other, group)
  }
}

// The line in the other estimate that may cover the work.
pub data Citation { side: Side, row: Size, room: Text, description: Text }

fn cite(line: Line) -> Citation {
  Citation { side: line.side, row: line.row, room: line.room, description: line.description }
}

pub type Doubt =
  | deducts_too_much
  | not_in_catalog
  | in_other_room(Citation)
  | near_unknown_work(Citation)

// Work in one estimate that the other doesn't answer, or not in full.
type Lead =
  | unanswered(task: Text)
  | surplus_in_bundle(task: Text)
  | unknown_in(place: Text)
  | unknown_anywhere
  | unknown_in_unpaired_room
  | larger_lump_sum_in(place: Text)

type ByRoom = Map<Text, Map<Text, Tally>>
type Pools = Map<(Side, Text), Tally>

type Status = open | settled

// A settled line gives no lead, unless it's a bundle or a larger lump sum. What's agreed for those
// may already pay for the work, which is never called omitted (rule 2 in NOTES.md).
pub type Leads {
  pub readonly settled: Set<LineId>,
  citations: Map<(Side, Lead, Status), Citation> = Map(),
}

pub fn Leads.new(
  lines: [Line],
  groups: [List<Line>],
  index: Index,
  rooms: Rooms,
  take settled: Set<LineId>,
) -> Leads {
  proved require index.is_for(lines, rooms), are_all_the_groups(groups, lines, rooms)
  claim result.are_for(lines, rooms) and identical(result.settled, old settled)
  claim every group in groups { result.has_lump_sums(group, rooms) }

  var leads = Leads { settled }
  for at, line in lines {
    invariant every done in lines[..at] {
      every part in done.contents.parts {
        is_answered(done, part.task, lines, rooms) or leads.has_unanswered(done, part.task, rooms)
      }
    }

    spec before = leads
    for next, part in line.contents.parts {
      invariant leads.keeps(before)
      invariant every done in line.contents.parts[..next] {
        is_answered(line, done.task, lines, rooms) or leads.has_unanswered(line, done.task, rooms)
      }

      if not index.answers(line, part.task, rooms) { leads.add_unanswered(line, part.task, rooms) }
    }
  }

  spec unanswered = leads
  for at, group in groups {
    invariant leads.keeps(unanswered)
    invariant every done in groups[..at] {
      every line in done { leads.has_surpluses(line, done, rooms) }
    }

    invariant every done in groups[..at] { leads.has_lump_sums(done, rooms) }

    leads.add_surpluses(group, rooms)
    leads.add_lump_sums(group, rooms)
  }

  proof a_group_is_enough(leads, groups, lines, rooms)
  leads
}

fn Leads.add(edit self, line: Line, lead: Lead) {
  claim @has(line.side, lead) and @keeps(old self)

  status = @status_of(line)
  @citations[(line.side, lead, status)] = cite(line)
}

fn Leads.status_of(self, line: Line) -> Status {
  if @settled.has(line.id()) { :settled } else { :open }
}

fn Leads.add_unanswered(edit self, line: Line, task: Str, rooms: Rooms) {
  claim @has_unanswered(line, task, rooms) and @keeps(old self)

  if @status_of(line) is :settled and line.contents.form is not :bundle { return }

  @add(line, :unanswered(task))
  if line.contents.form is not :unknown { return }
  @add(line, :unknown_in(rooms.place_of(line)))
  @add(line, :unknown_anywhere)
  if rooms.is_unpaired(line) { @add(line, :unknown_in_unpaired_room) }
}

// A roof that's bundled on one side may be written a slope at a time on the other, and only one of
// the slopes is then paired with it.
fn Leads.add_surpluses(edit self, group: [Line], rooms: Rooms) {
  claim @keeps(old self) and every line in group { @has_surpluses(line, group, rooms) }

  // General can join several rooms into one group, but they don't match each other's work.
  var by_room = tallies_by_room(group, rooms)
  general = by_room.swap_remove(whole_house) else Map()
  prove are_tallies_of(by_room, group, rooms)
  prove every task: Text {
    tally_in(general, task).adds_up(lines_in(whole_house, group, rooms), task)
  }

  prove every line in group {
    by_room.has(rooms.place_of(line)) == (rooms.place_of(line) != whole_house)
  }

  pools = pool_surpluses(by_room)
  for at, line in group {
    invariant @keeps(old self) and every done in group[..at] { @has_surpluses(done, group, rooms) }

    if line.contents.form is not :bundle { continue }

    // A bundle for the whole house meets its tasks wherever they are, so it leaves none alone.
    tallies = by_room.get(rooms.place_of(line)) else continue
    spec before = self
    for next, part in line.contents.parts {
      invariant @keeps(before)
      invariant every done in line.contents.parts[..next] {
        @has(line.side, :surplus_in_bundle(done.task))
          or is_matched_in_full(line, done, group, rooms)
      }

      room = tallies[part.task]
      to_match = if room.may_have_more(line.side) { pools[(line.side, part.task)] } else { room }
      prove stands_for(to_match, room, line.side, by_room)
      with_general = to_match.plus(general.get(part.task) else Tally {})
      if part.counts_bundles or with_general.may_have_more(line.side) {
        @add(line, :surplus_in_bundle(part.task))
      } else {
        proof nothing_is_spare(
          line,
          part,
          to_match,
          tally_in(general, part.task),
          with_general,
          by_room,
          group,
          rooms,
        )
      }
    }
  }
}

// "Repairs" on both sides needn't be the same repairs. The side that comes to more may have put
// work in its lump sum that the other side itemizes.
fn Leads.add_lump_sums(edit self, group: [Line], rooms: Rooms) {
  claim @keeps(old self) and @has_lump_sums(group, rooms)

  if not group.any(line => is_unknown_lump_sum(line)) { return }

  totals = Side.all.map(side => estimate.total_of(group, side))
  for line in group {
    if is_unknown_lump_sum(line) and totals[Int(line.side)] > totals[Int(line.side.other())] {
      @add(line, :larger_lump_sum_in(rooms.place_of(line)))
    }
  }
}

fn is_unknown_lump_sum(line: Line) -> Bool {
  line.pricing is :lump_sum and line.contents.form is :unknown
}

fn tallies_by_room(group: [Line], rooms: Rooms) -> ByRoom {
  claim are_tallies_of(result, group, rooms)
  claim every line in group { result.has(rooms.place_of(line)) }

  var by_room = ByRoom()
  for place, lines in group.group_by(line => rooms.place_of(line)) {
    invariant are_tallies_of(by_room, group, rooms)

    prove identical(lines, lines_in(place, group, rooms))
    by_room[place] = tally.by_task(lines)
  }

  by_room
}

// Adds up the rooms where a side may have more of a task, since the other side's work under General
// has to match all of them.
fn pool_surpluses(by_room: ByRoom) -> Pools {
  claim every _, tallies in by_room { are_pooled(tallies, result, by_room) }

  var pools = Pools()
  for _, tallies in by_room {
    invariant every place, done in by_room { _rest.has(place) or are_pooled(done, pools, by_room) }

    spec before_room = pools
    for task, room in tallies {
      invariant are_sound(pools, by_room) and have_grown(pools, before_room, by_room)
      invariant every name, done in tallies {
        _rest.has(name) or every side: Side { is_pooled(done, side, name, pools, by_room) }
      }

      spec before_task = pools
      for at, side in Side.all {
        invariant are_sound(pools, by_room) and have_grown(pools, before_task, by_room)
        invariant every done in Side.all[..at] { is_pooled(room, done, task, pools, by_room) }

        if not room.may_have_more(side) { continue }
        spec before = pools
        edit pool = pools.get_or_insert((side, task), Tally {})
        pool = pool.plus(room)
        proof a_pool_grows(before, pools, room, side, task, by_room)
      }
    }
  }

  pools
}

// There's no reason to doubt the group, in any estimates and lump sums that these leads are for.
pub spec fn Leads.leave_no_doubt(self, group: [Line], rooms: Rooms) -> Bool {
  (every lines: List<Line> {
    every line in group {
      if @are_for(lines, rooms) and meets_nothing(line, lines, rooms) {
        is_beyond_doubt(line, lines, rooms, @settled)
      }
    }
  })
    and every other: List<Line> {
      if @has_lump_sums(other, rooms) {
        every line in group { not may_be_in_a_lump_sum(line, other, rooms) }
      }
    }
}

pub fn Leads.doubt_about(self, group: [Line], rooms: Rooms) -> Doubt? {
  claim if result is none { @leave_no_doubt(group, rooms) }

  if deducts_too_much(group) { return :deducts_too_much }
  @first_doubt(:open, group, rooms) else @first_doubt(:settled, group, rooms)
}

// The deductions of some task come to more than its work, in a group that one side has. A credit
// isn't work.
fn deducts_too_much(group: [Line]) -> Bool {
  deductions = group.filter(line => line.is_deduction())
  side = deductions.first()?.side else return false
  work = tally.by_task(group.filter(line => not line.is_deduction() and not line.is_credit()))
  deducted = deductions.flat_map(line => line.contents.parts).group_by(part => part.task)
  deducted.any((task, parts) => {
    counts = work.get(task) else Tally {}
    counts.share(side).extent.is_overdrawn_by(parts)
  })
}

fn Leads.first_doubt(self, status: Status, group: [Line], rooms: Rooms) -> Doubt? {
  claim if result is none {
    every line in group {
      line.contents.form is not :unknown and @have_none_for(line, status, rooms)
    }
  }

  for line in group {
    if @doubt_from(status, line, rooms) is some(doubt) { return doubt }
  }

  none
}

fn Leads.doubt_from(self, status: Status, line: Line, rooms: Rooms) -> Doubt? {
  claim if result is none {
    line.contents.form is not :unknown and @have_none_for(line, status, rooms)
  }

  other = line.side.other()
  for part in line.contents.parts {
    if @citations.get((other, :unanswered(part.task), status)) is some(found) {
      return :in_other_room(found)
    }

    if @citations.get((other, :surplus_in_bundle(part.task), status)) is some(found) {
      return :in_other_room(found)
    }
  }

  if line.contents.form is :unknown { return :not_in_catalog }

  place = rooms.place_of(line)
  var nearby: List<Lead> = [:unknown_in(place), :unknown_in(whole_house)]
  if place == whole_house { nearby.push(:unknown_anywhere) }
  if rooms.is_unpaired(line) { nearby.push(:unknown_in_unpaired_room) }
  nearby.push(:larger_lump_sum_in(place))
  for lead in nearby {
    if @citations.get((other, lead, status)) is some(found) { return :near_unknown_work(found) }
  }

  none
}
