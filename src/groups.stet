// Forms groups of comparable work. Two lines meet if they're in opposite estimates, share a task,
// and are in the same room or either is for the whole house. A group is all the lines that are
// linked by meeting.
import graph { UnionFind }
import ./catalog { whole_house }
import ./estimate { Line, Side, exact_total }
import ./rooms { Rooms }

part proofs/groups

spec fn are_near(line: Line, other: Line, rooms: Rooms) -> Bool {
  rooms.place_of(line) == rooms.place_of(other)
    or rooms.place_of(line) == whole_house
    or rooms.place_of(other) == whole_house
}

pub spec fn faces(line: Line, other: Line, rooms: Rooms) -> Bool {
  line.side != other.side and are_near(line, other, rooms)
}

pub spec fn meets(line: Line, other: Line, rooms: Rooms) -> Bool {
  faces(line, other, rooms) and any part in line.contents.parts { other.has_task(part.task) }
}

pub spec fn comes_off(deduction: Line, other: Line, rooms: Rooms) -> Bool {
  deduction.is_deduction()
    and deduction.side == other.side
    and are_near(deduction, other, rooms)
    and any part in deduction.contents.parts { other.has_task(part.task) }
}

pub spec fn belongs_with(line: Line, other: Line, rooms: Rooms) -> Bool {
  meets(line, other, rooms) or comes_off(line, other, rooms) or comes_off(other, line, rooms)
}

pub spec fn meets_nothing(line: Line, lines: [Line], rooms: Rooms) -> Bool {
  every other in lines { not meets(line, other, rooms) }
}

// The group has all that its lines meet, and any line that it has, it has as often as the
// estimates.
pub spec fn is_complete(group: [Line], lines: [Line], rooms: Rooms) -> Bool {
  every line in group {
    group.count_of(line) == lines.count_of(line) and every other in lines {
      if meets(line, other, rooms) { group.has(other) }
    }
  }
}

// A task of one estimate in one place, or in any place if that's none.
type Entry { side: Side, place: Text?, task: Text }

// The position of a line that has each entry.
pub type Index { positions: Map<Entry, Size> }

spec fn has_entry(line: Line, entry: Entry, rooms: Rooms) -> Bool {
  line.side == entry.side
    and line.has_task(entry.task)
    and (entry.place is none or entry.place == rooms.place_of(line))
}

spec fn Index.points_into(self, lines: [Line], rooms: Rooms) -> Bool {
  every entry, at in @positions { at < lines.size and has_entry(lines[at], entry, rooms) }
}

pub spec fn Index.is_for(self, lines: [Line], rooms: Rooms) -> Bool {
  @points_into(lines, rooms) and every line in lines { @lists(line, rooms) }
}

spec fn Index.lists(self, line: Line, rooms: Rooms) -> Bool {
  every part in line.contents.parts {
    @positions.has(Entry { side: line.side, place: rooms.place_of(line), task: part.task })
      and @positions.has(Entry { side: line.side, place: none, task: part.task })
  }
}

pub fn Index.new(lines: [Line], rooms: Rooms) -> Index {
  claim result.is_for(lines, rooms)

  var index = Index { positions: Map() }
  for at, line in lines { index.add(line, at, rooms) }

  index
}

fn Index.add(edit self, line: Line, at: Size, rooms: Rooms) {
  claim @lists(line, rooms)
  claim every entry: Entry {
    if (old self).positions.has(entry) { @positions.has(entry) }
  }

  claim every entry, position in @positions {
    (old self).positions.get(entry) == position
      or (position == at and has_entry(line, entry, rooms))
  }

  for part in line.contents.parts {
    @positions[Entry { side: line.side, place: rooms.place_of(line), task: part.task }] = at
    @positions[Entry { side: line.side, place: none, task: part.task }] = at
  }
}

// Returns the positions of some lines that `line` meets over this task, and is empty only if there
// are none. The others are reached through those, so a group needs no link for every pair.
pub fn Index.counterparts(self, line: Line, task: Str, rooms: Rooms) -> List<Size> {
  claim every at: Size { result.has(at) == @leads_to(at, line, task, rooms) }
  claim every lines: List<Line> {
    if @is_for(lines, rooms) and result.size > 0 {
      any other in lines { faces(line, other, rooms) and other.has_task(task) }
    }
  }

  side = line.side.other()
  place = rooms.place_of(line)
  here: Text? = if place == whole_house { none } else { place }
  var found = List<Size>()
  if @positions.get(Entry { side, place: here, task }) is some(at) { found.push(at) }
  if @positions.get(Entry { side, place: whole_house, task }) is some(at) { found.push(at) }
  found
}

fn Index.is_alone(self, line: Line, rooms: Rooms) -> Bool {
  claim if result {
    every other: Line {
      if @lists(other, rooms) { not meets(line, other, rooms) }
    }
  }

  claim every lines: List<Line> {
    if @is_for(lines, rooms) { result == meets_nothing(line, lines, rooms) }
  }

  line.contents.parts.all(part => @counterparts(line, part.task, rooms).is_empty())
}

// Each group has lines from both estimates. A line that meets no other is alone.
pub data Alignment { groups: List<List<Line>>, alone: List<Line> }

// The groups, and then each lone line as a group of its own.
pub fn Alignment.all(self) -> List<[Line]> {
  claim result.size == @groups.size + @alone.size
  claim every at, group in @groups { identical(result[at], group[..]) }
  claim every at, line in @alone { identical(result[@groups.size + at], [line][..]) }
  claim every side: Side {
    result.sum(group => exact_total(group, side))
      == @groups.sum(group => exact_total(group, side)) + exact_total(@alone, side)
  }

  @groups.map(group => group[..]) + List.filled_by(@alone.size, at => @alone[at..at + 1])
}

pub fn align(lines: [Line], index: Index, rooms: Rooms) -> Alignment {
  proved require index.is_for(lines, rooms)

  // Each line is in exactly one group, or else alone.
  claim every line: Line {
    result.groups.sum(group => group.count_of(line)) + result.alone.count_of(line)
      == lines.count_of(line)
  }

  // Lines that meet are never kept apart, and a line is alone just if it meets nothing.
  claim every group in result.groups { group.size > 0 and is_complete(group, lines, rooms) }
  claim every group in result.groups {
    every line in group { not meets_nothing(line, lines, rooms) }
  }

  claim every line in result.alone { meets_nothing(line, lines, rooms) }
  claim every side: Side {
    result.groups.sum(group => exact_total(group, side)) + exact_total(result.alone, side)
      == exact_total(lines, side)
  }

  labels = group_labels(lines, index, rooms)
  var groups = Map<Size, List<Line>>(), alone = List<Line>()
  for at, line in lines {
    invariant every one: Line {
      groups.values().sum(group => group.count_of(one)) + alone.count_of(one)
        == lines[..at].count_of(one)
    }

    invariant every side: Side {
      groups.values().sum(group => exact_total(group, side)) + exact_total(alone, side)
        == exact_total(lines[..at], side)
    }

    invariant every lone in alone { meets_nothing(lone, lines, rooms) }
    invariant is_sorted_by_label(groups, at, labels, lines, rooms)

    spec before = groups
    if index.is_alone(line, rooms) {
      alone.push(line)
      proof lone_line_is_in_no_group(groups, at, labels, lines, rooms)
    } else {
      groups.get_or_insert(labels[at], []).push(line)
      proof line_joins_its_group(before, groups, at, labels, lines, rooms)
    }
  }

  proof groups_are_complete(groups, labels, lines, rooms)
  Alignment { groups: groups.values(), alone }
}

// Returns a number for each line, which is the same for the lines of one group.
fn group_labels(lines: [Line], index: Index, rooms: Rooms) -> List<Size> {
  proved require index.is_for(lines, rooms)
  claim result.size == lines.size and keeps_together(result, lines, rooms)

  var linked = UnionFind()
  for at, line in lines { link(edit linked, at, line, index, rooms) }

  prove every a, line in lines {
    every b, other in lines {
      if meets(line, other, rooms) { are_joined(linked, a, b) }
    }
  } by {
    if meets(line, other, rooms) {
      lines_that_meet_are_joined(linked, a, b, lines, index, rooms)
    }
  }

  linked.labels(lines.size)
}

fn link(edit linked: UnionFind, at: Size, line: Line, index: Index, rooms: Rooms) {
  claim is_linked(linked, at, line, index, rooms) and only_joins(old linked, linked)

  for part in line.contents.parts {
    invariant only_joins(old linked, linked)

    spec before = linked
    counterparts = index.counterparts(line, part.task, rooms)
    for next, other in counterparts {
      invariant only_joins(before, linked)
      invariant every earlier in counterparts[..next] { are_joined(linked, at, earlier) }

      _ = linked.union(at, other)
    }
  }
}
