// Forms groups of comparable work. Two lines meet if they're in opposite estimates, share a task,
// and are in the same room or either is for the whole house. A group is all the lines that are
// linked by meeting.
import graph { UnionFind }
import ./estimate { Line, Side, exact_gap, whole_house }
import ./rooms { Rooms }

// A task of one estimate in one place, or in any place if that's none.
type Entry { side: Side, place: Text?, task: Text }

// The position of a line that has each entry.
pub type Index { positions: Map<Entry, Size> }

pub fn Index.new(lines: [Line], rooms: Rooms) -> Index {
  var positions = Map<Entry, Size>()
  for at, line in lines {
    for part in line.contents.parts {
      positions[Entry { side: line.side, place: rooms.place_of(line), task: part.task }] = at
      positions[Entry { side: line.side, place: none, task: part.task }] = at
    }
  }

  Index { positions }
}

// Returns the positions of some lines that `line` meets over this task, and is empty only if there
// are none. The others are reached through those, so a group needs no link for every pair.
pub fn Index.counterparts(self, line: Line, task: Str, rooms: Rooms) -> List<Size> {
  side = line.side.other()
  place = rooms.place_of(line)
  here: Text? = if place == whole_house { none } else { place }
  var found = List<Size>()
  if @positions.get(Entry { side, place: here, task }) is some(at) { found.push(at) }
  if @positions.get(Entry { side, place: whole_house, task }) is some(at) { found.push(at) }
  found
}

// Each group has lines from both estimates. A line that meets no other is alone.
pub data Alignment { groups: List<List<Line>>, alone: List<Line> }

pub fn align(lines: [Line], index: Index, rooms: Rooms) -> Alignment {
  claim result.groups.sum(group => exact_gap(group)) + exact_gap(result.alone) == exact_gap(lines)

  labels = group_labels(lines, index, rooms)
  var groups = Map<Size, List<Line>>(), alone = List<Line>()
  for at, line in lines {
    if line.contents.parts.all(part => index.counterparts(line, part.task, rooms).is_empty()) {
      alone.push(line)
    } else {
      groups.get_or_insert(labels[at], []).push(line)
    }
  }

  Alignment { groups: groups.values(), alone }
}

// Returns a number for each line, which is the same for the lines of one group.
fn group_labels(lines: [Line], index: Index, rooms: Rooms) -> List<Size> {
  var linked = UnionFind()
  for at, line in lines {
    for part in line.contents.parts {
      for other in index.counterparts(line, part.task, rooms) { _ = linked.union(at, other) }
    }
  }

  linked.labels(lines.size)
}
