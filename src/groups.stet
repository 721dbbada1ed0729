// Forms groups of comparable work. Two lines meet if they're in opposite estimates, share a task,
// and are in the same room or either is for the whole house. A group is all the lines that are
// linked by meeting.
import graph { UnionFind }
import ./catalog { whole_house }
import ./estimate { Line, Side, exact_gap }
import ./rooms { Rooms }

pub spec fn meets(line: Line, other: Line, rooms: Rooms) -> Bool {
  line.side != other.side
    and (rooms.place_of(line) == rooms.place_of(other)
      or rooms.place_of(line) == whole_house
      or rooms.place_of(other) == whole_house)
    and any part in line.contents.parts {
      other.contents.parts.any(theirs => theirs.task == part.task)
    }
}

pub spec fn meets_nothing(line: Line, lines: [Line], rooms: Rooms) -> Bool {
  every other in lines { not meets(line, other, rooms) }
}

// A task of one estimate in one place, or in any place if that's none.
type Entry { side: Side, place: Text?, task: Text }

// The position of a line that has each entry.
pub type Index { positions: Map<Entry, Size> }

pub spec fn Index.lists(self, line: Line, rooms: Rooms) -> Bool {
  every part in line.contents.parts {
    @positions.has(Entry { side: line.side, place: rooms.place_of(line), task: part.task })
      and @positions.has(Entry { side: line.side, place: none, task: part.task })
  }
}

pub fn Index.new(lines: [Line], rooms: Rooms) -> Index {
  claim every line in lines { result.lists(line, rooms) }

  var index = Index { positions: Map() }
  for at, line in lines { index.add(line, at, rooms) }

  index
}

fn Index.add(edit self, line: Line, at: Size, rooms: Rooms) {
  claim @lists(line, rooms)
  claim every entry: Entry {
    if (old self).positions.has(entry) { @positions.has(entry) }
  }

  for part in line.contents.parts {
    @positions[Entry { side: line.side, place: rooms.place_of(line), task: part.task }] = at
    @positions[Entry { side: line.side, place: none, task: part.task }] = at
  }
}

// Returns the positions of some lines that `line` meets over this task, and is empty only if there
// are none. The others are reached through those, so a group needs no link for every pair.
pub fn Index.counterparts(self, line: Line, task: Str, rooms: Rooms) -> List<Size> {
  side = line.side.other()
  place = rooms.place_of(line)
  here: Text? = if place == whole_house { none } else { place }
  var found = List<Size>()
  if @positions.get(Entry { side, place: here, task }) is some(at) { found.push(at) }
  if @positions.get(Entry { side, place: whole_house, task }) is some(at) { found.push(at) }
  found
}

fn Index.is_alone(self, line: Line, rooms: Rooms) -> Bool {
  claim if result {
    every other: Line {
      if @lists(other, rooms) { not meets(line, other, rooms) }
    }
  }

  line.contents.parts.all(part => @counterparts(line, part.task, rooms).is_empty())
}

// Each group has lines from both estimates. A line that meets no other is alone.
pub data Alignment { groups: List<List<Line>>, alone: List<Line> }

pub fn align(lines: [Line], index: Index, rooms: Rooms) -> Alignment {
  proved require every line in lines { index.lists(line, rooms) }
  claim every line in result.alone { meets_nothing(line, lines, rooms) }
  claim result.groups.sum(group => exact_gap(group)) + exact_gap(result.alone) == exact_gap(lines)

  labels = group_labels(lines, index, rooms)
  var groups = Map<Size, List<Line>>(), alone = List<Line>()
  for at, line in lines {
    if index.is_alone(line, rooms) {
      alone.push(line)
    } else {
      groups.get_or_insert(labels[at], []).push(line)
    }
  }

  Alignment { groups: groups.values(), alone }
}

// Returns a number for each line, which is the same for the lines of one group.
fn group_labels(lines: [Line], index: Index, rooms: Rooms) -> List<Size> {
  var linked = UnionFind()
  for at, line in lines {
    for part in line.contents.parts {
      for other in index.counterparts(line, part.task, rooms) { _ = linked.union(at, other) }
    }
  }

  linked.labels(lines.size)
}
