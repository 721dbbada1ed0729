// Why lines that meet end up in one group, though each is linked to only two others per task.
part of groups

// The position is one of the line's counterparts for the task.
spec fn Index.leads_to(self, at: Size, line: Line, task: Str, rooms: Rooms) -> Bool {
  side = line.side.other()
  place = rooms.place_of(line)
  here: Text? = if place == whole_house { none } else { place }
  @positions.get(Entry { side, place: here, task }) == at
    or @positions.get(Entry { side, place: whole_house, task }) == at
}

spec fn are_joined(linked: UnionFind, a: Int, b: Int) -> Bool {
  linked.smallest_in_set(a) == linked.smallest_in_set(b)
}

spec fn only_joins(before: UnionFind, after: UnionFind) -> Bool {
  every a: Size {
    every b: Size {
      if are_joined(before, a, b) { are_joined(after, a, b) }
    }
  }
}

spec fn is_linked_by(
  task: Str,
  linked: UnionFind,
  at: Int,
  line: Line,
  index: Index,
  rooms: Rooms,
) -> Bool {
  every other: Size {
    if index.leads_to(other, line, task, rooms) { are_joined(linked, at, other) }
  }
}

spec fn is_linked(linked: UnionFind, at: Int, line: Line, index: Index, rooms: Rooms) -> Bool {
  every part in line.contents.parts { is_linked_by(part.task, linked, at, line, index, rooms) }
}

spec fn keeps_together(labels: [Size], lines: [Line], rooms: Rooms) -> Bool {
  labels.size == lines.size and every a, line in lines {
    every b, other in lines {
      if meets(line, other, rooms) { labels[a] == labels[b] }
    }
  }
}

// The second line leads to one that's in the first one's place, and that leads where the first
// does.
proof fn joined_through_the_index(
  linked: UnionFind,
  a: Size,
  b: Size,
  task: Str,
  lines: [Line],
  index: Index,
  rooms: Rooms,
) {
  require index.is_for(lines, rooms), a < lines.size, b < lines.size
  require every at, line in lines { is_linked(linked, at, line, index, rooms) }
  require lines[a].side != lines[b].side, lines[a].has_task(task), lines[b].has_task(task)
  require rooms.place_of(lines[a]) == whole_house
    or rooms.place_of(lines[a]) == rooms.place_of(lines[b])
  claim are_joined(linked, a, b)

  place = rooms.place_of(lines[a])
  here: Text? = if place == whole_house { none } else { place }
  own = Entry { side: lines[a].side, place, task }
  theirs = Entry { side: lines[b].side, place: here, task }
  neighbor = index.positions[own]
  target = index.positions[theirs]
  prove index.leads_to(neighbor, lines[b], task, rooms)
    and is_linked_by(task, linked, b, lines[b], index, rooms)
  prove index.leads_to(target, lines[a], task, rooms)
    and is_linked_by(task, linked, a, lines[a], index, rooms)
  prove index.leads_to(target, lines[neighbor], task, rooms)
    and is_linked_by(task, linked, neighbor, lines[neighbor], index, rooms)
}

proof fn lines_that_meet_are_joined(
  linked: UnionFind,
  a: Size,
  b: Size,
  lines: [Line],
  index: Index,
  rooms: Rooms,
) {
  require index.is_for(lines, rooms), a < lines.size, b < lines.size
  require every at, line in lines { is_linked(linked, at, line, index, rooms) }
  require meets(lines[a], lines[b], rooms)
  claim are_joined(linked, a, b)

  if lines[a].contents.parts.first_where(part => lines[b].has_task(part.task)) is some(part) {
    if rooms.place_of(lines[b]) == whole_house {
      joined_through_the_index(linked, b, a, part.task, lines, index, rooms)
    } else {
      joined_through_the_index(linked, a, b, part.task, lines, index, rooms)
    }
  }
}

// The line meets another, and has this label wherever it's written.
spec fn has_label(line: Line, label: Size, labels: [Size], lines: [Line], rooms: Rooms) -> Bool {
  lines.has(line) and not meets_nothing(line, lines, rooms) and every at, same in lines {
    if same == line { labels.get(at) == label }
  }
}

// Each of the first lines that meets another is under its label, and nothing else is.
spec fn is_sorted_by_label(
  groups: Map<Size, List<Line>>,
  done: Int,
  labels: [Size],
  lines: [Line],
  rooms: Rooms,
) -> Bool {
  opaque
  0 <= done <= lines.size
    and labels.size == lines.size
    and every label, group in groups {
      group.size > 0 and every member in group {
        has_label(member, label, labels, lines, rooms)
          and group.count_of(member) == lines[..done].count_of(member)
      }
    }
    and every at in 0..done {
      meets_nothing(lines[at], lines, rooms)
        or (groups.get(labels[at]) is some(group) and group.has(lines[at]))
    }
}

proof fn lone_line_is_in_no_group(
  groups: Map<Size, List<Line>>,
  at: Size,
  labels: [Size],
  lines: [Line],
  rooms: Rooms,
) {
  require at < lines.size, meets_nothing(lines[at], lines, rooms)
  require is_sorted_by_label(groups, at, labels, lines, rooms)
  claim is_sorted_by_label(groups, at + 1, labels, lines, rooms)
}

proof fn line_joins_its_group(
  before: Map<Size, List<Line>>,
  after: Map<Size, List<Line>>,
  at: Size,
  labels: [Size],
  lines: [Line],
  rooms: Rooms,
) {
  require at < lines.size,
    not meets_nothing(lines[at], lines, rooms),
    keeps_together(labels, lines, rooms)
  require is_sorted_by_label(before, at, labels, lines, rooms)
  require after.get(labels[at]) is some(group)
    and group == (before.get(labels[at]) else []) + [lines[at]]
  require every label: Size { label == labels[at] or after.get(label) == before.get(label) }
  claim is_sorted_by_label(after, at + 1, labels, lines, rooms)

  prove has_label(lines[at], labels[at], labels, lines, rooms)

  had = before.get(labels[at]) else []
  prove had.count_of(lines[at]) == lines[..at].count_of(lines[at])

  prove lines[..at + 1] == lines[..at] + [lines[at]]
}

proof fn groups_are_complete(
  groups: Map<Size, List<Line>>,
  labels: [Size],
  lines: [Line],
  rooms: Rooms,
) {
  require keeps_together(labels, lines, rooms),
    is_sorted_by_label(groups, lines.size, labels, lines, rooms)
  claim every group in groups.values() { group.size > 0 and is_complete(group, lines, rooms) }
  claim every group in groups.values() {
    every line in group { not meets_nothing(line, lines, rooms) }
  }
}
