// Why lines that belong together end up in one group, though each is linked to only a few others.
part of groups

// The index gives this position for a line of this kind that has the task and is near the place.
spec fn Index.leads_to(self, at: Size, place: Str, kind: Kind, task: Str) -> Bool {
  here: Text? = if place == whole_house { none } else { place }
  @positions.get(Entry { kind, place: here, task }) == at
    or @positions.get(Entry { kind, place: whole_house, task }) == at
}

spec fn Index.links_by(self, task: Str, at: Size, line: Line, rooms: Rooms) -> Bool {
  place = rooms.place_of(line)
  @leads_to(at, place, :any_line(line.side.other()), task)
    or @leads_to(at, place, :deduction(line.side), task)
    or (line.is_deduction() and @leads_to(at, place, :any_line(line.side), task))
}

spec fn Index.links_to(self, at: Size, line: Line, rooms: Rooms) -> Bool {
  any part in line.contents.parts { @links_by(part.task, at, line, rooms) }
}

// Lines of these two kinds look for each other.
spec fn are_partners(first: Kind, second: Kind) -> Bool {
  match (first, second) {
    (:any_line(a), :any_line(b)) => a != b
    (:any_line(a), :deduction(b)) | (:deduction(a), :any_line(b)) => a == b
    else => false
  }
}

spec fn are_joined(linked: UnionFind, a: Int, b: Int) -> Bool {
  linked.smallest_in_set(a) == linked.smallest_in_set(b)
}

spec fn only_joins(before: UnionFind, after: UnionFind) -> Bool {
  every a: Size {
    every b: Size {
      if are_joined(before, a, b) { are_joined(after, a, b) }
    }
  }
}

spec fn is_linked(linked: UnionFind, at: Int, line: Line, index: Index, rooms: Rooms) -> Bool {
  every other: Size {
    if index.links_to(other, line, rooms) { are_joined(linked, at, other) }
  }
}

spec fn keeps_together(numbers: [Size], lines: [Line], rooms: Rooms) -> Bool {
  numbers.size == lines.size and every a, line in lines {
    every b, other in lines {
      if belongs_with(line, other, rooms) { numbers[a] == numbers[b] }
    }
  }
}

// The second line leads to one that's in the first one's place, and that leads where the first
// does.
proof fn joined_through_the_index(
  linked: UnionFind,
  a: Size,
  b: Size,
  kinds: (Kind, Kind),
  task: Str,
  lines: [Line],
  index: Index,
  rooms: Rooms,
) {
  require index.is_for(lines, rooms), a < lines.size, b < lines.size
  require every at, line in lines { is_linked(linked, at, line, index, rooms) }
  require is_of_kind(lines[a], kinds.0),
    is_of_kind(lines[b], kinds.1),
    are_partners(kinds.0, kinds.1)
  require lines[a].has_task(task), lines[b].has_task(task)
  require rooms.place_of(lines[a]) == whole_house
    or rooms.place_of(lines[a]) == rooms.place_of(lines[b])
  claim are_joined(linked, a, b)

  place = rooms.place_of(lines[a])
  here: Text? = if place == whole_house { none } else { place }
  neighbor = index.positions[Entry { kind: kinds.0, place, task }]
  target = index.positions[Entry { kind: kinds.1, place: here, task }]
  prove index.links_by(task, neighbor, lines[b], rooms)
    and index.links_to(neighbor, lines[b], rooms)
  prove index.links_by(task, target, lines[a], rooms) and index.links_to(target, lines[a], rooms)
  prove index.links_by(task, target, lines[neighbor], rooms)
    and index.links_to(target, lines[neighbor], rooms)
}

proof fn lines_that_belong_are_joined(
  linked: UnionFind,
  a: Size,
  b: Size,
  lines: [Line],
  index: Index,
  rooms: Rooms,
) {
  require index.is_for(lines, rooms), a < lines.size, b < lines.size
  require every at, line in lines { is_linked(linked, at, line, index, rooms) }
  require belongs_with(lines[a], lines[b], rooms)
  claim are_joined(linked, a, b)

  (first, second) = (lines[a].side, lines[b].side)
  kinds: (Kind, Kind) = if first != second {
    (:any_line(first), :any_line(second))
  } else if lines[a].is_deduction() {
    (:deduction(first), :any_line(second))
  } else {
    (:any_line(first), :deduction(second))
  }

  if lines[a].contents.parts.first_where(part => lines[b].has_task(part.task)) is some(part) {
    if rooms.place_of(lines[b]) == whole_house {
      joined_through_the_index(linked, b, a, (kinds.1, kinds.0), part.task, lines, index, rooms)
    } else {
      joined_through_the_index(linked, a, b, kinds, part.task, lines, index, rooms)
    }
  }
}

spec fn is_label_of(
  label: Label,
  line: Line,
  numbers: [Size],
  lines: [Line],
  rooms: Rooms,
) -> Bool {
  if any other in lines { belongs_with(line, other, rooms) } {
    label is :linked(number) and every at, same in lines {
      if same == line { numbers.get(at) == number }
    }
  } else {
    label == :alone((line.side, line.row))
  }
}

spec fn are_labels_of(labels: [Label], lines: [Line], rooms: Rooms) -> Bool {
  labels.size == lines.size and every a, line in lines {
    every b, other in lines {
      if labels[a] == labels[b] {
        (line.side == other.side and line.row == other.row)
          or any third in lines { belongs_with(line, third, rooms) }
      } else {
        line != other and not belongs_with(line, other, rooms)
      }
    }
  }
}

proof fn labels_follow_the_numbers(labels: [Label], numbers: [Size], lines: [Line], rooms: Rooms) {
  require keeps_together(numbers, lines, rooms), labels.size == lines.size
  require every at, label in labels { is_label_of(label, lines[at], numbers, lines, rooms) }
  claim are_labels_of(labels, lines, rooms)
}

// The line has this label wherever it's written.
spec fn has_label(line: Line, label: Label, labels: [Label], lines: [Line]) -> Bool {
  lines.has(line) and every at, same in lines {
    if same == line { labels.get(at) == label }
  }
}

// Each of the first lines is under its label, and nothing else is.
spec fn is_sorted_by_label(
  groups: Map<Label, List<Line>>,
  done: Int,
  labels: [Label],
  lines: [Line],
) -> Bool {
  opaque
  0 <= done <= lines.size
    and labels.size == lines.size
    and every label, group in groups {
      group.size > 0 and every member in group {
        has_label(member, label, labels, lines)
          and group.count_of(member) == lines[..done].count_of(member)
      }
    }
    and every at in 0..done {
      groups.get(labels[at]) is some(group) and group.has(lines[at])
    }
}

proof fn line_joins_its_group(
  before: Map<Label, List<Line>>,
  after: Map<Label, List<Line>>,
  at: Size,
  labels: [Label],
  lines: [Line],
  rooms: Rooms,
) {
  require at < lines.size, are_labels_of(labels, lines, rooms)
  require is_sorted_by_label(before, at, labels, lines)
  require after.get(labels[at]) is some(group)
    and group == (before.get(labels[at]) else []) + [lines[at]]
  require every label: Label { label == labels[at] or after.get(label) == before.get(label) }
  claim is_sorted_by_label(after, at + 1, labels, lines)

  prove has_label(lines[at], labels[at], labels, lines)

  had = before.get(labels[at]) else []
  prove had.count_of(lines[at]) == lines[..at].count_of(lines[at])

  prove lines[..at + 1] == lines[..at] + [lines[at]]
}

proof fn groups_are_complete(
  groups: Map<Label, List<Line>>,
  labels: [Label],
  lines: [Line],
  rooms: Rooms,
) {
  require are_labels_of(labels, lines, rooms), is_sorted_by_label(groups, lines.size, labels, lines)
  claim every group in groups.values() { group.size > 0 and is_complete(group, lines, rooms) }
  claim every group in groups.values() { leaves_lone_lines_alone(group, lines, rooms) }
}
