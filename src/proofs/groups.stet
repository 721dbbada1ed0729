// Why lines that belong together end up in one group, though each is linked to only a few others.
part of groups

spec fn is_of_kind(line: Line, kind: Kind) -> Bool {
  kind == :any_line(line.side) or (kind == :deduction(line.side) and line.is_deduction())
}

spec fn has_entry(line: Line, entry: Entry, rooms: Rooms) -> Bool {
  is_of_kind(line, entry.kind)
    and line.has_task(entry.task)
    and (entry.place is none or entry.place == rooms.place_of(line))
}

spec fn Index.points_into(self, lines: [Line], rooms: Rooms) -> Bool {
  every entry, at in @positions { at < lines.size and has_entry(lines[at], entry, rooms) }
}

pub spec fn Index.is_for(self, lines: [Line], rooms: Rooms) -> Bool {
  @points_into(lines, rooms) and every line in lines { @lists(line, rooms) }
}

spec fn Index.lists(self, line: Line, rooms: Rooms) -> Bool {
  @lists_as(:any_line(line.side), line, rooms)
    and if line.is_deduction() { @lists_as(:deduction(line.side), line, rooms) }
}

spec fn Index.lists_as(self, kind: Kind, line: Line, rooms: Rooms) -> Bool {
  every part in line.contents.parts {
    @positions.has(Entry { kind, place: rooms.place_of(line), task: part.task })
      and @positions.has(Entry { kind, place: none, task: part.task })
  }
}

// The index gives this position for a line of this kind that has the task and is near the place.
spec fn Index.leads_to(self, at: Size, place: Str, kind: Kind, task: Str) -> Bool {
  here: Text? = if place == whole_house { none } else { place }
  @positions.get(Entry { kind, place: here, task }) == at
    or @positions.get(Entry { kind, place: whole_house, task }) == at
}

spec fn Index.links_by(self, task: Str, at: Size, line: Line, rooms: Rooms) -> Bool {
  place = rooms.place_of(line)
  @leads_to(at, place, :any_line(line.side.other()), task)
    or @leads_to(at, place, :deduction(line.side), task)
    or (line.is_deduction() and @leads_to(at, place, :any_line(line.side), task))
}

spec fn Index.links_to(self, at: Size, line: Line, rooms: Rooms) -> Bool {
  any part in line.contents.parts { @links_by(part.task, at, line, rooms) }
}

// Lines of these two kinds look for each other.
spec fn are_partners(first: Kind, second: Kind) -> Bool {
  match (first, second) {
    (:any_line(a), :any_line(b)) => a != b
    (:any_line(a), :deduction(b)) | (:deduction(a), :any_line(b)) => a == b
    else => false
  }
}

spec fn are_joined(numbers: [Size], a: Int, b: Int) -> Bool { numbers.get(a) == numbers.get(b) }

spec fn has_joined(linked: UnionFind, at: Int, others: [Size]) -> Bool {
  every other in others { linked.smallest_in_set(at) == linked.smallest_in_set(other) }
}

spec fn follow_links(numbers: [Size], links: [List<Size>]) -> Bool {
  numbers.size == links.size and every at, others in links {
    every other in others {
      if other < links.size { are_joined(numbers, at, other) }
    }
  }
}

spec fn is_linked(numbers: [Size], at: Int, line: Line, index: Index, rooms: Rooms) -> Bool {
  every other: Size {
    if index.links_to(other, line, rooms) { are_joined(numbers, at, other) }
  }
}

// The second line leads to one that's in the first one's place, and that leads where the first
// does.
proof fn joined_through_the_index(
  numbers: [Size],
  a: Size,
  b: Size,
  kinds: (Kind, Kind),
  task: Str,
  lines: [Line],
  index: Index,
  rooms: Rooms,
) {
  require index.is_for(lines, rooms), a < lines.size, b < lines.size
  require every at, line in lines { is_linked(numbers, at, line, index, rooms) }
  require is_of_kind(lines[a], kinds.0),
    is_of_kind(lines[b], kinds.1),
    are_partners(kinds.0, kinds.1)
  require lines[a].has_task(task), lines[b].has_task(task)
  require rooms.place_of(lines[a]) == whole_house
    or rooms.place_of(lines[a]) == rooms.place_of(lines[b])
  claim are_joined(numbers, a, b)

  place = rooms.place_of(lines[a])
  here: Text? = if place == whole_house { none } else { place }
  neighbor = index.positions[Entry { kind: kinds.0, place, task }]
  target = index.positions[Entry { kind: kinds.1, place: here, task }]
  prove index.links_by(task, neighbor, lines[b], rooms)
    and index.links_to(neighbor, lines[b], rooms)
  prove index.links_by(task, target, lines[a], rooms) and index.links_to(target, lines[a], rooms)
  prove index.links_by(task, target, lines[neighbor], rooms)
    and index.links_to(target, lines[neighbor], rooms)
}

proof fn lines_that_belong_are_joined(
  numbers: [Size],
  a: Size,
  b: Size,
  lines: [Line],
  index: Index,
  rooms: Rooms,
) {
  require index.is_for(lines, rooms), a < lines.size, b < lines.size
  require every at, line in lines { is_linked(numbers, at, line, index, rooms) }
  require belongs_with(lines[a], lines[b], rooms)
  claim are_joined(numbers, a, b)

  (first, second) = (lines[a].side, lines[b].side)
  kinds: (Kind, Kind) = if first != second {
    (:any_line(first), :any_line(second))
  } else if lines[a].is_deduction() {
    (:deduction(first), :any_line(second))
  } else {
    (:any_line(first), :deduction(second))
  }

  if lines[a].contents.parts.first_where(part => lines[b].has_task(part.task)) is some(part) {
    if rooms.place_of(lines[b]) == whole_house {
      joined_through_the_index(numbers, b, a, (kinds.1, kinds.0), part.task, lines, index, rooms)
    } else {
      joined_through_the_index(numbers, a, b, kinds, part.task, lines, index, rooms)
    }
  }
}

spec fn is_label_of(
  label: Label,
  line: Line,
  numbers: [Size],
  lines: [Line],
  rooms: Rooms,
) -> Bool {
  if any other in lines { belongs_with(line, other, rooms) } {
    label is :linked(number) and every at, same in lines {
      if same == line { numbers.get(at) == number }
    }
  } else {
    label == :alone((line.side, line.row))
  }
}

spec fn are_labels_of(labels: [Label], lines: [Line], rooms: Rooms) -> Bool {
  labels.size == lines.size and every a, line in lines {
    every b, other in lines {
      if labels[a] == labels[b] {
        (line.side == other.side and line.row == other.row)
          or any third in lines { belongs_with(line, third, rooms) }
      } else {
        line != other and not belongs_with(line, other, rooms)
      }
    }
  }
}

proof fn labels_follow_the_links(
  labels: [Label],
  numbers: [Size],
  links: [List<Size>],
  lines: [Line],
  index: Index,
  rooms: Rooms,
) {
  require index.is_for(lines, rooms), follow_links(numbers, links)
  require links.size == lines.size, labels.size == lines.size
  require every at, line in lines {
    every other: Size { links[at].has(other) == index.links_to(other, line, rooms) }
  }

  require every at, label in labels {
    label
      == if links[at].size == 0 {
        :alone((lines[at].side, lines[at].row))
      } else {
        :linked(numbers[at])
      }
  }

  claim are_labels_of(labels, lines, rooms)

  // Each line is joined to those that the index gives for it, and through them to the rest.
  prove every at, line in lines { is_linked(numbers, at, line, index, rooms) }
  prove every a, line in lines {
    every b, other in lines {
      if belongs_with(line, other, rooms) { are_joined(numbers, a, b) }
    }
  } by {
    if belongs_with(line, other, rooms) {
      lines_that_belong_are_joined(numbers, a, b, lines, index, rooms)
    }
  }

  prove every at, label in labels { is_label_of(label, lines[at], numbers, lines, rooms) } by {
    has_links_just_if_it_belongs(lines[at], links[at], lines, index, rooms)
  }
}

proof fn has_links_just_if_it_belongs(
  line: Line,
  links: [Size],
  lines: [Line],
  index: Index,
  rooms: Rooms,
) {
  require index.is_for(lines, rooms)
  require every other: Size { links.has(other) == index.links_to(other, line, rooms) }
  claim (links.size > 0) == any other in lines { belongs_with(line, other, rooms) }

  if links.first() is some(at) {
    prove index.links_to(at, line, rooms)
    prove at < lines.size and belongs_with(line, lines[at], rooms)
  } else {
    prove every at: Size { not index.links_to(at, line, rooms) }
    prove every other in lines { not meets(line, other, rooms) }
    prove every other in lines { not comes_off(line, other, rooms) }
    prove every part in line.contents.parts {
      every at: Size {
        not index.leads_to(at, rooms.place_of(line), :deduction(line.side), part.task)
      }
    }

    prove every other in lines {
      if comes_off(other, line, rooms) {
        any part in line.contents.parts { other.has_task(part.task) }
      }
    }

    prove every other in lines { not comes_off(other, line, rooms) }
  }
}

// The line has this label wherever it's written.
spec fn has_label(line: Line, label: Label, labels: [Label], lines: [Line]) -> Bool {
  lines.has(line) and every at, same in lines {
    if same == line { labels.get(at) == label }
  }
}

// Each of the first lines is under its label, and nothing else is.
spec fn is_sorted_by_label(
  groups: Map<Label, List<Line>>,
  done: Int,
  labels: [Label],
  lines: [Line],
) -> Bool {
  opaque
  0 <= done <= lines.size
    and labels.size == lines.size
    and every label, group in groups {
      group.size > 0 and every member in group {
        has_label(member, label, labels, lines)
          and group.count_of(member) == lines[..done].count_of(member)
      }
    }
    and every at in 0..done {
      groups.get(labels[at]) is some(group) and group.has(lines[at])
    }
}

proof fn line_joins_its_group(
  before: Map<Label, List<Line>>,
  after: Map<Label, List<Line>>,
  at: Size,
  labels: [Label],
  lines: [Line],
  rooms: Rooms,
) {
  require at < lines.size, are_labels_of(labels, lines, rooms)
  require is_sorted_by_label(before, at, labels, lines)
  require after.get(labels[at]) is some(group)
    and group == (before.get(labels[at]) else []) + [lines[at]]
  require every label: Label { label == labels[at] or after.get(label) == before.get(label) }
  claim is_sorted_by_label(after, at + 1, labels, lines)

  prove has_label(lines[at], labels[at], labels, lines)

  had = before.get(labels[at]) else []
  prove had.count_of(lines[at]) == lines[..at].count_of(lines[at])

  prove lines[..at + 1] == lines[..at] + [lines[at]]
}

proof fn groups_are_complete(
  groups: Map<Label, List<Line>>,
  labels: [Label],
  lines: [Line],
  rooms: Rooms,
) {
  require are_labels_of(labels, lines, rooms), is_sorted_by_label(groups, lines.size, labels, lines)
  claim every group in groups.values() { group.size > 0 and is_complete(group, lines, rooms) }
  claim every group in groups.values() { leaves_lone_lines_alone(group, lines, rooms) }
}
