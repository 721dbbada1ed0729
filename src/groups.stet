// Forms groups of comparable work. Two lines meet if they're in opposite estimates, share a task,
// and are in the same room or either is for the whole house. A deduction comes off such lines of
// its own estimate. A group is all the lines that are linked in those two ways.
import graph { UnionFind }
import ./catalog { whole_house }
import ./estimate { Line, LineId, Side, exact_total }
import ./rooms { Rooms }

part proofs/groups

spec fn are_near(line: Line, other: Line, rooms: Rooms) -> Bool {
  rooms.place_of(line) == rooms.place_of(other)
    or rooms.place_of(line) == whole_house
    or rooms.place_of(other) == whole_house
}

pub spec fn faces(line: Line, other: Line, rooms: Rooms) -> Bool {
  line.side != other.side and are_near(line, other, rooms)
}

pub spec fn meets(line: Line, other: Line, rooms: Rooms) -> Bool {
  faces(line, other, rooms) and any part in line.contents.parts { other.has_task(part.task) }
}

pub spec fn comes_off(deduction: Line, other: Line, rooms: Rooms) -> Bool {
  deduction.is_deduction()
    and deduction.side == other.side
    and are_near(deduction, other, rooms)
    and any part in deduction.contents.parts { other.has_task(part.task) }
}

pub spec fn belongs_with(line: Line, other: Line, rooms: Rooms) -> Bool {
  meets(line, other, rooms) or comes_off(line, other, rooms) or comes_off(other, line, rooms)
}

pub spec fn meets_nothing(line: Line, lines: [Line], rooms: Rooms) -> Bool {
  every other in lines { not meets(line, other, rooms) }
}

// The group has all that its lines belong with, and any line that it has, it has as often as the
// estimates.
pub spec fn is_complete(group: [Line], lines: [Line], rooms: Rooms) -> Bool {
  every line in group {
    group.count_of(line) == lines.count_of(line) and every other in lines {
      if belongs_with(line, other, rooms) { group.has(other) }
    }
  }
}

// All of one estimate's lines, or just its deductions.
type Kind = any_line(Side) | deduction(Side)

// A task of one kind of line in one place, or in any place if that's none.
type Entry { kind: Kind, place: Text?, task: Text }

// The position of a line that has each entry.
pub type Index { positions: Map<Entry, Size> }

pub fn Index.new(lines: [Line], rooms: Rooms) -> Index {
  claim result.is_for(lines, rooms)

  var index = Index { positions: Map() }
  for at, line in lines {
    index.add(:any_line(line.side), line, at, rooms)
    if line.is_deduction() { index.add(:deduction(line.side), line, at, rooms) }
  }

  index
}

fn Index.add(edit self, kind: Kind, line: Line, at: Size, rooms: Rooms) {
  proved require is_of_kind(line, kind)
  claim @lists_as(kind, line, rooms)
  claim every entry: Entry {
    if (old self).positions.has(entry) { @positions.has(entry) }
  }

  claim every entry, position in @positions {
    (old self).positions.get(entry) == position
      or (position == at and has_entry(line, entry, rooms))
  }

  for part in line.contents.parts {
    @positions[Entry { kind, place: rooms.place_of(line), task: part.task }] = at
    @positions[Entry { kind, place: none, task: part.task }] = at
  }
}

// Returns the positions of some lines of this kind that have the task and are near the place, and
// is empty only if there are none.
fn Index.near(self, place: Str, kind: Kind, task: Str) -> List<Size> {
  claim every at: Size { result.has(at) == @leads_to(at, place, kind, task) }

  here: Text? = if place == whole_house { none } else { place }
  var found = List<Size>()
  if @positions.get(Entry { kind, place: here, task }) is some(at) { found.push(at) }
  if @positions.get(Entry { kind, place: whole_house, task }) is some(at) { found.push(at) }
  found
}

// The other estimate has this task in the line's room, or one of the two is for the whole house.
pub fn Index.answers(self, line: Line, task: Str, rooms: Rooms) -> Bool {
  claim every lines: List<Line> {
    if @is_for(lines, rooms) and result {
      any other in lines { faces(line, other, rooms) and other.has_task(task) }
    }
  }

  not @near(rooms.place_of(line), :any_line(line.side.other()), task).is_empty()
}

// Returns the positions of some lines that `line` belongs with. The others are reached through
// those, so a group needs no link for every pair.
fn Index.links(self, line: Line, rooms: Rooms) -> List<Size> {
  claim every at: Size { result.has(at) == @links_to(at, line, rooms) }

  place = rooms.place_of(line)
  var found = List<Size>()
  for next, part in line.contents.parts {
    invariant every at: Size {
      found.has(at)
        == any done in line.contents.parts[..next] { @links_by(done.task, at, line, rooms) }
    }

    found += @near(place, :any_line(line.side.other()), part.task)
    found += @near(place, :deduction(line.side), part.task)
    if line.is_deduction() { found += @near(place, :any_line(line.side), part.task) }
  }

  found
}

pub fn is_one_sided(group: [Line]) -> Bool {
  group.all(line => line.side is :adjuster) or group.all(line => line.side is :contractor)
}

// A matched group has lines from both estimates. Any other is a lone line, or deductions and the
// work that they come off.
pub data Alignment { matched: List<List<Line>>, one_sided: List<List<Line>> }

pub fn Alignment.all(self) -> List<[Line]> {
  claim result.size == @matched.size + @one_sided.size
  claim every at, group in @matched { identical(result[at], group[..]) }
  claim every at, group in @one_sided { identical(result[@matched.size + at], group[..]) }
  claim every line: Line { result.sum(group => group.count_of(line)) == @count_of(line) }
  claim every side: Side {
    result.sum(group => exact_total(group, side)) == @exact_total_of(side)
  }

  @matched.map(group => group[..]) + @one_sided.map(group => group[..])
}

pub spec fn Alignment.exact_total_of(self, side: Side) -> Int {
  @matched.sum(group => exact_total(group, side))
    + @one_sided.sum(group => exact_total(group, side))
}

pub spec fn Alignment.count_of(self, line: Line) -> Int {
  @matched.sum(group => group.count_of(line)) + @one_sided.sum(group => group.count_of(line))
}

pub spec fn is_matched(group: [Line], lines: [Line], rooms: Rooms) -> Bool {
  group.size > 0 and is_complete(group, lines, rooms) and every side: Side {
    any line in group { line.side == side }
  }
}

pub spec fn is_unmatched(group: [Line], lines: [Line], rooms: Rooms) -> Bool {
  group.size > 0 and is_complete(group, lines, rooms) and every line in group {
    line.side == group[0].side and meets_nothing(line, lines, rooms)
  }
}

// A line that belongs with nothing shares its group with no other row.
pub spec fn leaves_lone_lines_alone(group: [Line], lines: [Line], rooms: Rooms) -> Bool {
  every line in group {
    if every other in lines { not belongs_with(line, other, rooms) } {
      every other in group { other.side == line.side and other.row == line.row }
    }
  }
}

pub fn align(lines: [Line], index: Index, rooms: Rooms) -> Alignment {
  proved require index.is_for(lines, rooms)

  // Each line is in exactly one group, and lines that belong together are never kept apart.
  claim every line: Line { result.count_of(line) == lines.count_of(line) }
  claim every side: Side { result.exact_total_of(side) == exact_total(lines, side) }
  claim every group in result.matched {
    is_matched(group, lines, rooms) and leaves_lone_lines_alone(group, lines, rooms)
  }

  claim every group in result.one_sided {
    is_unmatched(group, lines, rooms) and leaves_lone_lines_alone(group, lines, rooms)
  }

  groups = linked_groups(lines, index, rooms)
  spec all = groups
  var alignment = Alignment { matched: [], one_sided: [] }
  for at, group in take groups {
    invariant every line: Line {
      alignment.count_of(line) == all[..at].sum(done => done.count_of(line))
    }

    invariant every side: Side {
      alignment.exact_total_of(side) == all[..at].sum(done => exact_total(done, side))
    }

    invariant every done in alignment.matched {
      is_matched(done, lines, rooms) and leaves_lone_lines_alone(done, lines, rooms)
    }

    invariant every done in alignment.one_sided {
      is_unmatched(done, lines, rooms) and leaves_lone_lines_alone(done, lines, rooms)
    }

    if is_one_sided(group) {
      alignment.one_sided.push(group)
    } else {
      alignment.matched.push(group)
    }
  }

  alignment
}

fn linked_groups(lines: [Line], index: Index, rooms: Rooms) -> List<List<Line>> {
  proved require index.is_for(lines, rooms)
  claim every line: Line {
    result.sum(group => group.count_of(line)) == lines.count_of(line)
  }

  claim every side: Side {
    result.sum(group => exact_total(group, side)) == exact_total(lines, side)
  }

  claim every group in result {
    group.size > 0
      and is_complete(group, lines, rooms)
      and leaves_lone_lines_alone(group, lines, rooms)
  }

  labels = group_labels(lines, index, rooms)
  var groups = Map<Label, List<Line>>()
  for at, line in lines {
    invariant every one: Line {
      groups.values().sum(group => group.count_of(one)) == lines[..at].count_of(one)
    }

    invariant every side: Side {
      groups.values().sum(group => exact_total(group, side)) == exact_total(lines[..at], side)
    }

    invariant is_sorted_by_label(groups, at, labels, lines)

    spec before = groups
    groups.get_or_insert(labels[at], []).push(line)
    proof line_joins_its_group(before, groups, at, labels, lines, rooms)
  }

  proof groups_are_complete(groups, labels, lines, rooms)
  groups.values()
}

// A line with no links goes by its row, and not by a number. That changes nothing for lines read
// from files, but keeps `is_complete` true even of a list that has the same line twice.
type Label = linked(number: Size) | alone(LineId)

// Returns a label for each line, which is the same for the lines of one group.
fn group_labels(lines: [Line], index: Index, rooms: Rooms) -> List<Label> {
  proved require index.is_for(lines, rooms)
  claim are_labels_of(result, lines, rooms)

  links = lines.map(line => index.links(line, rooms))
  numbers = group_numbers(links)
  labels: List<Label> = List.filled_by(lines.size, at => if links[at].is_empty() {
    :alone(lines[at].id())
  } else {
    :linked(numbers[at])
  })

  proof labels_follow_the_links(labels, numbers, links, lines, index, rooms)
  labels
}

// Given the positions that each line links to, returns a number for each line, which is the same
// all along a chain of links.
fn group_numbers(links: [List<Size>]) -> List<Size> {
  claim follow_links(result, links)

  var linked = UnionFind()
  for at, others in links {
    invariant every done, its in links[..at] { has_joined(linked, done, its) }

    for next, other in others {
      invariant has_joined(linked, at, others[..next])

      _ = linked.union(at, other)
    }
  }

  linked.labels(links.size)
}
