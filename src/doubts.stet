// Calling work omitted accuses the other side of leaving it out. This finds the reasons to hold
// back, for a line that meets nothing in the other estimate.
import ./catalog { whole_house }
import ./estimate { Line, Side }
import ./groups { Index }
import ./rooms { Rooms }
import ./tally { Tally }

// The line in the other estimate that may cover the work.
pub data Citation { side: Side, row: Size, room: Text, description: Text }

fn cite(line: Line) -> Citation {
  Citation { side: line.side, row: line.row, room: line.room, description: line.description }
}

pub type Doubt = not_in_catalog | in_other_room(Citation) | near_unknown_work(Citation)

// Work in one estimate that the other doesn't answer, or not in full.
type Lead =
  | unanswered(task: Text)
  | surplus_in_bundle(task: Text)
  | unknown_in(place: Text)
  | unknown_anywhere
  | unknown_in_unpaired_room

pub type Leads { citations: Map<(Side, Lead), Citation> = Map() }

pub fn Leads.new(lines: [Line], groups: [List<Line>], index: Index, rooms: Rooms) -> Leads {
  var leads = Leads {}
  for line in lines {
    for part in line.contents.parts {
      if not index.counterparts(line, part.task, rooms).is_empty() { continue }
      leads.add(line, :unanswered(part.task))
      if line.contents.form is not :unknown { continue }
      leads.add(line, :unknown_in(rooms.place_of(line)))
      leads.add(line, :unknown_anywhere)
      if rooms.is_unpaired(line) { leads.add(line, :unknown_in_unpaired_room) }
    }
  }

  for group in groups { leads.add_surpluses(group, rooms) }
  leads
}

fn Leads.add(edit self, line: Line, lead: Lead) { @citations[(line.side, lead)] = cite(line) }

// A roof that's bundled on one side may be written a slope at a time on the other, and only one of
// the slopes is then paired with it.
fn Leads.add_surpluses(edit self, group: [Line], rooms: Rooms) {
  // General can join several rooms into one group, but they don't match each other's work.
  var by_room = Map<Text, Map<Text, Tally>>()
  for place, lines in group.group_by(line => rooms.place_of(line)) {
    by_room[place] = tally.by_task(lines)
  }

  general = by_room.swap_remove(whole_house) else Map()
  pools = pool_surpluses(by_room)
  for line in group {
    if line.contents.form is not :bundle { continue }

    // A bundle for the whole house meets its tasks wherever they are, so it leaves none alone.
    tallies = by_room.get(rooms.place_of(line)) else continue
    for part in line.contents.parts {
      room = tallies[part.task]
      to_match = if room.may_have_more(line.side) { pools[(line.side, part.task)] } else { room }
      if to_match.plus(general.get(part.task) else Tally {}).may_have_more(line.side) {
        @add(line, :surplus_in_bundle(part.task))
      }
    }
  }
}

// Adds up the rooms where a side may have more of a task, since the other side's work under General
// has to match all of them.
fn pool_surpluses(by_room: Map<Text, Map<Text, Tally>>) -> Map<(Side, Text), Tally> {
  var pools = Map<(Side, Text), Tally>()
  for _, tallies in by_room {
    for task, room in tallies {
      for side in Side.all {
        if not room.may_have_more(side) { continue }
        edit pool = pools.get_or_insert((side, task), Tally {})
        pool = pool.plus(room)
      }
    }
  }

  pools
}

pub fn Leads.doubt_about(self, line: Line, rooms: Rooms) -> Doubt? {
  other = line.side.other()
  for part in line.contents.parts {
    if @citations.get((other, :unanswered(part.task))) is some(found) {
      return :in_other_room(found)
    }

    if @citations.get((other, :surplus_in_bundle(part.task))) is some(found) {
      return :in_other_room(found)
    }
  }

  if line.contents.form is :unknown { return :not_in_catalog }

  place = rooms.place_of(line)
  var nearby: List<Lead> = [:unknown_in(place), :unknown_in(whole_house)]
  if place == whole_house { nearby.push(:unknown_anywhere) }
  if rooms.is_unpaired(line) { nearby.push(:unknown_in_unpaired_room) }
  for lead in nearby {
    if @citations.get((other, lead)) is some(found) { return :near_unknown_work(found) }
  }

  none
}
