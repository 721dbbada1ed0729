// Decides which rooms of the two estimates are the same room.
import ./catalog { Catalog, whole_house }
import ./estimate { Line, Side }
import ./names

// Why a room's names were put together.
pub type Basis = same_name | told | similar_name | similar_work

// The lists hold each estimate's names for the room, as they were first written.
pub data Room {
  adjuster_names: List<Text> = [],
  contractor_names: List<Text> = [],
  basis: Basis = :same_name,
}

// The side that has this room, if the other doesn't.
pub fn Room.only_side(self) -> Side? {
  if @contractor_names.is_empty() {
    :adjuster
  } else if @adjuster_names.is_empty() {
    :contractor
  } else {
    none
  }
}

// A place is the key that stands for all the names of one room. `moved` has the place of each room
// key that isn't a place itself.
pub type Rooms { pub readonly by_place: Map<Text, Room> = Map(), moved: Map<Text, Text> = Map() }
  claim not @moved.has(whole_house)

// Two names that the user says are one room.
pub data Pair { first: Text, second: Text }

pub data NoSuchRoom { name: Text }

pub fn pair(lines: [Line], known: Catalog, told: [Pair]) -> Rooms {
  var rooms = Rooms {}, seen = Set<(Side, Text)>()
  for line in lines {
    if line.is_markup() or seen.has((line.side, line.room_key)) { continue }
    seen.add((line.side, line.room_key))
    edit room = rooms.by_place.get_or_insert(line.room_key, Room {})
    match line.side {
      :adjuster => room.adjuster_names.push(line.room)
      :contractor => room.contractor_names.push(line.room)
    }
  }

  for both in told {
    first = rooms.place_named(both.first, known)
    second = rooms.place_named(both.second, known)
    rooms.merge(first, second, :told)
  }

  rooms
}

pub fn Rooms.place_of(self, line: Line) -> Text { @place_of_key(line.room_key) }

// The claims about groups and omitted work speak of places, and no --pair or guess can weaken them.
pub proof fn pairing_only_joins_rooms(rooms: Rooms, line: Line, other: Line) {
  claim if line.room_key == other.room_key { rooms.place_of(line) == rooms.place_of(other) }
  claim if line.room_key == whole_house { rooms.place_of(line) == whole_house }
}

// The line is in a room that only its own estimate has.
pub fn Rooms.is_unpaired(self, line: Line) -> Bool {
  @by_place.get(@place_of(line)) is some(room) and room.only_side() is not none
}

fn Rooms.place_of_key(self, key: Str) -> Text { @moved.get(key) else key }

fn Rooms.place_named(self, name: Str, known: Catalog) -> Text {
  place = @place_of_key(known.room_key(name))
  if place != whole_house and not @by_place.has(place) { fail NoSuchRoom { name } }
  place
}

fn Rooms.merge(edit self, first: Str, second: Str, basis: Basis) {
  if first == second { return }

  // A room that's paired with the whole house becomes the whole house.
  (kept, gone) = if second == whole_house { (second, first) } else { (first, second) }
  absorbed = copy @by_place[gone]
  @by_place.retain((place, _) => place != gone)
  edit room = @by_place.get_or_insert(kept, Room {})
  room.adjuster_names += absorbed.adjuster_names
  room.contractor_names += absorbed.contractor_names
  room.basis = basis

  for _, edit place in @moved {
    if place == gone { place = kept }
  }

  @moved[gone] = kept
}

// A room that only one estimate has, and the words of its name.
type Leftover { place: Text, side: Side, words: Set<Text>, tasks: Set<Text> = Set() }

// Pairs the rooms that are left over, where there's just one way to do it.
pub fn Rooms.guess(edit self, lines: [Line]) {
  // "Roof front" and "Roof back" may both be the other side's "Roof".
  by_name = @leftovers(lines)
  for room in by_name {
    if only_match(room, by_name, is_named_after) is some(at) {
      @merge(@place_of_key(by_name[at].place), @place_of_key(room.place), :similar_name)
    }
  }

  by_work = @leftovers(lines)
  matches = by_work.map(room => only_match(room, by_work, has_similar_work))
  for at, room in by_work {
    if matches[at] is some(other) and at < other and matches[other] == at {
      @merge(room.place, by_work[other].place, :similar_work)
    }
  }
}

fn Rooms.leftovers(self, lines: [Line]) -> List<Leftover> {
  var found = Map<Text, Leftover>()
  for line in lines {
    place = @place_of(line)
    if place == whole_house or not @is_unpaired(line) { continue }
    words = Set.of(names.key(line.room).words().map(word => Text(word)))
    edit room = found.get_or_insert(place, Leftover { place, side: line.side, words })
    for part in line.contents.parts { room.tasks.add(part.task) }
    for part in line.zeroed_parts { room.tasks.add(part.task) }
  }

  found.values()
}

// The position of the other side's room that fits, if exactly one does.
fn only_match(room: Leftover, all: [Leftover], fits: fn(Leftover, Leftover) -> Bool) -> Size? {
  var found: Size? = none
  for at, other in all {
    if other.side == room.side or not fits(room, other) { continue }
    if found is not none { return none }
    found = at
  }

  found
}

fn is_named_after(room: Leftover, other: Leftover) -> Bool {
  room.words.has_all(other.words) and room.tasks.has_any(other.tasks)
}

// One shared task says little, since nearly every room is painted.
fn has_similar_work(room: Leftover, other: Leftover) -> Bool {
  shared = room.tasks.count(task => other.tasks.has(task))
  in_either = room.tasks.size + other.tasks.size - shared
  shared >= 2 and 2 * shared >= in_either
}
