// Decides which rooms of the two estimates are the same room.
import ./catalog { Catalog }
import ./estimate { Line, Side, whole_house }

// Why a room's names were put together.
pub type Basis = same_name | told

// The lists hold each estimate's names for the room, as they were first written.
pub data Room {
  adjuster_names: List<Text> = [],
  contractor_names: List<Text> = [],
  basis: Basis = :same_name,
}

// The side that has this room, if the other doesn't.
pub fn Room.only_side(self) -> Side? {
  if @contractor_names.is_empty() {
    :adjuster
  } else if @adjuster_names.is_empty() {
    :contractor
  } else {
    none
  }
}

// A place is the key that stands for all the names of one room. `moved` has the place of each room
// key that isn't a place itself.
pub type Rooms { pub readonly by_place: Map<Text, Room> = Map(), moved: Map<Text, Text> = Map() }

// Two names that the user says are one room.
pub data Pair { first: Text, second: Text }

pub data NoSuchRoom { name: Text }

pub fn pair(lines: [Line], known: Catalog, told: [Pair]) -> Rooms {
  var rooms = Rooms {}, seen = Set<(Side, Text)>()
  for line in lines {
    if line.is_markup() or seen.has((line.side, line.room_key)) { continue }
    seen.add((line.side, line.room_key))
    edit room = rooms.by_place.get_or_insert(line.room_key, Room {})
    match line.side {
      :adjuster => room.adjuster_names.push(line.room)
      :contractor => room.contractor_names.push(line.room)
    }
  }

  for names in told {
    first = rooms.place_named(names.first, known)
    second = rooms.place_named(names.second, known)
    rooms.merge(first, second, :told)
  }

  rooms
}

pub fn Rooms.place_of(self, line: Line) -> Text { @place_of_key(line.room_key) }

// The line is in a room that only its own estimate has.
pub fn Rooms.is_unpaired(self, line: Line) -> Bool {
  @by_place.get(@place_of(line)) is some(room) and room.only_side() is not none
}

fn Rooms.place_of_key(self, key: Str) -> Text { @moved.get(key) else key }

fn Rooms.place_named(self, name: Str, known: Catalog) -> Text {
  place = @place_of_key(known.room_key(name))
  if place != whole_house and not @by_place.has(place) { fail NoSuchRoom { name } }
  place
}

fn Rooms.merge(edit self, first: Str, second: Str, basis: Basis) {
  if first == second { return }

  // A room that's paired with the whole house becomes the whole house.
  (kept, gone) = if second == whole_house { (second, first) } else { (first, second) }
  absorbed = copy @by_place[gone]
  @by_place.retain((place, _) => place != gone)
  edit room = @by_place.get_or_insert(kept, Room {})
  room.adjuster_names += absorbed.adjuster_names
  room.contractor_names += absorbed.contractor_names
  room.basis = basis

  for _, edit place in @moved {
    if place == gone { place = kept }
  }

  @moved[gone] = kept
}
