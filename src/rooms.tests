import ./samples { example_catalog, lines_of }

fn painted(side: Side, room_names: [Str]) -> List<Line> {
  rows = room_names.map(name => "{name},Paint,1,SF,1,")
  lines_of(side, rows)
}

fn summary(lines: [Line], told: [Pair] = []) -> Text {
  var rooms = pair(lines, example_catalog(), told)
  rooms.guess(lines)
  rooms.by_place
    .map((_, room) => "{room.adjuster_names.join("+")}={room.contractor_names.join("+")}")
    .join(", ")
}

test "rooms pair by name or by alias" {
  lines = painted(:adjuster, ["Hall", "MBR", "Den", "hall"])
    + painted(:contractor, ["Master Bedroom", "HALL", "Porch"])
  expect summary(lines) == "Hall=HALL, MBR=Master Bedroom, Den=, =Porch"
}

test "the user can pair one room with several" {
  lines = painted(:adjuster, ["Upstairs"]) + painted(:contractor, ["Loft", "Landing"])
  told = [Pair { first: "upstairs", second: "Loft" }, Pair { first: "Landing", second: "Loft" }]
  expect summary(lines, told) == "Upstairs=Landing+Loft"

  rooms = pair(lines, example_catalog(), told)
  expect lines.all(line => rooms.place_of(line) == "landing")
}

test "a room that's paired with General is the whole house" {
  lines = painted(:contractor, ["Interior"])
  rooms = pair(lines, example_catalog(), [Pair { first: "Interior", second: "Job site" }])
  expect rooms.place_of(lines[0]) == whole_house
}

test "a pair has to name rooms that the estimates have" {
  expect summary(painted(:adjuster, ["Hall"]), [
    Pair { first: "Hall", second: "Hal" },
  ]) fails NoSuchRoom { name: "Hal" }
}

test "rooms that are named after one of the other side's are guessed to be it" {
  expect summary(painted(:adjuster, ["Roof"]) + painted(:contractor, ["Roof - front", "Back roof"]))
    == "Roof=Roof - front+Back roof"
  expect summary(painted(:adjuster, ["Guest bath"]) + painted(:contractor, ["Bath (guest)"]))
    == "Guest bath=Bath (guest)"
}

test "a name isn't enough if the room is taken, or has other work" {
  expect summary(painted(:adjuster, ["Bedroom"]) + painted(:contractor, ["Bedroom", "Bedroom 2"]))
    == "Bedroom=Bedroom, =Bedroom 2"
  expect summary(painted(:adjuster, ["Hall"]) + lines_of(:contractor, ["Hall bath,Cabinets,,,,1"]))
    == "Hall=, =Hall bath"
}

test "rooms with much the same work are guessed to be one, unless another fits too" {
  den = lines_of(:adjuster, ["Den,Prime and paint,,,,1", "Den,Carpet,,,,1"])
  study = lines_of(:contractor, ["Study,Primer,,,,1", "Study,Paint,,,,1"])
  expect summary(den + study) == "Den=Study"
  expect summary(den + study + lines_of(:contractor, ["Loft,Prime and paint,,,,1"]))
    == "Den=, =Study, =Loft"
}

test "the whole house is never guessed to be a room" {
  general = lines_of(:adjuster, ["General,Prime and paint,,,,1"])
  expect summary(general + lines_of(:contractor, ["General store,Prime and paint,,,,1"]))
    == "General=, =General store"
}

test "the shared tasks have to be at least half of all the two rooms' tasks" {
  den = lines_of(:adjuster, ["Den,Prime and paint,,,,1"])
  expect summary(den + lines_of(:contractor, ["Study,Replace ceiling,,,,1"])) == "Den=Study"
  expect summary(den + lines_of(:contractor, ["Study,Replace ceiling,,,,1", "Study,Carpet,,,,1"]))
    == "Den=, =Study"
}

test "a room's only match isn't guessed if that one has another match" {
  adjuster = lines_of(:adjuster, ["Den,Prime and paint,,,,1", "Loft,Prime and paint,,,,1"])
  expect summary(adjuster + lines_of(:contractor, ["Study,Prime and paint,,,,1"]))
    == "Den=, Loft=, =Study"
}
