import ./samples { example_catalog, lines_of }

fn painted(side: Side, room_names: [Str]) -> List<Line> {
  rows = room_names.map(name => "{name},Paint,1,SF,1,")
  lines_of(side, rows.map(row => row[..]))
}

fn summary(lines: [Line], told: [Pair] = []) -> Text {
  rooms = pair(lines, example_catalog(), told)
  rooms.by_place
    .map((_, room) => "{room.adjuster_names.join("+")}={room.contractor_names.join("+")}")
    .join(", ")
}

test "rooms pair by name or by alias" {
  lines = painted(:adjuster, ["Hall", "MBR", "Den", "hall"])
    + painted(:contractor, ["Master Bedroom", "HALL", "Porch"])
  expect summary(lines) == "Hall=HALL, MBR=Master Bedroom, Den=, =Porch"
}

test "the user can pair one room with several" {
  lines = painted(:adjuster, ["Upstairs"]) + painted(:contractor, ["Loft", "Landing"])
  told = [Pair { first: "upstairs", second: "Loft" }, Pair { first: "Landing", second: "Loft" }]
  expect summary(lines, told) == "Upstairs=Landing+Loft"

  rooms = pair(lines, example_catalog(), told)
  expect lines.all(line => rooms.place_of(line) == "landing")
}

test "a room that's paired with General is the whole house" {
  lines = painted(:contractor, ["Interior"])
  rooms = pair(lines, example_catalog(), [Pair { first: "Interior", second: "Job site" }])
  expect rooms.place_of(lines[0]) == whole_house
}

test "a pair has to name rooms that the estimates have" {
  expect summary(painted(:adjuster, ["Hall"]), [
    Pair { first: "Hall", second: "Hal" },
  ]) fails NoSuchRoom { name: "Hal" }
}
