// The claims about pairing take as given which places share a room, so that's pinned down here.

test "a room is shared with a list that has it, on either side" {
  list = Place(each("OAK", "Elm, Oak", "Oak; Video call", "Oak\nFloor 2"))
  expect list.shares_room(Place("Oak")) and Place("Oak").shares_room(list)
}

test "part of a name isn't a room, and nor is a floor that two rooms are on" {
  expect not Place("Oak").shares_room(Place("Oakwood"))
  expect not Place("Oak, Floor 2").shares_room(Place("Elm, Floor 2"))
}

table Room | text: Str {
  oak      | "Oak"
  elm      | "Elm, Floor 2"
  first    | "Room 1, Floor 2"
  second   | "Room 2, Floor 2"
  upstairs | "Room 1, Floor 3, 12 High Street, London"
}

table Separator | text: Str {
  comma         | ", "
  tight         | ","
  semicolon     | "; "
  line          | "\n"
}

fn listing(rooms: [Room], separator: Separator) -> Place {
  Place(rooms.map(room => room.text).join(separator.text))
}

test "a list has just its own rooms, however it's ordered or separated" (
  rooms: List<Room>,
  separator: Separator,
  other: Separator,
) {
  list = listing(rooms, separator)
  expect list.shares_room(listing(rooms.reversed(), other)) == not rooms.is_empty()
  for room in Room.all {
    expect list.shares_room(Place(room.text)) == rooms.has(room)
    expect list.names_room(Set.of([Place(room.text).key])) == rooms.has(room)
  }
}

test of_booking {
  "Elm", "Oak"    => "Elm"
  "", "Oak"       => "Oak"
  "Zoom, ", "Oak" => "Oak"
  "Zoom", ""      => "Zoom"
}
