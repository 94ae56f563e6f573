// The claims about pairing take these comparisons as given, so they're pinned down here.
fn at(place: Str) -> Label { Label("", "", place) }

test "a missing name is shared with nothing" {
  blank = Label("", each("", " "), each("", " "))
  other = each(blank, Label("1", "Plan", "Oak,"))
  expect not (blank.shares_uid(other) or blank.shares_title(other) or blank.shares_room(other))
  expect not (other.shares_uid(blank) or other.shares_title(blank) or other.shares_room(blank))
}

test "a title is compared without regard to case, and a UID exactly" {
  expect Label("", "Café", "").shares_title(Label("", "CAFE\u{301}", ""))
  expect not Label("", "Plan", "").shares_title(Label("", "Plan B", ""))
  expect Label("a", "", "").shares_uid(Label("a", "", ""))
  expect not Label("a", "", "").shares_uid(Label("A", "", ""))
}

test "a room is shared with a list that has it, on either side" {
  list = at(each("OAK", "Elm, Oak", "Oak; Video call", "Oak\nFloor 2"))
  expect list.shares_room(at("Oak")) and at("Oak").shares_room(list)
}

test "part of a name isn't a room, and nor is a floor that two rooms are on" {
  expect not at("Oak").shares_room(at("Oakwood"))
  expect not at("Oak, Floor 2").shares_room(at("Elm, Floor 2"))
}

fn is_elsewhere(meeting: Str, booking: Str) -> Bool {
  at(meeting).is_elsewhere_than(at(booking), Set.of(["", "oak", "elm"]))
}

test is_elsewhere {
  "Elm", "Oak"             => true
  "Video call; ELM", "Oak" => true
  "Elm, Oak", "Oak"        => false
  "Video call", "Oak"      => false
  "", "Oak"                => false
  "Elm", ""                => false
}

table Room | text: Str {
  oak      | "Oak"
  elm      | "Elm, Floor 2"
  first    | "Room 1, Floor 2"
  second   | "Room 2, Floor 2"
  upstairs | "Room 1, Floor 3, 12 High Street, London"
}

table Separator | text: Str {
  comma         | ", "
  tight         | ","
  semicolon     | "; "
  line          | "\n"
}

fn listing(rooms: [Room], separator: Separator) -> Label {
  at(rooms.map(room => room.text).join(separator.text))
}

test "a list has just its own rooms, however it's ordered or separated" (
  rooms: List<Room>,
  separator: Separator,
  other: Separator,
) {
  list = listing(rooms, separator)
  expect list.shares_room(listing(rooms.reversed(), other)) == not rooms.is_empty()
  for room in Room.all {
    expect list.shares_room(at(room.text)) == rooms.has(room)
    expect list.names_room(Set.of([at(room.text).place_key])) == rooms.has(room)
  }
}
