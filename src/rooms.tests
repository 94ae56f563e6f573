import server/scenarios
import ./command { roomcheck, trouble, with_tool }
import ./offices { office_of }
import ./samples { long_ago, named, on, unnamed }

fn read_file(file: [u8]) -> List<(Int, Text)> {
  bookings = named("Ash", [])
    + named("Fir", [long_ago("Oak"), long_ago("Elm, Floor 2"), long_ago("Room 1")])
    + unnamed(["{long_ago("Yew")} | STATUS:CANCELLED"])
  both = office_of(named("Pine", [long_ago("Pine")]), [bookings])
  read(file, both).map(room => (Int(room.seats), copy room.name.text))
}

test "a room has its seats and then its name, and blank lines are skipped" {
  expect read_file("\u{feff}8 OAK\r\n\r\n \t\n  012\tRoom 1 \n1 Elm")
    == [(8, "OAK"), (12, "Room 1"), (1, "Elm")]
}

test "any place or calendar name in the bookings will do for a room" {
  name = each("Ash", "Fir", "Yew", "Floor 2; Elm", "Oak, East wing")
  expect read_file("4 {name}").size == 1
}

test "a file with no rooms is refused" {
  expect read_file(each("", "\n \r\n")) fails Invalid { line: 1, reason: "the file has no rooms" }
}

test "a line without a name, or without a whole number of seats above 0, is refused" {
  line = each("8", "8 \u{a0}", "Oak", "Oak 8", "0 Oak", "-1 Oak", "2.5 Oak", "8Oak", "8 ,")
  expect read_file("4 Ash\n\n{line}\n") fails Invalid { line: 3, .. }
}

test "a line that isn't UTF-8 is refused" {
  expect read_file(concat(["4 Ash\n8 Oak, ", [u8(0xff)]])) fails Invalid { line: 2, .. }
}

test "a room that matches an earlier one is refused" {
  // Two lists share Oak, since it's booked by itself.
  name = each("oak", "Oak; tea", "East wing, Oak")
  reason = "\"{name}\" matches the earlier room \"Oak, East wing\""
  expect read_file("8 Oak, East wing\n4 Ash\n8 {name}") fails Invalid { line: 3, reason }
}

test "a room that the bookings never mention is refused" {
  name = each("Elk", "Pine", "Room 2, Floor 2", "Zoom Meeting")
  reason = "\"{name}\" matches no place or calendar name in the bookings"
  expect read_file("8 Oak\n4 {name}") fails Invalid { line: 2, reason }
}

test "a list of rooms is refused with its line" with scenarios {
  with_tool(() => {
    meetings = unnamed(["UID:p | SUMMARY:Plan | {on(2)}"])
    bookings = unnamed([
      "UID:o | SUMMARY:Old | LOCATION:Oak\\, Floor 2 | {on(3)}",
      "UID:e | SUMMARY:Old | LOCATION:Elm | {on(3)}",
    ])
    expect roomcheck(meetings, [bookings], "--list", rooms: "8 Oak\n\n4 Elk\n")
      == trouble(`rooms.txt, line 3: "Elk" matches no place or calendar name in the bookings`)
    expect roomcheck(meetings, [bookings], "--list", rooms: "8 Oak\n4 Elm\n8 oak, Floor 2\n")
      == trouble(`rooms.txt, line 3: "oak, Floor 2" matches the earlier room "Oak"`)
    expect roomcheck(meetings, [bookings], "--list --rooms x.txt")
      == trouble(`"x.txt": no such file or folder`)
  })
}
