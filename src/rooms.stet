// The file that lists the rooms to offer, with a line such as "8 Oak" for each.
import unicode
import ./ics { Invalid }
import ./office { Office }
import ./places { Place }

pub type Seats = Int where it > 0

pub data Room { seats: Seats, name: Place }

fn room_in(text: Str, line: Int, booked: Set<Text>) -> Room {
  digits = text.words().first() else panic("the line isn't blank")
  number = digits.parse_digits(10) else fail no_seats(line)
  seats = Seats.of(number) else fail no_seats(line)
  name = unicode.trim(text[digits.size..])
  if name.is_empty() { fail Invalid { line, reason: "the room has no name" } }
  Room { seats, name: Place(name, booked) }
}

fn no_seats(line: Int) -> Invalid {
  Invalid { line, reason: "expected a whole number of seats above 0 and a name, as in \"8 Oak\"" }
}

pub fn read(file: [u8], office: Office) -> List<Room> {
  claim if succeeds { not result.is_empty() }

  mentioned = office.booking_places()
  var all = List<Room>(), line = 0
  for bytes in (file.strip_prefix("\u{feff}") else file).split('\n') {
    line += 1
    text = unicode.trim(bytes.utf8() else fail Invalid { line, reason: "this isn't UTF-8" })
    if text.is_empty() { continue }

    room = room_in(text, line, office.booked)
    name = room.name.text
    if all.first_where(it => it.name.shares_room(room.name)) is some(earlier) {
      fail Invalid { line, reason: "\"{name}\" matches the earlier room \"{earlier.name.text}\"" }
    }

    // It would always look free.
    if not mentioned.any(place => place.shares_room(room.name)) {
      fail Invalid { line, reason: "\"{name}\" matches no place or calendar name in the bookings" }
    }

    all.push(room)
  }

  if all.is_empty() { fail Invalid { line: 1, reason: "the file has no rooms" } }
  all
}
