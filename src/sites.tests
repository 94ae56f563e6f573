// Places that many rooms' bookings have in common, such as "London" or "Zoom".
import server/scenarios
import ./command { found, march_heading, roomcheck, with_tool }
import ./comparison
import ./findings { Action }
import ./mismatches { Mismatch }
import ./offices { compared, march_9, office_of }
import ./rooms
import ./samples { at, empty_rooms, from, named, on, unnamed }
import ./sketches { Name, Sketch, Sketches }
import ./spans { Span }

test "an online meeting doesn't use a room whose booking is online too" {
  call = unnamed(["LOCATION:Microsoft Teams Meeting | {from("09T1030")}"])
  result = compared(call, [unnamed(["LOCATION:Microsoft Teams Meeting; Oak | {on(9)}"])])
  expect result.mismatches.map(it => it.problem) == [:no_room, :unused]
}

// What's found, without the names, if these words are added to every place. The bookings are in
// Ash's own calendar.
fn found_with(words: Str, meetings: [Sketch], bookings: [Sketch]) -> List<(Span, Action)> {
  exports = [meetings, bookings].map(all => {
    named("Ash", all.map(it => {
      "SUMMARY:{it.title.text} | LOCATION:{words}{it.place.room} | {it.times()}"
    }))
  })

  result = compared(exports[0], [exports[1]], march_9)
  result.mismatches.map(it => (it.occurrence.span, findings.action_for(it)))
}

test "holding every meeting online too changes nothing" (meetings: Sketches, bookings: Sketches) {
  words = each("Microsoft Teams Meeting; ", "zoom meeting, ", "Zoom; ", "TEAMS, ")
  expect found_with(words, meetings, bookings) == found_with("", meetings, bookings)
}

test "a call at Zoom or Teams takes no room whose booking is online too" with scenarios {
  with_tool(() => {
    for service in ["Zoom", "Teams"] {
      meetings = unnamed([
        "UID:c | SUMMARY:Call | LOCATION:{service} | {on(2)}",
        "UID:s | SUMMARY:Sales | {on(2)}",
      ])
      exports = [
        named("Oak", ["UID:b1 | SUMMARY:Sales | LOCATION:Oak\\; {service} | {on(2)}"]),
        named("Elm", ["UID:b2 | SUMMARY:Old project | LOCATION:Elm\\; {service} | {on(2)}"]),
      ]

      expect roomcheck(meetings, exports, "--skip call") == found([
        march_heading,
        "Compared 1 meeting with 2 bookings.",
        "Skipped 1 meeting by title.",
        "",
        "RELEASE: bookings that no meeting uses (1)",
        "  \"Old project\" (Elm; {service}), 10:00-11:00",
        "      on 2 March 2027",
      ])
    }
  })
}

test "a meeting at a site keeps the bookings with its title, and is offered one room"
    with scenarios {
  with_tool(() => {
    meetings = unnamed([
      "UID:v | SUMMARY:Visit | LOCATION:London | {on(2)}",
      "UID:t | SUMMARY:Tour | LOCATION:London | {on(3)}",
      "UID:h | SUMMARY:All hands | LOCATION:London | {on(4)}",
    ])
    oak = named(`Oak\, London`, [
      "UID:b1 | SUMMARY:Visit | {on(2)}",
      "UID:b3 | SUMMARY:All hands | {on(4)}",
    ])
    elm = named(`Elm\, London`, [
      "UID:b2 | SUMMARY:Old project | {on(2)}",
      "UID:b4 | SUMMARY:All hands | {on(4)}",
    ])
    expect roomcheck(meetings, [oak, elm], rooms: "8 Oak, London\n4 Elm, London\n") == found([
      march_heading,
      "Compared 3 meetings with 4 bookings.",
      "",
      "RELEASE: bookings that no meeting uses (1)",
      `  "Old project" (Elm, London), 10:00-11:00`,
      "      on 2 March 2027",
      "",
      "BOOK: meetings that have no room (1)",
      `  "Tour" (London), 10:00-11:00; take Elm, London`,
      "      on 3 March 2027",
    ])
  })
}

test "a meeting that moves to an overlapping booking keeps the overlap" with scenarios {
  with_tool(() => {
    meetings = unnamed(["UID:v | SUMMARY:Visit | LOCATION:London | {from("02T1000", "2H")}"])
    bookings = unnamed([
      "UID:b1 | SUMMARY:Alice | LOCATION:Oak\\, London | {from("02T1000", "90M")}",
      "UID:b2 | SUMMARY:Bob | LOCATION:Elm\\, London | {from("02T1030", "2H")}",
    ])
    expect roomcheck(meetings, [bookings], "--list")
      == found([`2027-03-02 shorten "Bob" (Elm, London), 10:30-12:30: unused 12:00-12:30`])
  })
}

test "a site is a meeting's own room if just one listed room is there" with scenarios {
  with_tool(() => {
    meetings = unnamed([
      "SUMMARY:Tour | LOCATION:Leeds | {on(2)}",
      "SUMMARY:Talk | LOCATION:Oak, London; Elm, London | {on(3)}",
    ])

    exports = empty_rooms(["Oak, London", "Elm, London", "Ash, Leeds"])
    result =
      roomcheck(meetings, exports, "--list", rooms: "4 Oak, London\n4 Elm, London\n8 Ash, Leeds")
    expect result == found([
      `2027-03-02 book "Tour" (Leeds), 10:00-11:00; take Ash, Leeds`,
      `2027-03-03 book "Talk" (Oak, London; Elm, London), 10:00-11:00; `
        + "take Oak, London and Elm, London",
    ])
  })
}

// What the London rooms' names have in common.
table Site | text: Str {
  city     | "London"
  floor    | "floor 2"
  both     | "Floor 2; London"
}

const london_rooms: List<Text> = [
  "Oak, Floor 2, London",
  "Elm, Floor 2, London",
  "Ash, Floor 2, London",
]

// Compares meetings at this place with bookings that share no UID or title with them. A booking's
// place says which of the London rooms has it.
fn in_london(place: Str, meetings: [Sketch], bookings: [Sketch]) -> List<Mismatch> {
  exports = Name.all.map(room => {
    named(london_rooms[Int(room)], bookings.filter(it => it.place == room).map(it => it.times()))
  })

  events = meetings.map(it => "LOCATION:{place} | {it.times()}")
  both = office_of(unnamed(events), exports)
  listed = rooms.read(london_rooms.map(name => "4 {name}\n").join(""), both)
  comparison.compare(both, march_9, true, listed).mismatches
}

test "meetings at a site keep one of its rooms each" (
  site: Site,
  meetings: Sketches,
  bookings: Sketches,
) {
  (wanted, booked) =
    (meetings.map(it => Sketch { ..it, length: 1 }), bookings.map(it => Sketch { ..it, length: 1 }))
  unused = in_london(site.text, wanted, booked).filter(it => it.problem is :unused)
  for hour in 0..=4 {
    expect unused.count(it => it.occurrence.span.start == at("20270309T0{hour}0000"))
      == max(booked.count(it => it.start == hour) - wanted.count(it => it.start == hour), 0)
  }
}

test "meetings at a site are offered rooms as if they had no place" (site: Site, all: Sketches) {
  expect in_london(site.text, all, []).map(it => it.offer)
    == in_london("", all, []).map(it => it.offer)
}
