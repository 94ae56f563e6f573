// A booking of several rooms, in each of their calendars.
import server/scenarios { CommandResult }
import ./command { found, march_heading, roomcheck, with_tool }
import ./offices { compared, march_9 }
import ./problems { Problem }
import ./samples { named, on, unnamed }

fn hall(uid: Str, title: Str = "Town hall", place: Str = "Oak, Elm") -> Text {
  "UID:{uid} | SUMMARY:{title} | LOCATION:{place} | DTSTART:20270309T100000Z | DURATION:PT2H"
}

// The problems with these meetings, and these bookings in Oak's and Elm's calendars.
fn in_halls(meetings: [Text], oak: [Text], elm: [Text]) -> List<Problem> {
  exports = [named("Oak", oak), named("Elm", elm)]
  compared(unnamed(meetings), exports).mismatches.map(it => it.problem)
}

fn town_hall(uid: Str, day: Int) -> Text {
  "UID:{uid} | SUMMARY:Town hall | LOCATION:Oak\\, Elm | {on(day)}"
}

test "one booking in two rooms' calendars counts once, under either UID" with scenarios {
  with_tool(() => {
    meetings = unnamed([town_hall("m1", 2), "UID:e3 | SUMMARY:All hands | {on(16)}"])
    oak = named("Oak", [town_hall("o1", 2), town_hall("o2", 9), town_hall("a3", 16)])
    elm = named("Elm", [town_hall("e1", 2), town_hall("e2", 9), town_hall("e3", 16)])
    expect roomcheck(meetings, [oak, elm], "--list --strict")
      == found([`2027-03-09 release "Town hall" (Oak, Elm), 10:00-11:00`])
  })
}

test "two bookings of two rooms in one calendar are still a double" with scenarios {
  with_tool(() => {
    oak = named("Oak", [town_hall("o1", 2), town_hall("o2", 2)])
    elm = named("Elm", [town_hall("e1", 2)])
    expect roomcheck(unnamed([town_hall("m1", 2)]), [oak, elm], "--list") == found([
      `2027-03-02 release "Town hall" (Oak, Elm), 10:00-11:00: `
        + `a double, so keep "Town hall" (Oak, Elm)`,
    ])
  })
}

test "a booking of two rooms is paired by its title in either calendar" with scenarios {
  with_tool(() => {
    meetings = unnamed(["UID:t | SUMMARY:Town hall | {on(2)}"])
    oak = named("Oak", [town_hall("b", 2)])
    for place in [`Oak\, Elm`, `Elm\, Oak`] {
      elm = named("Elm", ["UID:b | SUMMARY:Busy | LOCATION:{place} | {on(2)}"])
      stdout = "{march_heading}\nCompared 1 meeting with 1 booking.\n\nThe calendars agree.\n"
      expect roomcheck(meetings, [oak, elm], "--strict") == CommandResult { stdout }
    }
  })
}

test "a booking of two rooms serves meetings in turn, each by another of its UIDs" {
  first = "UID:o | DTSTART:20270309T100000Z | DURATION:PT1H"
  second = "UID:e | DTSTART:20270309T110000Z | DURATION:PT1H"
  expect in_halls([first, second], [hall("o")], [hall("e")]) == []
}

test "two meetings at once can't share a booking of two rooms, unless each made its own" {
  expect in_halls([hall(each("m", "o", "e")), hall("n")], [hall("o")], [hall("e")]) == [:no_room]
  expect in_halls([hall("o"), hall("e")], [hall("o")], [hall("e")]) == []
}

test "an invitation that both rooms have doesn't hide a double in one of them" {
  (both, single) =
    ([hall("m"), hall(each("a", "z"))], [hall("m", place: each("Oak, Elm", "Elm, Oak"))])
  expect in_halls([hall("m")], both, single) == [:unused]
  expect in_halls([hall("m")], single, both) == [:unused]
}

test "a copy in another calendar, with another title, doesn't keep two rooms' bookings apart" {
  exports = [
    named("Oak", [hall("o")]),
    named("Elm", [hall("e")]),
    named("All rooms", [hall(each("o", "e"), "Busy")]),
  ]
  expect compared(unnamed([]), exports).booking_count == 1
}

// A calendar, by its name and the room that it's named after.
table Desk | title: Str       | room: Str {
  oak      | "Oak"            | "oak"
  also_oak | "OAK"            | "oak"
  elm      | "Elm"            | "elm"
  ash      | "Ash, East wing" | "ash"
  general  | "All rooms"      | "all"
  unnamed  | ""               | "none"
}

table Hall | text: Str                  | rooms: Str {
  two      | "Oak, Elm"                 | "oak elm"
  turned   | "elm; oak"                 | "oak elm"
  three    | "Oak, Elm, Ash, East wing" | "oak elm ash"
  one      | "Oak, tea"                 | "oak"
}

data Held { desk: Desk, hall: Hall, is_party: Bool, is_long: Bool, has_uid: Bool }

type Holds = List<Held> where it.size <= 8

fn Held.times(self) -> Text { "DTSTART:20270309T100000Z | DURATION:PT{1 + Int(@is_long)}H" }

// Each booking's UID is its position, if it has one.
fn by_desk(all: [Held]) -> List<Text> {
  Desk.all.map(desk => {
    var events = List<Text>()
    for at, it in all {
      if it.desk != desk { continue }
      names = "SUMMARY:{if it.is_party { "Party" } else { "Talk" }} | LOCATION:{it.hall.text}"
      events.push("{names} | {it.times()}{if it.has_uid { " | UID:{at}" } else { "" }}")
    }

    named(desk.title, events)
  })
}

// Of bookings that look alike, there are as many as the fullest of their rooms' calendars has.
fn bookings_among(all: [Held]) -> Int {
  own = all.filter(it => it.hall.rooms.contains(it.desk.room))
  alike = own.group_by(it => (copy it.hall.rooms, it.is_party, it.is_long)).values()
  all.size - own.size + alike.sum(group => {
    group.map(it => group.count(other => other.desk.room == it.desk.room)).max() else 0
  })
}

test "a booking counts once however many of its rooms' calendars have it" (all: Holds) {
  result = compared(unnamed([]), by_desk(all))
  expect result.booking_count == bookings_among(all)
  expect compared(unnamed([]), by_desk(all).reversed()) == result
}

test "a meeting with only a booking's UID keeps it, whichever calendar that's from" (all: Holds) {
  for at, it in all {
    if not it.has_uid { continue }
    result = compared(unnamed(["UID:{at} | {it.times()}"]), by_desk(all), march_9, is_strict: true)
    expect result.mismatches.map(other => other.problem)
      == List.filled(bookings_among(all) - 1, Problem.unused)
  }
}

test "a meeting with only a booking's title keeps it, whichever copy has that" (all: Holds) {
  // Each is a copy of one invitation, so those that list the same rooms count as one.
  exports = all.map(it => {
    event = hall("b", if it.is_party { "Party" } else { "Talk" }, it.hall.text)
    named(it.desk.title, [event])
  })

  parties = Set.of(all.filter(it => it.is_party).map(it => copy it.hall.rooms)).size
  meetings = List.filled(parties, hall("", "Party", ""))
  result = compared(unnamed(meetings), exports, march_9, is_strict: true)
  expect not result.mismatches.any(it => it.problem is :no_room)
}
