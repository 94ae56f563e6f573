import server/scenarios { CommandResult }
import ./command { april_30, found, roomcheck, with_tool }
import ./offices { compared, march_9, office_of }
import ./samples { attendee, from, long_ago, named, oak_review, on, tuesdays, unnamed, zoned }

table Part | text: Str {
  oak      | "Oak"
  elm      | "Elm"
  ash      | "Ash, East wing"
  floor    | "Floor 2"
}

type Parts = List<Part> where it.size <= 3

// The ways in which an export can mention a place, and whether it's then a booking's whole place.
table Mention    | is_booked: Bool {
  location       | true
  calendar       | true
  moved_to       | true
  moved_alone    | true
  in_list        | false
  empty_calendar | false
  cancelled      | false
  declined       | false
}

fn Mention.export(self, place: Str) -> Text {
  past = "UID:old | DTSTART:20200107T100000Z | DURATION:PT1H"
  change = "UID:old | RECURRENCE-ID:20200107T100000Z"
  match self {
    :location => unnamed(["{past} | LOCATION:{place.upper_ascii()}"])
    :calendar => named(place, [past])
    :moved_to => unnamed(["{past} | LOCATION:Yew", "{change} | LOCATION:{place}"])
    :moved_alone => unnamed(["{past} | LOCATION:{place} | STATUS:CANCELLED", change])
    :in_list => named(place, ["{past} | LOCATION:{place}; tea"])
    :empty_calendar => named(place, [])
    :cancelled => named(place, ["{past} | STATUS:CANCELLED"])
    :declined => named(place, ["{past} | {attendee("ROOM", place, "DECLINED")}"])
  }
}

type Mentions = List<(Part, Mention)> where it.size <= 4

fn listed(parts: [Part]) -> Text { parts.map(it => it.text).join("; ") }

test "two lists agree just when both have some booking's whole place" (
  wanted: Parts,
  booked: Parts,
  mentions: Mentions,
) {
  // Neither place is the other's, or a part of it.
  meetings = unnamed(["LOCATION:{listed(wanted)}; catering | {on(9)}"])
  var bookings: List<Text> = [unnamed(["LOCATION:laptop; {listed(booked)} | {on(9)}"])]
  for (part, mention) in mentions { bookings.push(mention.export(part.text)) }
  result = compared(meetings, bookings, march_9, is_strict: true)
  is_shared = mentions.any(((part, how)) => how.is_booked and wanted.has(part) and booked.has(part))
  expect result.mismatches.size == if is_shared { 0 } else { 2 }
}

test "a room is known even if it has no booking near the period" {
  bookings = unnamed(["LOCATION:Elm | {on(9)}", long_ago("Oak")])
  expect compared(unnamed(["LOCATION:Oak | {on(9)}"]), [bookings]).mismatches.size == 2
}

type Location = missing | oak | elm

test "a calendar is a room's own unless it has bookings, and all are elsewhere" (
  all: List<Location>,
) {
  events = all.map(it => {
    "DTSTART:20270105{if it is :missing { "" } else { " | LOCATION:{it.name}, Floor 2" }}"
  })

  export = named("Oak", events)
  expect office_of(export, [export]).rooms().has("oak")
    == (all.is_empty() or all.any(it => it != :elm))
}

test "two lists share a room that's booked by itself, and not a floor" with scenarios {
  with_tool(() => {
    meetings = unnamed([
      "UID:m1 | SUMMARY:Plan | LOCATION:Oak\\; catering | {on(2)}",
      "UID:m2 | SUMMARY:Review | LOCATION:Oak\\; Video call | {on(3)}",
      "UID:m3 | SUMMARY:Sales | LOCATION:Oak\\, Floor 2 | {on(4)}",
    ])

    bookings = unnamed([
      "UID:b0 | SUMMARY:Induction | LOCATION:Oak | DTSTART:20260105T100000Z | DURATION:PT1H",
      "UID:b1 | SUMMARY:Pat | LOCATION:Oak\\; bring laptop | {on(2)}",
      "UID:b2 | SUMMARY:Sam | LOCATION:Elm\\; Oak | {on(3)}",
      "UID:b3 | SUMMARY:Old project | LOCATION:Elm\\, Floor 2 | {on(4)}",
    ])
    expect roomcheck(meetings, [bookings], "--list") == found([
      `2027-03-04 book "Sales" (Oak, Floor 2), 10:00-11:00`,
      `2027-03-04 release "Old project" (Elm, Floor 2), 10:00-11:00`,
    ])
  })
}

test "a booking with no place is in its calendar's room, for every purpose" with scenarios {
  with_tool(() => {
    meetings = unnamed([
      "UID:p | SUMMARY:Plan | LOCATION:Oak\\; catering | {on(3)}",
      "UID:q | SUMMARY:Board | {on(4)}",
    ])
    declined = attendee("ROOM", "Floor 2, Ash", "DECLINED")
    exports = [
      named("Oak", ["UID:b1 | SUMMARY:Pat | LOCATION:Zoom | {on(2)}"]),
      unnamed(["UID:b2 | SUMMARY:Sam | LOCATION:Oak\\; laptop | {from("03T0945", "75M")}"]),
      named(`Ash\, Floor 2`, ["UID:b3 | SUMMARY:Board | LOCATION:Teams | {on(4)} | {declined}"]),
    ]

    // It's shown there, it makes Oak a room that two lists can share, and Ash can decline it.
    expect roomcheck(meetings, exports, "--list") == found([
      `2027-03-02 release "Pat" (Oak), 10:00-11:00`,
      `2027-03-03 shorten "Sam" (Oak; laptop), 09:45-11:00: unused 09:45-10:00`,
      `2027-03-04 book "Board", 10:00-11:00`,
    ])
  })
}

test "the name of a calendar of other rooms isn't taken for a room" with scenarios {
  with_tool(() => {
    meetings = zoned(["LOCATION:Head office | {tuesdays}"])
    exports = [zoned([]), zoned([oak_review], "Head office")]
    expect roomcheck(meetings, exports, "--list", to: april_30) == CommandResult {}
  })
}
