import ./findings { Action }
import ./offices { compared, march_9, office_of, sketched }
import ./samples { at, day, long_ago, named, on, unnamed, zoned }
import ./sketches { Name, Sketch, Sketches }

// Compares these events over March and April 2027, when the clocks change, for an office in London.
fn in_spring(meetings: [Text], bookings: [Text]) -> Comparison {
  both = office_of(zoned(meetings), [zoned(bookings)], "London")
  compare(both, Period { first: day("20270301"), last: day("20270430") }, true)
}

fn local_hour(start: Str, zone: Str = "London") -> Text {
  "DTSTART;TZID={zone}:{start} | DURATION:PT1H"
}

test "differently written series agree" {
  first = local_hour("20270309T100000")
  in_utc = "DTSTART:20270309T100000Z | DTEND:20270309T110000Z"
  weekly = "{first} | RRULE:FREQ=WEEKLY"

  // Each of these is 10:00 in London on 9 and 23 March, and on 6 and 20 April.
  ways: List<List<Text>> = [
    ["{weekly};INTERVAL=2"],
    [
      "{local_hour("20200107T100000")} | RRULE:FREQ=DAILY;INTERVAL=14;UNTIL=20270101",
      "{first} | RRULE:FREQ=DAILY;INTERVAL=14",
    ],
    ["{weekly};COUNT=7 | EXDATE:20270316T100000Z,20270330T090000Z,20270413T090000Z"],
    ["{in_utc} | RDATE:20270323T100000Z,20270406T090000Z,20270420T090000Z"],
    [
      "{first} | RRULE:FREQ=MONTHLY;BYDAY=2TU,4TU;COUNT=2",
      "{local_hour("20270406T050000", "New York")} | RRULE:FREQ=MONTHLY;BYMONTHDAY=6,20",
    ],
    [
      "UID:a | {weekly};INTERVAL=3;COUNT=3",
      "UID:a | RECURRENCE-ID:20270330T090000Z | {local_hour("20270323T100000")}",
      local_hour("20270406T100000"),
    ],
  ]

  meetings = ways[each(0..ways.size)]
  bookings = ways[each(0..ways.size)]
  result = in_spring(meetings, bookings)
  expect result.mismatches.is_empty() and result.meeting_count == 4 and result.booking_count == 4
}

test "series in two zones part for the weeks between their clock changes" {
  result = in_spring(
    ["{local_hour("20270302T050000", "New York")} | RRULE:FREQ=WEEKLY"],
    ["{local_hour("20270302T100000")} | RRULE:FREQ=WEEKLY"],
  )
  starts = ["20270316T090000", "20270323T090000", "20270316T100000", "20270323T100000"]
  expect result.mismatches.map(it => it.occurrence.span.start) == starts.map(start => at(start))
}

test "a booking isn't released when its meeting is just outside the period" {
  result = in_spring(
    ["SUMMARY:Launch | {local_hour("20270501T000000")}"],
    ["SUMMARY:Launch | DTSTART:20270430T230000 | DURATION:PT2H"],
  )
  expect result.mismatches.size == 1 and result.mismatches[0].problem is :spare(_)
}

// A meeting's place and its booking's, which don't contradict each other.
table Places | meeting: Str | booking: Str {
  neither    | ""           | ""
  booked     | ""           | "Elm"
  online     | "Call"       | "Pine"
  named      | "Oak"        | ""
  both       | "Ash"        | "Ash"
}

test "simultaneous meetings agree with their bookings, whichever of them say the room" {
  all = [each(Places.all), each(Places.all), each(Places.all)]
  title = each("", "Plan")
  start = "SUMMARY:{title} | {on(9)}"
  meetings = all.map(it => "LOCATION:{it.meeting} | {start}")
  bookings = all.map(it => "LOCATION:{it.booking} | {start}") + [long_ago("Oak")]
  result = compared(unnamed(meetings), [unnamed(bookings)], march_9)
  expect result.mismatches == [] and result.meeting_count == 3
}

test "the order of the events changes nothing" (meetings: Sketches, bookings: Sketches) {
  expect sketched(meetings.reversed(), bookings.reversed()).mismatches
    == sketched(meetings, bookings).mismatches
  expect sketched(meetings, meetings.reversed()).mismatches == []
}

test "a booking of no length is counted as left out, if it's in the period" {
  result = in_spring([], ["DTSTART:20270309T100000Z", "DTSTART:20270228T100000Z"])
  expect result.mismatches.is_empty() and result.booking_count == 0 and result.left_out == 1
}

fn held_in(place: Str) -> Text { "LOCATION:{place} | {local_hour("20270309T100000")}" }

test "a meeting keeps the rooms that it lists, with commas in their names or in another order" {
  both = held_in("Oak, Floor 2; Elm, Floor 2")
  expect in_spring([both], [held_in("Oak, Floor 2"), held_in("Elm, Floor 2")]).mismatches == []
  expect in_spring([held_in("Oak, Elm")], [held_in("Elm; Oak")]).paired_by_time_alone == 0
}

test "an online meeting doesn't use a room whose booking is online too" {
  call = "LOCATION:Microsoft Teams Meeting | {local_hour("20270309T103000")}"
  result = in_spring([call], [held_in("Microsoft Teams Meeting; Oak")])
  expect result.mismatches.map(it => it.problem) == [:no_room, :unused]
}

// What's found, without the names, if these words are added to every place. The bookings are in
// Ash's own calendar.
fn found_with(words: Str, meetings: [Sketch], bookings: [Sketch]) -> List<(Span, Action)> {
  exports = [meetings, bookings].map(all => {
    named("Ash", all.map(it => {
      "SUMMARY:{it.title.text} | LOCATION:{words}{it.place.room} | {it.times()}"
    }))
  })

  result = compared(exports[0], [exports[1]], march_9)
  result.mismatches.map(it => (it.occurrence.span, findings.action_for(it)))
}

test "holding every meeting online too changes nothing" (meetings: Sketches, bookings: Sketches) {
  words = each("Microsoft Teams Meeting; ", "zoom meeting, ", "Zoom; ", "TEAMS, ")
  expect found_with(words, meetings, bookings) == found_with("", meetings, bookings)
}

// What the London rooms' names have in common.
table Site | text: Str {
  city     | "London"
  floor    | "floor 2"
  both     | "Floor 2; London"
}

const london_rooms: List<Text> = [
  "Oak, Floor 2, London",
  "Elm, Floor 2, London",
  "Ash, Floor 2, London",
]

// Compares meetings at this place with bookings that share no UID or title with them. A booking's
// place says which of the London rooms has it.
fn in_london(place: Str, meetings: [Sketch], bookings: [Sketch]) -> List<Mismatch> {
  exports = Name.all.map(room => {
    named(london_rooms[Int(room)], bookings.filter(it => it.place == room).map(it => it.times()))
  })

  events = meetings.map(it => "LOCATION:{place} | {it.times()}")
  both = office_of(unnamed(events), exports)
  listed = rooms.read(london_rooms.map(name => "4 {name}\n").join(""), both)
  compare(both, march_9, true, listed).mismatches
}

test "meetings at a site keep one of its rooms each" (
  site: Site,
  meetings: Sketches,
  bookings: Sketches,
) {
  (wanted, booked) =
    (meetings.map(it => Sketch { ..it, length: 1 }), bookings.map(it => Sketch { ..it, length: 1 }))
  unused = in_london(site.text, wanted, booked).filter(it => it.problem is :unused)
  for hour in 0..=4 {
    expect unused.count(it => it.occurrence.span.start == at("20270309T0{hour}0000"))
      == max(booked.count(it => it.start == hour) - wanted.count(it => it.start == hour), 0)
  }
}

test "meetings at a site are offered rooms as if they had no place" (site: Site, all: Sketches) {
  expect in_london(site.text, all, []).map(it => it.offer)
    == in_london("", all, []).map(it => it.offer)
}
