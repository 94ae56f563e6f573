import ./offices { compared, march_9, office_of, sketched }
import ./samples { at, day, long_ago, on, unnamed, zoned }
import ./sketches { Sketches }

// Compares these events over March and April 2027, when the clocks change, for an office in London.
fn in_spring(meetings: [Text], bookings: [Text]) -> Comparison {
  both = office_of(zoned(meetings), [zoned(bookings)], "London")
  compare(both, Period { first: day("20270301"), last: day("20270430") }, true)
}

fn local_hour(start: Str, zone: Str = "London") -> Text {
  "DTSTART;TZID={zone}:{start} | DURATION:PT1H"
}

test "differently written series agree" {
  first = local_hour("20270309T100000")
  in_utc = "DTSTART:20270309T100000Z | DTEND:20270309T110000Z"
  weekly = "{first} | RRULE:FREQ=WEEKLY"

  // Each of these is 10:00 in London on 9 and 23 March, and on 6 and 20 April.
  ways: List<List<Text>> = [
    ["{weekly};INTERVAL=2"],
    [
      "{local_hour("20200107T100000")} | RRULE:FREQ=DAILY;INTERVAL=14;UNTIL=20270101",
      "{first} | RRULE:FREQ=DAILY;INTERVAL=14",
    ],
    ["{weekly};COUNT=7 | EXDATE:20270316T100000Z,20270330T090000Z,20270413T090000Z"],
    ["{in_utc} | RDATE:20270323T100000Z,20270406T090000Z,20270420T090000Z"],
    [
      "{first} | RRULE:FREQ=MONTHLY;BYDAY=2TU,4TU;COUNT=2",
      "{local_hour("20270406T050000", "New York")} | RRULE:FREQ=MONTHLY;BYMONTHDAY=6,20",
    ],
    [
      "UID:a | {weekly};INTERVAL=3;COUNT=3",
      "UID:a | RECURRENCE-ID:20270330T090000Z | {local_hour("20270323T100000")}",
      local_hour("20270406T100000"),
    ],
  ]

  meetings = ways[each(0..ways.size)]
  bookings = ways[each(0..ways.size)]
  result = in_spring(meetings, bookings)
  expect result.mismatches.is_empty() and result.meeting_count == 4 and result.booking_count == 4
}

test "series in two zones part for the weeks between their clock changes" {
  result = in_spring(
    ["{local_hour("20270302T050000", "New York")} | RRULE:FREQ=WEEKLY"],
    ["{local_hour("20270302T100000")} | RRULE:FREQ=WEEKLY"],
  )
  starts = ["20270316T090000", "20270323T090000", "20270316T100000", "20270323T100000"]
  expect result.mismatches.map(it => it.occurrence.span.start) == starts.map(start => at(start))
}

test "a booking isn't released when its meeting is just outside the period" {
  result = in_spring(
    ["SUMMARY:Launch | {local_hour("20270501T000000")}"],
    ["SUMMARY:Launch | DTSTART:20270430T230000 | DURATION:PT2H"],
  )
  expect result.mismatches.size == 1 and result.mismatches[0].problem is :spare(_)
}

// A meeting's place and its booking's, which don't contradict each other.
table Places | meeting: Str | booking: Str {
  neither    | ""           | ""
  booked     | ""           | "Elm"
  online     | "Call"       | "Pine"
  named      | "Oak"        | ""
  both       | "Ash"        | "Ash"
}

test "simultaneous meetings agree with their bookings, whichever of them say the room" {
  all = [each(Places.all), each(Places.all), each(Places.all)]
  title = each("", "Plan")
  start = "SUMMARY:{title} | {on(9)}"
  meetings = all.map(it => "LOCATION:{it.meeting} | {start}")
  bookings = all.map(it => "LOCATION:{it.booking} | {start}") + [long_ago("Oak")]
  result = compared(unnamed(meetings), [unnamed(bookings)], march_9)
  expect result.mismatches == [] and result.meeting_count == 3
}

test "the order of the events changes nothing" (meetings: Sketches, bookings: Sketches) {
  expect sketched(meetings.reversed(), bookings.reversed()).mismatches
    == sketched(meetings, bookings).mismatches
  expect sketched(meetings, meetings.reversed()).mismatches == []
}

test "a booking of no length is counted as left out, if it's in the period" {
  result = in_spring([], ["DTSTART:20270309T100000Z", "DTSTART:20270228T100000Z"])
  expect result.mismatches.is_empty() and result.booking_count == 0 and result.left_out == 1
}

fn held_in(place: Str) -> Text { "LOCATION:{place} | {local_hour("20270309T100000")}" }

test "a meeting keeps the rooms that it lists, with commas in their names or in another order" {
  both = held_in("Oak, Floor 2; Elm, Floor 2")
  expect in_spring([both], [held_in("Oak, Floor 2"), held_in("Elm, Floor 2")]).mismatches == []
  expect in_spring([held_in("Oak, Elm")], [held_in("Elm; Oak")]).paired_by_time_alone == 0
}
