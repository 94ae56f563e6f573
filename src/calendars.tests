// These read whole exports, since a change may be in another VCALENDAR than its series.
import server/scenarios
import ./command { found, roomcheck, trouble, with_tool }
import ./office { Refusal }
import ./offices { bookings_in, meetings_in }
import ./samples { attendee, change_of, daily, named, on, plan_in_oak, unnamed, weekly }

// A line that makes an event repeat, and the same in other words.
table Repeat | line: Str                                 | restated: Str {
  weekdays   | "RRULE:FREQ=WEEKLY;BYDAY=MO,TU"           | "rrule:BYDAY=TU,MO;INTERVAL=1;FREQ=WEEKLY"
  thrice     | "RRULE:FREQ=DAILY;COUNT=3"                | "RRULE:COUNT=3;FREQ=DAILY"
  dates      | "RDATE:20270320T100000Z,20270321T100000Z" | "RDATE:20270321T100000Z"
  day        | "RDATE;VALUE=DATE:20270322"               | "RDATE:20270322T100000Z"
  period     | "RDATE:20270320T100000Z/PT3H"             | "RDATE:20270320T100000Z/20270320T130000Z"
}

type Repeats = List<Repeat> where it.size <= 3

// What becomes of a change. Only a room's answer in an export of bookings counts.
type Fate = stands | cancelled | outdated | declined

// Where the change's series is.
type Home = beside | apart | other_calendar | changed_already | missing

fn refused_line(export: Str, are_bookings: Bool = false) -> Int? {
  _ = (if are_bookings { bookings_in(export) } else { meetings_in(export) }) catch refusal {
    return if refusal is :invalid(_, invalid) { invalid.line } else { none }
  }

  none
}

test "a change that stands is refused at the first repeat that its series lacks" (
  of_series: Repeats,
  of_change: Repeats,
  is_restated: Bool,
  fate: Fate,
  home: Home,
  are_bookings: Bool,
) {
  whole = "UID:p | DTSTART:20270301T100000Z | DURATION:PT1H"
    + of_series.map(it => " | {it.line}").join("")
  moved = "{change_of(2)} | DTSTART:20270305T150000Z" + match fate {
    :cancelled => " | STATUS:CANCELLED"
    :declined => " | {attendee("ROOM", "Oak", "DECLINED")}"
    :stands | :outdated => ""
  }

  // The change comes first, with its repeats from line 4 on.
  repeats = of_change.map(it => "{if is_restated { it.restated } else { it.line }} | ").join("")
  exports = [repeats + moved, moved].map(change => {
    var events: List<Text> = [change]
    if fate is :outdated { events.push("{change_of(2)} | SEQUENCE:1") }
    match home {
      :beside => named("Oak", events + [whole])
      :apart => named("Oak", events) + named("Oak", [whole])
      :other_calendar => named("Oak", events) + named("Elm", [whole])
      :changed_already => named("Oak", events) + named("Oak", [whole, change_of(2)])
      :missing => named("Oak", events + [whole.replace("UID:p", "UID:q")])
    }
  })

  stands = fate is :stands or (fate is :declined and not are_bookings)
  if stands and of_change.find_where(it => home is :missing or not of_series.has(it)) is some(own) {
    expect refused_line(exports[0], are_bookings) == 4 + own
  } else if are_bookings {
    expect bookings_in(exports[0]) == bookings_in(exports[1])
  } else {
    expect meetings_in(exports[0]) == meetings_in(exports[1])
  }
}

test "a change may be given twice with a copy of its series' rule" {
  change = "{change_of(2)} | RRULE:FREQ=DAILY;COUNT=5"
  expect meetings_in(unnamed([daily, change, change])).size == 5
}

test "a change's rule isn't a copy for being in another version of its series" {
  shorter = daily.replace("COUNT=5", "COUNT=3")
  own = unnamed(["RRULE:FREQ=DAILY;COUNT=5 | {change_of(2)}", shorter])
  expect refused_line(own + unnamed([daily])) == 3
}

test "a change to this and later occurrences is refused for dates or a rule of its own" {
  range = change_of(2).replace("-ID", "-ID;RANGE=THISANDFUTURE")
  expect refused_line(unnamed(["RDATE:20270320 | {range}", daily])) == 3
  reason = "RECURRENCE-ID has RANGE=THISANDFUTURE, which can't go with the RRULE at line 3"
  expect meetings_in(unnamed(["RRULE:FREQ=WEEKLY | {range}", daily])) fails Refusal.invalid(
    "m",
    Invalid { line: 5, reason },
  )
}

test "a changed occurrence with a rule of its own is refused" with scenarios {
  with_tool(() => {
    own_rule = "RRULE:FREQ=WEEKLY;BYDAY=WE;COUNT=3"
    meetings = unnamed([
      "UID:m | {plan_in_oak} | {on(2)} | {weekly(2)}",
      "UID:m | {plan_in_oak} | {on(10)} | RECURRENCE-ID:20270309T100000Z | {own_rule}",
    ])

    bookings = ["UID:a | {plan_in_oak} | {on(2)}", "UID:b | {plan_in_oak} | {on(10)} | {own_rule}"]
    expect roomcheck(meetings, [unnamed(bookings)], "--list")
      == trouble("m.ics, line 17: RRULE repeats a changed occurrence, and isn't its series' own")
  })
}

test "a carriage return that would swallow a rule is refused" with scenarios {
  with_tool(() => {
    meeting = "UID:m | {plan_in_oak} | {on(2)} | DESCRIPTION:Agenda\r{weekly(4)}"
    bookings = unnamed(["UID:b | {plan_in_oak} | {on(2)} | {weekly(4)}"])
    expect roomcheck(unnamed([meeting]), [bookings], "--list")
      == trouble("m.ics, line 8: RRULE comes after a carriage return with no line feed")
  })
}

test "a carriage return in a text, and a copy of a series' rule, are harmless" with scenarios {
  with_tool(() => {
    meetings = unnamed([
      "UID:m | {plan_in_oak} | {on(2)} | {weekly(4)} | DESCRIPTION:Agenda\rFirst item: budget",
      "UID:m | {plan_in_oak} | {on(10)} | RECURRENCE-ID:20270309T100000Z | {weekly(4)}",
    ])

    bookings = unnamed(["UID:b | {plan_in_oak} | {on(2)} | {weekly(4)}"])
    expect roomcheck(meetings, [bookings], "--list") == found([
      `2027-03-09 release "Plan" (Oak), 10:00-11:00`,
      `2027-03-10 book "Plan" (Oak), 10:00-11:00`,
    ])
  })
}
