import server/scenarios
import ./command { found, march_heading, roomcheck, with_tool }
import ./findings
import ./offices { compared }
import ./samples { from, named, on, one_by_one, unnamed, weekly }

const plans =
  "UID:p | LOCATION:Oak | DTSTART:20270301T100000Z | DURATION:PT1H | RRULE:FREQ=DAILY;COUNT=5"

table Change | lines: Str {
  cancelled  | "STATUS:CANCELLED"
  moved      | "DTSTART:20270320T150000Z"
  longer     | "DURATION:PT2H"
  rehoused   | "LOCATION:Elm"
}

type Changes = List<Change> where it.size <= 5

test "an occurrence may be cancelled in a VCALENDAR of its own" {
  meetings = one_by_one([plans, "UID:p | RECURRENCE-ID:20270302T100000Z | STATUS:CANCELLED"])
  result = compared(meetings, [unnamed([plans])])
  expect result.mismatches.map(it => it.problem) == [:unused]
}

test "a series is the same in one VCALENDAR as in one for each event" (changes: Changes) {
  var events: List<Text> = [plans]
  for index, change in changes {
    events.push("UID:p | RECURRENCE-ID:2027030{index + 1}T100000Z | {change.lines}")
  }

  (together, apart) = (unnamed(events), one_by_one(each(events, events.reversed())))
  result = if each(true, false) { compared(together, [apart]) } else { compared(apart, [together]) }
  expect result.mismatches == [] and result.meeting_count == result.booking_count
}

test "a change in one room's calendar leaves another room's booking alone" {
  moved = "UID:p | RECURRENCE-ID:20270302T100000Z | DURATION:PT1H | LOCATION:Elm"
  bookings: List<Text> = if each(true, false) {
    [named("Oak", [plans]) + named("Elm", [moved])]
  } else {
    [unnamed([plans]), unnamed([moved])]
  }

  result = compared(unnamed([plans, moved]), bookings)
  expect result.mismatches.map(it => (findings.action_for(it), copy it.occurrence.label.place.text))
    == [(:check, "Oak")]
}

test "stray changes apply to the latest version of their series" with scenarios {
  with_tool(() => {
    plan = "SUMMARY:Plan | {on(2)} | {weekly(5)}"
    earlier = "UID:p | SUMMARY:Plan | {from("02T0800")} | {weekly(5)}"
    meetings = unnamed([earlier, "UID:p | {plan} | SEQUENCE:1"]) + one_by_one([
      "UID:p | RECURRENCE-ID:20270309T100000Z | STATUS:CANCELLED",
      "UID:p | RECURRENCE-ID;RANGE=THISANDFUTURE:20270323T100000Z | DTSTART:20270323T103000Z",
    ])
    expect roomcheck(meetings, [named("Oak", ["UID:b | {plan}"])]) == found([
      march_heading,
      "Compared 4 meetings with 5 bookings.",
      "",
      "RELEASE: bookings that no meeting uses (1)",
      `  "Plan" (Oak), 10:00-11:00`,
      "      on 9 March 2027",
      "",
      "EXTEND: bookings that fall short of their meetings (2)",
      `  "Plan", 10:30-11:30: extend "Plan" (Oak) to cover 11:00-11:30`,
      "      on 23 March and 30 March 2027",
      "",
      "SHORTEN: bookings to keep, which are longer than their meetings (2)",
      `  "Plan" (Oak), 10:00-11:00: unused 10:00-10:30`,
      "      on 23 March and 30 March 2027",
    ])
  })
}
