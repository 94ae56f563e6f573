// What the command says of each kind of mismatch.
import server/scenarios { CommandResult }
import ./command { april_30, found, march_heading, roomcheck, with_tool }
import ./samples { from, oak_review, on, plan_in_oak, tuesdays, unnamed, zoned }

test "a room that's still held for a meeting that ended is to be released" with scenarios {
  with_tool(() => {
    meeting = "SUMMARY:Review | {tuesdays};UNTIL=20270301"
    stdout = """
      From 1 March 2027 to 30 April 2027, in the time zone London.
      Compared 0 meetings with 4 bookings.

      RELEASE: bookings that no meeting uses (4)
        "Review" (Oak), 10:00-11:00
            every second Tuesday since 9 March 2027

      """
    result = roomcheck(zoned([meeting]), [zoned([oak_review])], to: april_30)
    expect result == CommandResult { exit_code: 1, stdout }
  })
}

test "a split series agrees, and the rest is told in patterns" with scenarios {
  with_tool(() => {
    review = "SUMMARY:Review | {tuesdays}"
    sales = "SUMMARY:Sales | DURATION:PT1H"
    payroll = "SUMMARY:Payroll | DURATION:PT1H | RRULE:FREQ=MONTHLY;BYDAY=-1FR"
    meetings = zoned([
      "UID:s | {sales} | DTSTART;TZID=London:20270107T140000 | RRULE:FREQ=WEEKLY",
      "UID:r | {review};UNTIL=20270301T000000Z",
      "UID:p | {payroll} | DTSTART;TZID=London:20270129T160000",
    ])
    booked = [
      "UID:b1 | {sales} | DTSTART:20270107T140000Z | RRULE:FREQ=DAILY;INTERVAL=7;COUNT=12",
      "UID:b2 | {sales} | DTSTART:20270401T130000Z | RRULE:FREQ=WEEKLY",
      "UID:b3 | {review} | EXDATE;TZID=London:20270420T100000",
    ]

    result = roomcheck(meetings, [zoned(booked, "Oak")], from: "2027-01-01", to: "2027-06-30")
    expect result == found([
      "From 1 January 2027 to 30 June 2027, in the time zone London.",
      "Compared 35 meetings with 37 bookings.",
      "",
      "RELEASE: bookings that no meeting uses (8)",
      `  "Review" (Oak), 10:00-11:00`,
      "      every second Tuesday since 9 March 2027, except 20 April 2027",
      "",
      "BOOK: meetings that have no room (6)",
      `  "Payroll", 16:00-17:00`,
      "      the last Friday of every month since 29 January 2027",
    ])
  })
}

test "of a room that's booked twice over, one booking is to be kept" with scenarios {
  with_tool(() => {
    result =
      roomcheck(zoned([oak_review]), [zoned([oak_review, oak_review])], "--list", to: april_30)
    expect result.stdout.lines()[0]
      == `2027-03-09 release "Review" (Oak), 10:00-11:00: a double, so keep "Review" (Oak)`
  })
}

test "a booking that ran out is to be extended, and a hole in one is to be booked" with scenarios {
  with_tool(() => {
    ended = "{oak_review};UNTIL=20270401 | EXDATE:20270309T100000Z"
    meetings = zoned(["SUMMARY:Design | {tuesdays}"])
    result = roomcheck(meetings, [zoned([ended])], "--list", to: april_30)
    expect result.stdout.lines() == [
      `2027-03-09 book "Design", 10:00-11:00`,
      `2027-04-06 extend "Design", 10:00-11:00: extend "Review" (Oak), which has run out`,
      `2027-04-20 extend "Design", 10:00-11:00: extend "Review" (Oak), which has run out`,
    ]
  })
}

test "a booking that's still there isn't said to have run out" with scenarios {
  with_tool(() => {
    // The review takes one day off, so the call has its room that once.
    meetings = zoned(["{oak_review} | EXDATE:20270309T100000Z", "SUMMARY:Call | {tuesdays}"])
    result = roomcheck(meetings, [zoned([oak_review])], "--list", to: april_30)
    expect result.stdout.lines()[0] == `2027-03-23 book "Call", 10:00-11:00`
  })
}

test "a meeting that's crowded out of its booking isn't told to extend it" with scenarios {
  with_tool(() => {
    later = "SUMMARY:Plan | LOCATION:Oak | {tuesdays.replace("T100000", "T103000")}"
    bookings = zoned([oak_review.replace("PT1H", "PT90M")])
    result = roomcheck(zoned([oak_review, later]), [bookings], "--list", to: april_30)
    expect result.stdout.lines()[0]
      == `2027-03-09 book "Plan" (Oak), 10:30-11:30: no room for 10:30-11:00, `
        + `and another meeting uses "Review" (Oak)`
  })
}

test "a meeting that moved by half an hour, or to another room, keeps its booking" with scenarios {
  with_tool(() => {
    later = zoned([oak_review.replace("T100000", "T103000")])
    expect roomcheck(later, [zoned([oak_review])], "--list", to: april_30).stdout.lines()[..2] == [
      `2027-03-09 extend "Review" (Oak), 10:30-11:30: extend "Review" (Oak) to cover 11:00-11:30`,
      `2027-03-09 shorten "Review" (Oak), 10:00-11:00: unused 10:00-10:30`,
    ]

    moved = zoned([oak_review.replace("Oak", "Elm")])
    bookings = zoned([oak_review, "LOCATION:Elm | DTSTART:20200101"])
    expect roomcheck(moved, [bookings], "--list", to: april_30).stdout.lines()[0]
      == `2027-03-09 check "Review" (Oak), 10:00-11:00: the meeting is "Review" (Elm)`
  })
}

test "a report has a crowded meeting, and a booking to check that runs overnight" with scenarios {
  with_tool(() => {
    meetings = unnamed([
      "UID:a | SUMMARY:Review | LOCATION:Oak | {on(2)}",
      "UID:b | {plan_in_oak} | {from("02T1030")}",
      "UID:c | SUMMARY:Launch | LOCATION:Elm | {from("31T2200", "4H")}",
    ])
    oak = samples.named("Oak", [
      "UID:b1 | SUMMARY:Review | {from("02T1000", "90M")}",
      "UID:b2 | SUMMARY:Launch | {from("31T2200", "5H")}",
    ])
    expect roomcheck(meetings, [oak, samples.named("Elm", [])]) == found([
      march_heading,
      "Compared 3 meetings with 2 bookings.",
      "",
      "BOOK: meetings that have no room (1)",
      `  "Plan" (Oak), 10:30-11:30: no room for 10:30-11:00, `
        + `and another meeting uses "Review" (Oak)`,
      "      on 2 March 2027",
      "",
      "CHECK: bookings to keep, whose meetings name another room (1)",
      `  "Launch" (Oak), 22:00-03:00 (+1 day): the meeting is "Launch" (Elm)`,
      "      on 31 March 2027",
    ])
  })
}

test "a title can't send the terminal commands, or add lines" with scenarios {
  with_tool(() => {
    meetings = zoned(["SUMMARY:a\u{1b}[2J\\nb | {tuesdays}"])
    result = roomcheck(meetings, [zoned([])], "--list", to: april_30)
    expect result.stdout.lines()[0] == "2027-03-09 book \"a\u{fffd}[2J b\", 10:00-11:00"
  })
}
