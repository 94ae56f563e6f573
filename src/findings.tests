// What the command says of each kind of mismatch.
import server/scenarios { CommandResult }
import ./command { april_30, roomcheck, with_tool }
import ./samples { oak_review, tuesdays, zoned }

test "a room that's still held for a meeting that ended is to be released" with scenarios {
  with_tool(() => {
    meeting = "SUMMARY:Review | {tuesdays};UNTIL=20270301"
    stdout = """
      From 1 March 2027 to 30 April 2027, in the time zone London.
      Compared 0 meetings with 4 bookings.

      RELEASE: bookings that no meeting uses (4)
        "Review" (Oak), 10:00-11:00
            every second Tuesday since 9 March 2027

      """
    result = roomcheck(zoned([meeting]), [zoned([oak_review])], to: april_30)
    expect result == CommandResult { exit_code: 1, stdout }
  })
}

test "of a room that's booked twice over, one booking is to be kept" with scenarios {
  with_tool(() => {
    result =
      roomcheck(zoned([oak_review]), [zoned([oak_review, oak_review])], "--list", to: april_30)
    expect result.stdout.lines()[0]
      == `2027-03-09 release "Review" (Oak), 10:00-11:00: a double, so keep "Review" (Oak)`
  })
}

test "a booking that ran out is to be extended, and a hole in one is to be booked" with scenarios {
  with_tool(() => {
    ended = "{oak_review};UNTIL=20270401 | EXDATE:20270309T100000Z"
    meetings = zoned(["SUMMARY:Design | {tuesdays}"])
    result = roomcheck(meetings, [zoned([ended])], "--list", to: april_30)
    expect result.stdout.lines() == [
      `2027-03-09 book "Design", 10:00-11:00`,
      `2027-04-06 extend "Design", 10:00-11:00: extend "Review" (Oak), which has run out`,
      `2027-04-20 extend "Design", 10:00-11:00: extend "Review" (Oak), which has run out`,
    ]
  })
}

test "a booking that's still there isn't said to have run out" with scenarios {
  with_tool(() => {
    // The review takes one day off, so the call has its room that once.
    meetings = zoned(["{oak_review} | EXDATE:20270309T100000Z", "SUMMARY:Call | {tuesdays}"])
    result = roomcheck(meetings, [zoned([oak_review])], "--list", to: april_30)
    expect result.stdout.lines()[0] == `2027-03-23 book "Call", 10:00-11:00`
  })
}

test "a meeting that's crowded out of its booking isn't told to extend it" with scenarios {
  with_tool(() => {
    later = "SUMMARY:Plan | LOCATION:Oak | {tuesdays.replace("T100000", "T103000")}"
    bookings = zoned([oak_review.replace("PT1H", "PT90M")])
    result = roomcheck(zoned([oak_review, later]), [bookings], "--list", to: april_30)
    expect result.stdout.lines()[0]
      == `2027-03-09 book "Plan" (Oak), 10:30-11:30: no room for 10:30-11:00, `
        + `and another meeting uses "Review" (Oak)`
  })
}

test "a meeting that moved by half an hour, or to another room, keeps its booking" with scenarios {
  with_tool(() => {
    later = zoned([oak_review.replace("T100000", "T103000")])
    expect roomcheck(later, [zoned([oak_review])], "--list", to: april_30).stdout.lines()[..2] == [
      `2027-03-09 extend "Review" (Oak), 10:30-11:30: extend "Review" (Oak) to cover 11:00-11:30`,
      `2027-03-09 shorten "Review" (Oak), 10:00-11:00: unused 10:00-10:30`,
    ]

    moved = zoned([oak_review.replace("Oak", "Elm")])
    bookings = zoned([oak_review, "LOCATION:Elm | DTSTART:20200101"])
    expect roomcheck(moved, [bookings], "--list", to: april_30).stdout.lines()[0]
      == `2027-03-09 check "Review" (Oak), 10:00-11:00: the meeting is "Review" (Elm)`
  })
}

test "a title can't send the terminal commands, or add lines" with scenarios {
  with_tool(() => {
    meetings = zoned(["SUMMARY:a\u{1b}[2J\\nb | {tuesdays}"])
    result = roomcheck(meetings, [zoned([])], "--list", to: april_30)
    expect result.stdout.lines()[0] == "2027-03-09 book \"a\u{fffd}[2J b\", 10:00-11:00"
  })
}
