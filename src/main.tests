// These tests run the real main on a simulated machine.
import server/scenarios { CommandResult, run_command, write_file }
import ./command { april_30, found, roomcheck, trouble, with_tool }
import ./offices { office_of }
import ./samples { from, named, on, plan_in_oak, unnamed, weekly, zoned }

const tuesdays =
  "DTSTART;TZID=London:20270112T100000 | DURATION:PT1H | RRULE:FREQ=WEEKLY;INTERVAL=2"

const booking = "SUMMARY:Review | LOCATION:Oak | {tuesdays}"

test "a room that's still held for a meeting that ended is to be released" with scenarios {
  with_tool(() => {
    meeting = "SUMMARY:Review | {tuesdays};UNTIL=20270301"
    stdout = """
      From 1 March 2027 to 30 April 2027, in the time zone London.
      Compared 0 meetings with 4 bookings.

      RELEASE: bookings that no meeting uses (4)
        "Review" (Oak), 10:00-11:00
            every second Tuesday since 9 March 2027

      """
    result = roomcheck(zoned([meeting]), [zoned([booking])], to: april_30)
    expect result == CommandResult { exit_code: 1, stdout }
  })
}

test "a booking that ran out is to be extended, and a hole in one is to be booked" with scenarios {
  with_tool(() => {
    ended = "{booking};UNTIL=20270401 | EXDATE:20270309T100000Z"
    meetings = zoned(["SUMMARY:Design | {tuesdays}"])
    result = roomcheck(meetings, [zoned([ended])], "--list", to: april_30)
    expect result.stdout.lines() == [
      `2027-03-09 book "Design", 10:00-11:00`,
      `2027-04-06 extend "Design", 10:00-11:00: extend "Review" (Oak), which has run out`,
      `2027-04-20 extend "Design", 10:00-11:00: extend "Review" (Oak), which has run out`,
    ]
  })
}

test "of a room that's booked twice over, one booking is to be kept" with scenarios {
  with_tool(() => {
    result = roomcheck(zoned([booking]), [zoned([booking, booking])], "--list", to: april_30)
    expect result.stdout.lines()[0]
      == `2027-03-09 release "Review" (Oak), 10:00-11:00: a double, so keep "Review" (Oak)`
  })
}

test "a meeting that moved by half an hour, or to another room, keeps its booking" with scenarios {
  with_tool(() => {
    later = zoned([booking.replace("T100000", "T103000")])
    expect roomcheck(later, [zoned([booking])], "--list", to: april_30).stdout.lines()[..2] == [
      `2027-03-09 extend "Review" (Oak), 10:30-11:30: extend "Review" (Oak) to cover 11:00-11:30`,
      `2027-03-09 shorten "Review" (Oak), 10:00-11:00: unused 10:00-10:30`,
    ]

    moved = zoned([booking.replace("Oak", "Elm")])
    bookings = zoned([booking, "LOCATION:Elm | DTSTART:20200101"])
    expect roomcheck(moved, [bookings], "--list", to: april_30).stdout.lines()[0]
      == `2027-03-09 check "Review" (Oak), 10:00-11:00: the meeting is "Review" (Elm)`
  })
}

test "equal times agree, unless --strict is given" with scenarios {
  with_tool(() => {
    stdout = """
      From 1 March 2027 to 30 April 2027, in the time zone London.
      Compared 4 meetings with 4 bookings.
      Paired 4 meetings by equal times alone, which --strict doesn't do.

      The calendars agree.

      """
    (meetings, bookings) = (zoned([tuesdays]), zoned([booking]))
    expect roomcheck(meetings, [bookings], to: april_30) == CommandResult { stdout }
    expect roomcheck(meetings, [bookings], "--strict --list", to: april_30).stdout.lines()[..2]
      == ["2027-03-09 book Untitled, 10:00-11:00", `2027-03-09 release "Review" (Oak), 10:00-11:00`]
  })
}

test "--zone chooses the clock that the report uses" with scenarios {
  with_tool(() => {
    expect roomcheck(zoned([]), [zoned([booking])], "--zone UTC", to: april_30).stdout
      .contains("09:00-10:00\n      on 6 April and 20")
  })
}

test "each room may have its own export" with scenarios {
  with_tool(() => {
    exports = [zoned([booking]), zoned([tuesdays], "Elm")]
    expect roomcheck(zoned([booking]), exports, "--list", to: april_30).stdout.lines()[0]
      == "2027-03-09 release Untitled (Elm), 10:00-11:00"
  })
}

test "a title can't send the terminal commands, or add lines" with scenarios {
  with_tool(() => {
    meetings = zoned(["SUMMARY:a\u{1b}[2J\\nb | {tuesdays}"])
    result = roomcheck(meetings, [zoned([])], "--list", to: april_30)
    expect result.stdout.lines()[0] == "2027-03-09 book \"a\u{fffd}[2J b\", 10:00-11:00"
  })
}

test "trouble prints no findings, and exits with 2" with scenarios {
  with_tool(() => {
    expect roomcheck(zoned(["{tuesdays};BYWEEKNO=3"]), [zoned([booking])], to: april_30)
      == trouble("m.ics, line 5: RRULE has BYWEEKNO=3, which is malformed or not supported")
    expect roomcheck(zoned([]), [zoned([])], "--zone Paris", to: april_30)
      == trouble(`no export has a table for the time zone "Paris"`)
    expect roomcheck(zoned([]), [zoned([])], "x.ics", to: april_30)
      == trouble(`"x.ics": no such file or folder`)
    backward = run_command("m.ics b0.ics --from 2027-03-02 --to 2027-03-01")
    expect backward.exit_code == 2 and backward.stderr.contains("--from is after --to")
  })
}

const example_meetings: [u8] = embed "../examples/meetings.ics"
const example_bookings: [u8] = embed "../examples/bookings.ics"
const example_rooms: [u8] = embed "../examples/rooms.txt"
const readme: [u8] = embed "../README.md"

test "the README shows the example's report" with scenarios {
  with_tool(() => {
    write_file("m.ics", example_meetings)
    write_file("b.ics", example_bookings)
    result = run_command("m.ics b.ics --from 2027-01-01 --to 2027-06-30")
    expect result.exit_code == 1 and readme.contains("```\n{result.stdout}```")
  })
}

test "the README shows the example's rooms and offers" with scenarios {
  with_tool(() => {
    write_file("m.ics", example_meetings)
    write_file("b.ics", example_bookings)
    write_file("rooms.txt", example_rooms)
    result = run_command("m.ics b.ics --from 2027-01-01 --to 2027-06-30 --rooms rooms.txt")
    expect result.stdout.cut_text("\nEXTEND").1 is some(rest)
      and readme.contains("```\nEXTEND{rest}```")
    expect readme.contains(concat(["```\n", example_rooms, "```"]))
  })
}

test "the README shows the example's summary with a meeting skipped" with scenarios {
  with_tool(() => {
    write_file("m.ics", example_meetings)
    write_file("b.ics", example_bookings)
    result = run_command("m.ics b.ics --from 2027-01-01 --to 2027-06-30 --skip 'New starters'")
    (summary, _) = result.stdout.cut_text("\n\n")
    expect readme.contains("```\n{summary}\n```") and not result.stdout.contains("BOOK")
  })
}

test "a damaged export is refused or compared, and never crashes" (position: u16, new_byte: u8) {
  var bytes = copy example_meetings
  at = Int(position) * 37 % bytes.size

  // A digit that becomes another usually leaves the file valid, and so reaches further in.
  bytes[at] = if bytes[at].is_digit() { '0' + new_byte % 10 } else { new_byte }
  both = office_of(bytes, [example_bookings.utf8_lossy()]) catch _ { return }
  period = Period { first: samples.day("20270101"), last: samples.day("20270630") }
  result = comparison.compare(both, period, allows_time_alone: true)
  expect report.as_list(result, both.zone).lines().size == result.mismatches.size
  expect report.as_patterns(result, period, both.zone).contains("159 bookings")
}

test "the name of a calendar of other rooms isn't taken for a room" with scenarios {
  with_tool(() => {
    meetings = zoned(["LOCATION:Head office | {tuesdays}"])
    exports = [zoned([]), zoned([booking], "Head office")]
    expect roomcheck(meetings, exports, "--list", to: april_30) == CommandResult {}
  })
}

test "a meeting that's crowded out of its booking isn't told to extend it" with scenarios {
  with_tool(() => {
    later = "SUMMARY:Plan | LOCATION:Oak | {tuesdays.replace("T100000", "T103000")}"
    bookings = zoned([booking.replace("PT1H", "PT90M")])
    result = roomcheck(zoned([booking, later]), [bookings], "--list", to: april_30)
    expect result.stdout.lines()[0]
      == `2027-03-09 book "Plan" (Oak), 10:30-11:30: no room for 10:30-11:00, `
        + `and another meeting uses "Review" (Oak)`
  })
}

test "a booking that's still there isn't said to have run out" with scenarios {
  with_tool(() => {
    // The review takes one day off, so the call has its room that once.
    meetings = zoned(["{booking} | EXDATE:20270309T100000Z", "SUMMARY:Call | {tuesdays}"])
    result = roomcheck(meetings, [zoned([booking])], "--list", to: april_30)
    expect result.stdout.lines()[0] == `2027-03-23 book "Call", 10:00-11:00`
  })
}

test "a changed occurrence with a rule of its own is refused" with scenarios {
  with_tool(() => {
    own_rule = "RRULE:FREQ=WEEKLY;BYDAY=WE;COUNT=3"
    meetings = unnamed([
      "UID:m | {plan_in_oak} | {on(2)} | {weekly(2)}",
      "UID:m | {plan_in_oak} | {on(10)} | RECURRENCE-ID:20270309T100000Z | {own_rule}",
    ])

    bookings = ["UID:a | {plan_in_oak} | {on(2)}", "UID:b | {plan_in_oak} | {on(10)} | {own_rule}"]
    expect roomcheck(meetings, [unnamed(bookings)], "--list")
      == trouble("m.ics, line 17: RRULE repeats a changed occurrence, and isn't its series' own")
  })
}

test "a carriage return that would swallow a rule is refused" with scenarios {
  with_tool(() => {
    meeting = "UID:m | {plan_in_oak} | {on(2)} | DESCRIPTION:Agenda\r{weekly(4)}"
    bookings = unnamed(["UID:b | {plan_in_oak} | {on(2)} | {weekly(4)}"])
    expect roomcheck(unnamed([meeting]), [bookings], "--list")
      == trouble("m.ics, line 8: RRULE comes after a carriage return with no line feed")
  })
}

test "a carriage return in a text, and a copy of a series' rule, are harmless" with scenarios {
  with_tool(() => {
    meetings = unnamed([
      "UID:m | {plan_in_oak} | {on(2)} | {weekly(4)} | DESCRIPTION:Agenda\rFirst item: budget",
      "UID:m | {plan_in_oak} | {on(10)} | RECURRENCE-ID:20270309T100000Z | {weekly(4)}",
    ])

    bookings = unnamed(["UID:b | {plan_in_oak} | {on(2)} | {weekly(4)}"])
    expect roomcheck(meetings, [bookings], "--list") == found([
      `2027-03-09 release "Plan" (Oak), 10:00-11:00`,
      `2027-03-10 book "Plan" (Oak), 10:00-11:00`,
    ])
  })
}

test "the meetings' export is refused among the bookings" with scenarios {
  with_tool(() => {
    write_file("meetings.ics", unnamed([
      "UID:s | SUMMARY:Sales | LOCATION:Oak | {on(2)}",
      "UID:t | SUMMARY:Board | {from("02T1400")}",
    ]))
    write_file("oak.ics", named("Oak", ["UID:b | SUMMARY:Alice | {on(2)}"]))
    expect run_command("meetings.ics meetings.ics oak.ics --from 2027-03-01 --to 2027-03-31")
      == trouble(`"meetings.ics" is given as both the meetings and the bookings`)
  })
}
