// The command line, and the exit codes. --rooms is in offers.tests, and --skip in skipping.tests.
import server/scenarios { CommandResult, run_command, write_file }
import ./command { april_30, found, roomcheck, trouble, with_tool }
import ./samples { from, named, oak_review, on, tuesdays, unnamed, zoned }

test "equal times agree, unless --strict is given" with scenarios {
  with_tool(() => {
    stdout = """
      From 1 March 2027 to 30 April 2027, in the time zone London.
      Compared 4 meetings with 4 bookings.
      Paired 4 meetings by equal times alone, which --strict doesn't do.

      The calendars agree.

      """
    (meetings, bookings) = (zoned([tuesdays]), zoned([oak_review]))
    expect roomcheck(meetings, [bookings], to: april_30) == CommandResult { stdout }
    expect roomcheck(meetings, [bookings], "--strict --list", to: april_30).stdout.lines()[..2]
      == ["2027-03-09 book Untitled, 10:00-11:00", `2027-03-09 release "Review" (Oak), 10:00-11:00`]
  })
}

test "--zone chooses the clock that the report uses" with scenarios {
  with_tool(() => {
    expect roomcheck(zoned([]), [zoned([oak_review])], "--zone UTC", to: april_30).stdout
      .contains("09:00-10:00\n      on 6 April and 20")
  })
}

test "--zone lists the weeks in which two zones part, on its own clock" with scenarios {
  with_tool(() => {
    sync = "SUMMARY:Sync | DURATION:PT1H | RRULE:FREQ=WEEKLY"
    meetings = zoned(["UID:s | {sync} | DTSTART;TZID=New York:20270302T100000"])
    oak = zoned(["UID:b | {sync} | DTSTART;TZID=London:20270302T150000"], "Oak")
    expect roomcheck(meetings, [oak], "--zone 'New York' --list", to: april_30) == found([
      `2027-03-16 book "Sync", 10:00-11:00`,
      `2027-03-16 release "Sync" (Oak), 11:00-12:00`,
      `2027-03-23 book "Sync", 10:00-11:00`,
      `2027-03-23 release "Sync" (Oak), 11:00-12:00`,
    ])
  })
}

test "each room may have its own export" with scenarios {
  with_tool(() => {
    exports = [zoned([oak_review]), zoned([tuesdays], "Elm")]
    expect roomcheck(zoned([oak_review]), exports, "--list", to: april_30).stdout.lines()[0]
      == "2027-03-09 release Untitled (Elm), 10:00-11:00"
  })
}

test "trouble prints no findings, and exits with 2" with scenarios {
  with_tool(() => {
    expect roomcheck(zoned(["{tuesdays};BYWEEKNO=3"]), [zoned([oak_review])], to: april_30)
      == trouble("m.ics, line 5: RRULE has BYWEEKNO=3, which is malformed or not supported")
    expect roomcheck(zoned([]), [zoned([])], "--zone Paris", to: april_30)
      == trouble(`no export has a table for the time zone "Paris"`)
    expect roomcheck(zoned([]), [zoned([])], "x.ics", to: april_30)
      == trouble(`"x.ics": no such file or folder`)
    backward = run_command("m.ics b0.ics --from 2027-03-02 --to 2027-03-01")
    expect backward.exit_code == 2 and backward.stderr.contains("--from is after --to")
  })
}

test "the meetings' export is refused among the bookings" with scenarios {
  with_tool(() => {
    write_file("meetings.ics", unnamed([
      "UID:s | SUMMARY:Sales | LOCATION:Oak | {on(2)}",
      "UID:t | SUMMARY:Board | {from("02T1400")}",
    ]))
    write_file("oak.ics", named("Oak", ["UID:b | SUMMARY:Alice | {on(2)}"]))
    expect run_command("meetings.ics meetings.ics oak.ics --from 2027-03-01 --to 2027-03-31")
      == trouble(`"meetings.ics" is given as both the meetings and the bookings`)
  })
}
