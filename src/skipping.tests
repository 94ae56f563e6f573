// What the command does with --skip. Copies that have different titles are in copies.tests.
import server/scenarios { CommandResult }
import ./command { found, roomcheck, with_tool }
import ./samples { empty_rooms, from, long_ago, named, on, people, unnamed, weekly }

const lunches = "UID:l | SUMMARY:Lunch | DTSTART:20270301T120000Z | DURATION:PT1H | "
  + "RRULE:FREQ=WEEKLY;BYDAY=MO,TU,WE,TH,FR"

test "whole titles are skipped, in any case" with scenarios {
  with_tool(() => {
    meetings = unnamed([
      lunches,
      "UID:ll | SUMMARY:Lunch and learn | {from("03T1230")}",
      "UID:a | SUMMARY:ANNUAL LEAVE | DTSTART;VALUE=DATE:20270304 | DURATION:P2D",
    ])

    result = roomcheck(
      meetings,
      [named("Oak", [])],
      "--skip lunch --skip 'Annual leave'",
      to: "2027-03-05",
    )
    expect result == found([
      "From 1 March 2027 to 5 March 2027, in the time zone UTC.",
      "Compared 1 meeting with 0 bookings.",
      "Skipped 6 meetings by title.",
      "",
      "BOOK: meetings that have no room (1)",
      `  "Lunch and learn", 12:30-13:30`,
      "      on 3 March 2027",
    ])
  })
}

test "a title to skip is compared as titles are, and isn't a list" with scenarios {
  with_tool(() => {
    meetings = unnamed(["SUMMARY:Café\\, cake | {on(2)}", "SUMMARY:Cake | {on(3)}", on(4)])
    expect roomcheck(meetings, empty_rooms(["Oak"]), "--list --skip ' CAFE\u{301}, cake '")
      == found([`2027-03-03 book "Cake", 10:00-11:00`, "2027-03-04 book Untitled, 10:00-11:00"])
  })
}

test "a title to skip may match nothing, but can't be blank" with scenarios {
  with_tool(() => {
    meetings = unnamed(["UID:s | SUMMARY:Sales | {from("04T1400")} | RRULE:FREQ=WEEKLY"])
    expect roomcheck(meetings, [named("Oak", [])], "--skip Lunch", to: "2027-03-05") == found([
      "From 1 March 2027 to 5 March 2027, in the time zone UTC.",
      "Compared 1 meeting with 0 bookings.",
      "",
      "BOOK: meetings that have no room (1)",
      `  "Sales", 14:00-15:00`,
      "      on 4 March 2027",
    ])

    for blank in [" ", "", "\t\u{a0}"] {
      refused =
        roomcheck(meetings, [named("Oak", [])], "--skip Lunch --skip '{blank}'", to: "2027-03-05")
      expect refused.exit_code == 2 and refused.stdout == ""
      expect refused.stderr.contains("--skip: can't be blank")
    }
  })
}

test "a change goes by its own title, and a booking is never skipped" with scenarios {
  with_tool(() => {
    change = "UID:l | RECURRENCE-ID:20270303T120000Z | SUMMARY:Client lunch | {from("03T1200")}"
    unused = "UID:b | SUMMARY:Lunch | {from("06T1200")}"
    result = roomcheck(
      unnamed([lunches, change]),
      [named("Oak", [unused])],
      "--skip Lunch",
      to: "2027-03-07",
    )
    expect result == found([
      "From 1 March 2027 to 7 March 2027, in the time zone UTC.",
      "Compared 1 meeting with 1 booking.",
      "Skipped 4 meetings by title.",
      "",
      "RELEASE: bookings that no meeting uses (1)",
      `  "Lunch" (Oak), 12:00-13:00`,
      "      on 6 March 2027",
      "",
      "BOOK: meetings that have no room (1)",
      `  "Client lunch", 12:00-13:00`,
      "      on 3 March 2027",
    ])
  })
}

test "the calendars agree if only skipped meetings lack a room" with scenarios {
  with_tool(() => {
    sales = "SUMMARY:Sales | {from("04T1400")} | RRULE:FREQ=WEEKLY"
    stdout = """
      From 1 March 2027 to 31 March 2027, in the time zone UTC.
      Compared 4 meetings with 4 bookings.
      Skipped 23 meetings by title.

      The calendars agree.

      """
    result = roomcheck(
      unnamed([lunches, "UID:s | {sales}"]),
      [named("Oak", ["UID:bs | {sales}"])],
      "--skip Lunch",
    )
    expect result == CommandResult { stdout }
  })
}

test "a skipped meeting is counted once, and not if it has no length" with scenarios {
  with_tool(() => {
    reminder = "UID:z | SUMMARY:Lunch | {from("01T1145", "0M")}"
    stdout = """
      From 1 March 2027 to 1 March 2027, in the time zone UTC.
      Compared 0 meetings with 0 bookings.
      Left out 1 event of no length.
      Skipped 1 meeting by title.

      The calendars agree.

      """
    result = roomcheck(
      unnamed([lunches, reminder]),
      [named("Oak", [])],
      "--skip Lunch --skip lunch",
      to: "2027-03-01",
    )
    expect result == CommandResult { stdout }
  })
}

test "a skipped meeting doesn't hide a booking that merely has its times" with scenarios {
  with_tool(() => {
    meetings = unnamed([lunches, "UID:s | SUMMARY:Sales | {from("02T1200")}"])
    oak = named("Oak", [
      "UID:b | SUMMARY:Old project | {from("01T1200")}",
      "UID:c | SUMMARY:Pat | {from("02T1200")}",
    ])

    expect roomcheck(meetings, [oak], "--skip Lunch", to: "2027-03-05") == found([
      "From 1 March 2027 to 5 March 2027, in the time zone UTC.",
      "Compared 1 meeting with 2 bookings.",
      "Paired 1 meeting by equal times alone, which --strict doesn't do.",
      "Skipped 5 meetings by title.",
      "",
      "RELEASE: bookings that no meeting uses (1)",
      `  "Old project" (Oak), 12:00-13:00`,
      "      on 1 March 2027",
    ])
  })
}

test "a skipped meeting keeps a booking that has its UID, title or room" with scenarios {
  with_tool(() => {
    meetings = unnamed([
      "UID:a | SUMMARY:Lunch | {on(1)}",
      "UID:b | SUMMARY:Lunch | {on(2)}",
      "UID:c | SUMMARY:Lunch | LOCATION:Oak | {on(3)}",
      "UID:s | SUMMARY:Sales | {on(1)} | RRULE:FREQ=DAILY;COUNT=3",
    ])

    oak = named("Oak", [
      "UID:a | SUMMARY:Pat | {on(1)}",
      "SUMMARY:lunch | {on(2)}",
      "SUMMARY:Pat | {on(3)}",
    ])
    expect roomcheck(meetings, [oak], "--list --skip Lunch", rooms: "6 Oak") == found([
      `2027-03-01 book "Sales", 10:00-11:00; no room is free`,
      `2027-03-02 book "Sales", 10:00-11:00; no room is free`,
      `2027-03-03 book "Sales", 10:00-11:00; no room is free`,
    ])
  })
}

test "a skipped meeting's booking may be shortened or checked, but not extended" with scenarios {
  with_tool(() => {
    meetings = unnamed([
      "SUMMARY:Lunch | {from("01T1000", "30M")}",
      "SUMMARY:Lunch | LOCATION:Elm | {on(2)}",
      "SUMMARY:Lunch | {from("03T1000", "2H")} | {weekly(2)}",
    ])

    booked = "SUMMARY:Lunch | {on(1)} | RRULE:FREQ=DAILY;COUNT=3"
    oak = named("Oak", [booked, long_ago("Elm")])
    expect roomcheck(meetings, [oak], "--list").stdout.count(" extend \"Lunch\", ") == 2
    expect roomcheck(meetings, [oak], "--list --skip Lunch") == found([
      `2027-03-01 shorten "Lunch" (Oak), 10:00-11:00: unused 10:30-11:00`,
      `2027-03-02 check "Lunch" (Oak), 10:00-11:00: the meeting is "Lunch" (Elm)`,
    ])
  })
}

test "a skipped meeting isn't offered a room that another needs" with scenarios {
  with_tool(() => {
    meetings = unnamed([
      "UID:c | SUMMARY:Online call | {from("02T1000", "30M")} | RRULE:FREQ=DAILY;COUNT=3{people(5)}",
      "UID:i | SUMMARY:Interview | {on(2)}{people(2)}",
    ])

    result = roomcheck(
      meetings,
      [named("Oak", [])],
      "--skip 'Online call' --list",
      rooms: "6 Oak\n",
      to: "2027-03-05",
    )
    expect result == found([`2027-03-02 book "Interview", 10:00-11:00; take Oak`])
  })
}

test "a booking that a skipped meeting hid is offered, once it's released" with scenarios {
  with_tool(() => {
    meetings = unnamed(["SUMMARY:Lunch | {on(2)}", "SUMMARY:Sales | {from("02T1030")}"])
    oak = named("Oak", ["SUMMARY:Ended | {on(2)}"])
    expect roomcheck(meetings, [oak], "--list --skip Lunch", rooms: "6 Oak") == found([
      `2027-03-02 book "Sales", 10:30-11:30; take Oak once released`,
      `2027-03-02 release "Ended" (Oak), 10:00-11:00`,
    ])
  })
}
