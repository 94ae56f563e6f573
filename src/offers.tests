// What the command offers with --rooms. Whether a meeting is then still told to extend its booking
// is in mismatches.tests.
import server/scenarios
import ./command { found, roomcheck, with_tool }
import ./samples {
  attendee, empty_rooms, from, long_ago, named, on, people, plan_in_oak, unnamed, weekly,
}

fn course(room: Str, first: Str, others: [Int]) -> Text {
  dates = others.map(day => "202703{day}T093000Z").join(",")
  "UID:{room} | SUMMARY:Course {room} | LOCATION:{room} | {from("{first}T0930")} | RDATE:{dates}"
}

test "meetings get their own rooms first, and then the largest chooses first" with scenarios {
  with_tool(() => {
    absent = "{attendee("INDIVIDUAL", "Pat", "DECLINED")} | ATTENDEE;CUTYPE=RESOURCE;CN=Screen:s"
    meetings = unnamed([
      "UID:a | SUMMARY:Chat | {on(2)}{people(2)}",
      "UID:b | SUMMARY:Review | {from("02T1030")}{people(5)}",
      "UID:c | SUMMARY:Audit | {from("02T1000", "45M")}{people(2)}",
      "UID:d | SUMMARY:Lunch | {from("03T1200")}{people(4)} | {absent}",
      "UID:s | SUMMARY:Sync | {from("04T0900")} | {weekly(2)}{people(5)}",
      "UID:s | SUMMARY:Sync | {from("11T1100")} | RECURRENCE-ID:20270311T090000Z",
      "UID:e | SUMMARY:Plan | {on(16)}{people(5)}",
      "UID:f | SUMMARY:Demo | LOCATION:oak | {from("16T1030")}{people(2)}",
      "UID:g | SUMMARY:Class | LOCATION:Ash | {on(17)}{people(6)}",
    ])

    bookings = unnamed([long_ago("Oak"), long_ago("Ash\\, Floor 2")])
    expect roomcheck(meetings, [bookings], "--list", rooms: "8 Oak\r\n\r\n4 Ash\r\n") == found([
      `2027-03-02 book "Audit", 10:00-10:45; take Ash`,
      `2027-03-02 book "Chat", 10:00-11:00; no room is free`,
      `2027-03-02 book "Review", 10:30-11:30; take Oak`,
      `2027-03-03 book "Lunch", 12:00-13:00; take Ash`,
      `2027-03-04 book "Sync", 09:00-10:00; take Oak`,
      `2027-03-11 book "Sync", 11:00-12:00; take Oak`,
      `2027-03-16 book "Plan", 10:00-11:00; no room is free`,
      `2027-03-16 book "Demo" (oak), 10:30-11:30; take Oak`,
      `2027-03-17 book "Class" (Ash), 10:00-11:00; take Ash`,
    ])
  })
}

test "a finding goes by its largest meeting, its first start and then its text" with scenarios {
  with_tool(() => {
    meetings = unnamed([
      "SUMMARY:a | {on(2)}",
      "SUMMARY:Z | {on(2)}",
      "SUMMARY:Early | {on(3)} | {weekly(2)}",
      "SUMMARY:Added | {from("10T0930")}",
      "SUMMARY:Grows | {on(18)}{people(1)}",
      "SUMMARY:Grows | {on(25)}{people(3)}",
      "SUMMARY:First | {from("18T0930")}{people(2)}",
    ])

    expect roomcheck(meetings, empty_rooms(["Oak"]), "--list", rooms: "4 Oak") == found([
      `2027-03-02 book "Z", 10:00-11:00; take Oak`,
      `2027-03-02 book "a", 10:00-11:00; no room is free`,
      `2027-03-03 book "Early", 10:00-11:00; take Oak`,
      `2027-03-10 book "Added", 09:30-10:30; no room is free`,
      `2027-03-10 book "Early", 10:00-11:00; take Oak`,
      `2027-03-18 book "First", 09:30-10:30; no room is free`,
      `2027-03-18 book "Grows", 10:00-11:00; take Oak`,
      `2027-03-25 book "Grows", 10:00-11:00; take Oak`,
    ])
  })
}

test "of a finding's meetings at one time, the largest goes first" with scenarios {
  with_tool(() => {
    // If the small one took Oak, the large one would have no room.
    (small, large) = each(("a", "b"), ("b", "a"), ("", ""))
    meetings = unnamed([
      "UID:{small} | {plan_in_oak} | {on(2)}{people(2)}",
      "UID:{large} | {plan_in_oak} | {on(2)}{people(6)}",
    ])

    expect roomcheck(meetings, empty_rooms(["Oak", "Elm"]), "--list", rooms: "8 Oak\n4 Elm").stdout
        .lines()
        .sorted()
      == [
        `2027-03-02 book "Plan" (Oak), 10:00-11:00; take Elm`,
        `2027-03-02 book "Plan" (Oak), 10:00-11:00; take Oak`,
      ]
  })
}

test "a series stays together in the room that's free for the most of it" with scenarios {
  with_tool(() => {
    courses: List<Text> = [
      course("Ash", "09", [16, 30]),
      course("Fir", "16", [23, 30]),
      course("Elm", "02", [30]),
      course("Oak", "02", [30]),
    ]

    meetings = courses + ["UID:p | SUMMARY:Plan | {on(2)} | {weekly(5)}{people(3)}"]
    result = roomcheck(
      unnamed(meetings),
      [unnamed(courses)],
      "--list",
      rooms: "12 Oak\n4 Fir\n4 Ash\n8 Elm\n",
    )
    expect result == found([
      `2027-03-02 book "Plan", 10:00-11:00; take Fir`,
      `2027-03-09 book "Plan", 10:00-11:00; take Elm`,
      `2027-03-16 book "Plan", 10:00-11:00; take Elm`,
      `2027-03-23 book "Plan", 10:00-11:00; take Elm`,
      `2027-03-30 book "Plan", 10:00-11:00; no room is free`,
    ])
  })
}

test "a meeting needs one room for all the parts that it lacks, and no more" with scenarios {
  with_tool(() => {
    busy: List<Text> = [
      "UID:o | LOCATION:Oak | {from("02T0900")}",
      "UID:e | LOCATION:Elm | {from("02T1100")}",
    ]

    bookings =
      busy + ["UID:p | {plan_in_oak} | {on(2)}", "UID:a | SUMMARY:Ended | LOCATION:Ash | {on(2)}"]
    meetings = busy + ["UID:p | SUMMARY:Plan | {from("02T0900", "3H")}"]
    result =
      roomcheck(unnamed(meetings), [unnamed(bookings)], "--list", rooms: "4 Oak\n4 Elm\n9 Ash")
    expect result == found([
      `2027-03-02 book "Plan", 09:00-12:00: no room for 09:00-10:00 and 11:00-12:00; take Ash`,
      `2027-03-02 release "Ended" (Ash), 10:00-11:00`,
    ])
  })
}

test "a meeting that's crowded out keeps its words, and gets an offer" with scenarios {
  with_tool(() => {
    review = "SUMMARY:Review | LOCATION:Oak"
    meetings = unnamed(["{review} | {on(2)}", "{plan_in_oak} | {from("02T1030")}"])
    oak = unnamed(["{review} | {from("02T1000", "90M")}", long_ago("Elm")])
    expect roomcheck(meetings, [oak], "--list", rooms: "4 Oak\n4 Elm") == found([
      `2027-03-02 book "Plan" (Oak), 10:30-11:30: no room for 10:30-11:00, `
        + `and another meeting uses "Review" (Oak); take Elm`,
    ])
  })
}

test "time to release or shorten is offered, unless a double or a check holds it" with scenarios {
  with_tool(() => {
    twice = "SUMMARY:Twice | LOCATION:Oak | {on(3)}"
    meetings = unnamed([
      "UID:n | SUMMARY:New | {from("01T1030", "30M")} | RRULE:FREQ=DAILY;COUNT=5",
      "UID:m2 | SUMMARY:Short | LOCATION:Oak | {from("02T1000", "30M")}",
      "UID:m3 | {twice}",
      "UID:m4 | SUMMARY:Away | LOCATION:Elm | {from("04T1000", "30M")}",
    ])

    bookings = unnamed([
      "UID:b1 | SUMMARY:Ended | LOCATION:Oak | {on(1)}",
      "UID:m2 | SUMMARY:Short | LOCATION:Oak | {on(2)}",
      "UID:m3 | {twice}",
      "UID:b3 | {twice}",
      "UID:m4 | SUMMARY:Away | LOCATION:Oak | {on(4)}",
      "UID:b5 | SUMMARY:Refused | LOCATION:Oak | {on(5)} | {attendee("ROOM", "Oak", "DECLINED")}",
      long_ago("Elm"),
    ])
    expect roomcheck(meetings, [bookings], "--list", rooms: "8 Oak\n") == found([
      `2027-03-01 book "New", 10:30-11:00; take Oak once released`,
      `2027-03-01 release "Ended" (Oak), 10:00-11:00`,
      `2027-03-02 book "New", 10:30-11:00; take Oak once released`,
      `2027-03-02 shorten "Short" (Oak), 10:00-11:00: unused 10:30-11:00`,
      `2027-03-03 book "New", 10:30-11:00; no room is free`,
      `2027-03-03 release "Twice" (Oak), 10:00-11:00: a double, so keep "Twice" (Oak)`,
      `2027-03-04 book "New", 10:30-11:00; no room is free`,
      `2027-03-04 check "Away" (Oak), 10:00-11:00: the meeting is "Away" (Elm)`,
      `2027-03-05 book "New", 10:30-11:00; take Oak`,
    ])
  })
}

test "an unused booking just outside the period still holds its room" with scenarios {
  with_tool(() => {
    meetings = unnamed(["UID:h | SUMMARY:Hackathon | {from("31T2200", "4H")}"])
    oak = named("Oak", ["SUMMARY:Cleaning | DTSTART:20270401T010000Z | DURATION:PT1H"])
    elm = named("Elm", ["SUMMARY:Cleaning | DTSTART:20270401T020000Z | DURATION:PT1H"])
    expect roomcheck(meetings, [oak, elm], "--list", rooms: "4 Oak\n8 Elm\n")
      == found([`2027-03-31 book "Hackathon", 22:00-02:00 (+1 day); take Elm`])
  })
}

test "no room is free beyond the 31 days" with scenarios {
  with_tool(() => {
    meetings = unnamed([
      "SUMMARY:Fits | DTSTART:20270331 | DTEND:20270502",
      "SUMMARY:Late | DTSTART:20270331 | DTEND:20270502T000001Z",
      "SUMMARY:Early | DTSTART:20270128T235959Z | DTEND:20270302T000000Z",
      "SUMMARY:In time | DTSTART:20270129 | DTEND:20270302",
    ])

    lines = roomcheck(meetings, empty_rooms(["Oak", "Elm"]), "--list", rooms: "4 Oak\n4 Elm").stdout
      .lines()
    expect lines.map(line => copy line.cut(';').1 else "")
      == [" no room is free", " take Oak", " take Oak", " no room is free"]
  })
}

test "rooms are spelled and ordered as in the file, but can't send commands" with scenarios {
  with_tool(() => {
    exports = empty_rooms(["Oak", "Elm", "Ash"])
    listed = "4 OAK\n4 elm\n4 Ash, \u{1b}[2J"
    place = "Ash, \u{1b}[2J, Elm, Oak"
    result = roomcheck(unnamed(["LOCATION:{place} | {on(2)}"]), exports, "--list", rooms: listed)
    expect result.stdout.ends_with("; take OAK, elm and Ash, \u{fffd}[2J\n")
  })
}
