// Whether a meeting is told to extend a booking or to book a room.
import server/scenarios { CommandResult }
import ./command { april_30, found, march_heading, roomcheck, with_tool }
import ./samples { from, long_ago, named, on, plan_in_oak, unnamed, weekly }

const workshop = "UID:w | SUMMARY:Workshop | {from("02T0900", "3H")}"

test "a booking is extended while its room is free, and then another is offered" with scenarios {
  with_tool(() => {
    sales = "SUMMARY:Sales | {from("04T1400")}"
    hiring = "SUMMARY:Hiring | DTSTART:20270408T140000Z | DURATION:PT1H | {weekly(4)}"
    meetings = unnamed(["UID:s | {sales} | {weekly(9)}", "UID:h | {hiring} | LOCATION:Elm"])
    elm = named("Elm", ["UID:bs | {sales} | {weekly(2)}", "UID:bh | {hiring}"])
    stdout = """
      From 1 March 2027 to 30 April 2027, in the time zone UTC.
      Compared 13 meetings with 6 bookings.

      EXTEND: bookings that fall short of their meetings (3)
        "Sales", 14:00-15:00: extend "Sales" (Elm), which has run out; take Elm
            every Thursday from 18 March 2027 to 1 April 2027

      BOOK: meetings that have no room (4)
        "Sales", 14:00-15:00; take Ash
            every Thursday since 8 April 2027

      """
    expect roomcheck(meetings, [elm, named("Ash", [])], rooms: "8 Elm\n4 Ash\n", to: april_30)
      == CommandResult { exit_code: 1, stdout }
  })
}

test "a booking isn't extended into another that one of its rooms' calendars has" with scenarios {
  with_tool(() => {
    party = "UID:p | SUMMARY:Party | LOCATION:Upstairs | {from("11T1700")}"
    talk = "UID:k | SUMMARY:Talk | LOCATION:Upstairs | {from("23T0930")}"
    hall = "SUMMARY:Town hall | LOCATION:Elm\\, Oak | {from("09T1000", "2H")}"
    board = "UID:b | SUMMARY:Board | {from("04T1500", "2H")} | {weekly(2)}"
    longer = "{board.replace("PT2H", "PT3H")} | LOCATION:Oak"
    meetings = unnamed([longer, party, "UID:t | {hall} | {weekly(3)}", talk])
    oak = named("Oak", [board, party, "UID:o | {hall}", talk])
    elm = named("Elm", ["UID:e | {hall}"])
    expect roomcheck(meetings, [oak, elm], "--list", rooms: "12 Oak\n8 Elm\n") == found([
      `2027-03-04 extend "Board" (Oak), 15:00-18:00: `
        + `extend "Board" (Oak) to cover 17:00-18:00; take Oak`,
      `2027-03-11 book "Board" (Oak), 15:00-18:00: no room for 17:00-18:00; take Elm`,
      `2027-03-16 extend "Town hall" (Elm, Oak), 10:00-12:00: `
        + `extend "Town hall" (Elm, Oak), which has run out; take Oak and Elm`,
      `2027-03-23 book "Town hall" (Elm, Oak), 10:00-12:00; take Elm`,
    ])
  })
}

test "a booking of no listed room isn't to be extended" with scenarios {
  with_tool(() => {
    bookings = unnamed(["SUMMARY:Plan | {on(2)}", long_ago("Oak")])
    result = roomcheck(
      unnamed(["{plan_in_oak} | {on(2)} | {weekly(2)}"]),
      [bookings],
      "--list",
      rooms: "4 Oak",
    )
    expect result == found([`2027-03-09 book "Plan" (Oak), 10:00-11:00; take Oak`])
  })
}

test "the booking to extend is the one next to the missing time" with scenarios {
  with_tool(() => {
    meetings = unnamed([workshop, "UID:b | SUMMARY:Board | {on(2)}"])
    oak = named("Oak", ["UID:b1 | SUMMARY:Workshop | {from("02T0900")}"])
    elm = named("Elm", ["UID:b2 | SUMMARY:Workshop | {on(2)}"])
    expect roomcheck(meetings, [oak, elm], rooms: "8 Oak\n4 Elm\n") == found([
      march_heading,
      "Compared 2 meetings with 2 bookings.",
      "",
      "EXTEND: bookings that fall short of their meetings (1)",
      `  "Workshop", 09:00-12:00: extend "Workshop" (Elm) to cover 11:00-12:00; take Elm`,
      "      on 2 March 2027",
      "",
      "BOOK: meetings that have no room (1)",
      `  "Board", 10:00-11:00; take Oak`,
      "      on 2 March 2027",
    ])
  })
}

test "a meeting is to be booked if no booking is next to all its missing time" with scenarios {
  with_tool(() => {
    meetings = unnamed(["{workshop} | LOCATION:Oak"])
    oak = named("Oak", [
      "UID:b1 | SUMMARY:Setup | {from("02T0930", "30M")}",
      "UID:b2 | SUMMARY:Talks | {on(2)}",
    ])
    advice = `"Workshop" (Oak), 09:00-12:00: no room for 09:00-09:30 and 11:00-12:00`
    expect roomcheck(meetings, [oak]) == found([
      march_heading,
      "Compared 1 meeting with 2 bookings.",
      "",
      "BOOK: meetings that have no room (1)",
      "  {advice}",
      "      on 2 March 2027",
    ])

    // Its own room comes first, as for any meeting that's to be booked.
    expect roomcheck(meetings, [oak, named("Elm", [])], "--list", rooms: "4 Elm\n8 Oak")
      == found(["2027-03-02 book {advice}; take Oak"])
  })
}
