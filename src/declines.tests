import server/scenarios { CommandResult }
import ./command { found, roomcheck, trouble, with_tool }
import ./ics { Invalid }
import ./office { Refusal }
import ./offices { bookings_in, meetings_in }
import ./samples { attendee, change_of, daily, named, on, one_by_one, unnamed, weekly }

// The events in one VCALENDAR, or in one each.
fn laid_out(name: Str, events: [Text], are_apart: Bool) -> Text {
  if are_apart { one_by_one(events, name) } else { named(name, events) }
}

// A name as a calendar or a place has it, and as an attendee does. Each part has a letter.
table Name | text: Str      | invited: Str   | parts: Str {
  missing  | ""             | ""             | ""
  oak      | "Oak"          | "OAK"          | "o"
  elm      | "Elm, Floor 2" | "elm, floor 2" | "ef"
  list     | "Oak, Ash"     | "Oak, Ash"     | "oa"
  ash      | "Ash, Floor 2" | "Ash; Floor 2" | "af"
  turned   | "Floor 2, Elm" | "Floor 2, Elm" | "fe"
}

table Kind | text: Str {
  room     | "ROOM"
  resource | "resource"
  person   | "INDIVIDUAL"
}

table Answer | text: Str {
  declined   | "Declined"
  accepted   | "ACCEPTED"
  unanswered | "NEEDS-ACTION"
}

data Guest { kind: Kind, name: Name, answer: Answer }

type Guests = List<Guest> where it.size <= 4

data Invitation { place: Name, guests: Guests }

type Invitations = List<Invitation> where it.size <= 4

type Names = List<Name> where 1 <= it.size <= 3

fn Invitation.place_line(self) -> Text {
  if @place is :missing { "" } else { " | LOCATION:{@place.text}" }
}

fn Invitation.lines(self) -> Text {
  guests = @guests.map(it => " | {attendee(it.kind.text, it.name.invited, it.answer.text)}")
  @place_line() + guests.join("")
}

// The same with no attendees, and cancelled if its room declined it. `whole` is its series.
fn Invitation.plain_lines(self, whole: Invitation, calendar: Name) -> Text {
  guests = if @guests.is_empty() { whole.guests } else { @guests }
  rooms = guests.filter(it => it.kind != :person and it.name != :missing)
  place = if @place is :missing { whole.place } else { @place }
  room = if rooms.any(it => it.name == calendar) { calendar } else { place }
  parts = if place is :missing { calendar.parts } else { place.parts }
  is_declined = if rooms.any(it => it.name == room) {
    rooms.any(it => it.name == room and it.answer == :declined)
  } else {
    parts != "" and parts.bytes.all(part => {
      rooms.any(it => it.name.parts.has(part) and it.answer == :declined)
        and not rooms.any(it => it.name.parts.has(part) and it.answer != :declined)
    })
  }

  @place_line() + if is_declined { " | STATUS:CANCELLED" } else { "" }
}

test "a booking is as if cancelled just when its own room declined, and a meeting never is" (
  calendar: Name,
  whole: Invitation,
  changes: Invitations,
  are_apart: Bool,
  is_last_for_later: Bool,
) {
  var heads: List<Text> = [daily]
  for day in 1..=changes.size {
    range = if is_last_for_later and day == changes.size { ";RANGE=THISANDFUTURE" } else { "" }
    heads.push(change_of(day).replace("-ID", "-ID{range}"))
  }

  var invited = List<Text>(), plain = List<Text>(), bare = List<Text>()
  for index, it in List.filled(1, whole) + changes {
    invited.push(heads[index] + it.lines())
    plain.push(heads[index] + it.plain_lines(whole, calendar))
    bare.push(heads[index] + it.place_line())
  }

  export = laid_out(calendar.text, invited, are_apart)
  expect bookings_in(export) == bookings_in(laid_out(calendar.text, plain, are_apart))
  expect meetings_in(export) == meetings_in(laid_out(calendar.text, bare, are_apart))
}

test "a booking of several rooms stands unless they all decline it" (
  names: Names,
  accepts: Size,
  is_turned: Bool,
) {
  rooms = names.filter(it => it != :missing)
  place = (if is_turned { rooms.reversed() } else { rooms }).map(it => it.text).join("; ")
  others = if accepts < rooms.size { rooms.filter(it => it != rooms[accepts]) } else { rooms }
  answers = rooms.map(it => {
    " | {attendee("ROOM", it.invited, if others.has(it) { "DECLINED" } else { "ACCEPTED" })}"
  })

  export = named("Rooms", ["{daily} | LOCATION:{place}{answers.join("")}"])
  expect bookings_in(export).is_empty() == (not rooms.is_empty() and others == rooms)
}

// An answer doesn't raise an event's SEQUENCE, so such ties are common.
test "tied versions of a booking are refused just when one is declined and the other isn't" (
  calendar: Name,
  whole: Invitation,
  guests: (Guests, Guests),
  is_change: Bool,
  are_apart: Bool,
) {
  versions = [guests.0, guests.1].map(it => Invitation {
    place: if is_change { :missing } else { whole.place },
    guests: it,
  })

  series = if is_change { whole } else { Invitation { ..whole, guests: [] } }
  head: Text = if is_change { change_of(2) } else { daily }
  before: List<Text> = if is_change { [daily + whole.lines()] } else { [] }
  tied = versions.map(it => head + it.lines())
  export = if are_apart {
    named(calendar.text, before) + named(calendar.text, tied)
  } else {
    named(calendar.text, before + tied)
  }

  expect meetings_in(export).size == 5
  if versions[0].plain_lines(series, calendar) == versions[1].plain_lines(series, calendar) {
    expect bookings_in(export) == bookings_in(named(calendar.text, before + [tied[0]]))
  } else {
    expect bookings_in(export) fails Refusal.invalid("b0", Invalid { .. })
  }
}

test "a change's older version in another VCALENDAR is declined with its series" {
  answer = each(Answer.declined, Answer.accepted)
  change = "{change_of(2)} | DURATION:PT1H"
  whole = ["{daily} | {attendee("ROOM", "Oak", answer.text)}", "{change} | SEQUENCE:1"]
  export = named("Oak", whole) + named("Oak", [change])
  expect bookings_in(export).is_empty() == (answer == :declined)
}

test "a tie is refused if it decides whether a change to another room was declined" {
  versions = ["ACCEPTED", "DECLINED"].map(answer => "{daily} | {attendee("ROOM", "Elm", answer)}")
  expect bookings_in(named("Oak", versions)).size == 5
  expect bookings_in(
    named("Oak", versions + ["{change_of(2)} | LOCATION:Elm"])
  ) fails Refusal.invalid("b0", Invalid { line: 10, .. })
}

test "a week that the room declined is to be booked, whatever others answer" with scenarios {
  with_tool(() => {
    plan = "UID:p | SUMMARY:Plan | {on(2)} | {weekly(4)}"
    answers = [
      attendee("ROOM", "Oak", "ACCEPTED"),
      attendee("INDIVIDUAL", "Pat", "DECLINED"),
      attendee("RESOURCE", "Projector", "DECLINED"),
    ]

    second = "UID:p | SUMMARY:Plan | {on(9)} | RECURRENCE-ID:20270309T100000Z"
    declined = attendee("ROOM", "oak", "DECLINED")
    oak = named("Oak", ["{plan} | {answers.join(" | ")}", "{second} | {declined}"])
    expect roomcheck(unnamed(["{plan} | LOCATION:Oak | {declined}"]), [oak], "--list")
      == found([`2027-03-09 book "Plan" (Oak), 10:00-11:00`])
  })
}

test "of a series that the room declined, only a week that it accepted is booked" with scenarios {
  with_tool(() => {
    sales = "SUMMARY:Sales | LOCATION:Elm"
    (no, yes) = (attendee("RESOURCE", "Elm", "DECLINED"), attendee("RESOURCE", "Elm", "ACCEPTED"))
    bookings = unnamed([
      "UID:b | {sales} | {on(2)} | {weekly(4)} | {no}",
      "UID:b | {sales} | {on(9)} | RECURRENCE-ID:20270309T100000Z",
      "UID:b | {sales} | {on(16)} | RECURRENCE-ID:20270316T100000Z | {yes}",
    ])
    result = roomcheck(unnamed(["UID:s | {sales} | {on(2)} | {weekly(3)}"]), [bookings], "--list")
    expect result == found([
      `2027-03-02 book "Sales" (Elm), 10:00-11:00`,
      `2027-03-09 book "Sales" (Elm), 10:00-11:00`,
    ])
  })
}

test "a booking that all its rooms declined is cancelled, however they're ordered" with scenarios {
  with_tool(() => {
    (oak, elm) = (attendee("ROOM", "Oak", "DECLINED"), attendee("ROOM", "Elm", "DECLINED"))
    sales = "UID:a | SUMMARY:Sales | LOCATION:Oak\\; Elm | {on(2)}"
    board = "UID:b | SUMMARY:Board | LOCATION:Ash\\, Floor 2 | {on(3)}"
    review = "UID:c | SUMMARY:Review | LOCATION:Oak\\; Elm | {on(4)}"
    training = "UID:d | SUMMARY:Training | LOCATION:Oak\\; Elm | {on(5)}"
    lunch = "UID:e | SUMMARY:Lunch | LOCATION:Oak\\; catering | {on(6)}"
    bookings = named("Rooms", [
      "{sales} | {oak} | {elm}",
      "{board} | {attendee("ROOM", "Floor 2, Ash", "DECLINED")}",
      "{review} | {oak} | {attendee("ROOM", "Elm", "ACCEPTED")}",
      "{training} | {oak}",
      "{lunch} | {oak}",
    ])
    result = roomcheck(unnamed([sales, board, review, training, lunch]), [bookings], "--list")
    expect result == found([
      `2027-03-02 book "Sales" (Oak; Elm), 10:00-11:00`,
      `2027-03-03 book "Board" (Ash, Floor 2), 10:00-11:00`,
    ])
  })
}

test "a booking with no place of its own is declined by its calendar's parts" with scenarios {
  with_tool(() => {
    (sales, declined) = ("SUMMARY:Sales | {on(2)}", attendee("ROOM", "Floor 2, Ash", "DECLINED"))
    for place in ["", "Zoom"] {
      held = ["{sales} | LOCATION:{place} | {declined}"]
      expect roomcheck(unnamed([sales]), [named("Ash, Floor 2", held)], "--list")
        == found([`2027-03-02 book "Sales", 10:00-11:00`])
      result = roomcheck(unnamed([sales]), [named("Oak, Floor 2", held)], "--list")
      expect result == CommandResult {}
      expect roomcheck(unnamed([sales]), [unnamed(held)], "--list") == CommandResult {}
    }
  })
}

test "the command names the line of a version that ties with a declined one" with scenarios {
  with_tool(() => {
    sales = "SUMMARY:Sales | {on(2)}"
    versions = ["ACCEPTED", "DECLINED"].map(it => "UID:b | {sales} | {attendee("ROOM", "Oak", it)}")
    expect roomcheck(unnamed(["UID:s | {sales}"]), [named("Oak", versions)])
      == trouble("b0.ics, line 10: the event at line 3 has the same UID and SEQUENCE")
  })
}
