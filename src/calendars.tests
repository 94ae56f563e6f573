// These read whole exports, since a change may be in another VCALENDAR than its series.
import ./office { Refusal }
import ./offices { office_of }
import ./samples { at, attendee }

const march = Span { start: at("20270301"), end: at("20270401") }

fn meetings_in(text: Str) -> List<Occurrence> { office_of(text).meetings_in(march) }

fn bookings_in(text: Str) -> List<Occurrence> {
  office_of(samples.unnamed([]), [text]).bookings_in(march)
}

// The events in one VCALENDAR, or in one each.
fn laid_out(name: Str, events: [Text], are_apart: Bool) -> Text {
  if are_apart { samples.one_by_one(events, name) } else { samples.named(name, events) }
}

const daily = "UID:p | DTSTART:20270301T100000Z | DURATION:PT1H | RRULE:FREQ=DAILY;COUNT=5"

fn change_of(day: Int) -> Text { "UID:p | RECURRENCE-ID:2027030{day}T100000Z" }

// A name as a calendar or a place has it, and as an attendee does. Each part has a letter.
table Name | text: Str      | invited: Str   | parts: Str {
  missing  | ""             | ""             | ""
  oak      | "Oak"          | "OAK"          | "o"
  elm      | "Elm, Floor 2" | "elm, floor 2" | "ef"
  list     | "Oak, Ash"     | "Oak, Ash"     | "oa"
  ash      | "Ash, Floor 2" | "Ash; Floor 2" | "af"
  turned   | "Floor 2, Elm" | "Floor 2, Elm" | "fe"
}

table Kind | text: Str {
  room     | "ROOM"
  resource | "resource"
  person   | "INDIVIDUAL"
}

table Answer | text: Str {
  declined   | "Declined"
  accepted   | "ACCEPTED"
  unanswered | "NEEDS-ACTION"
}

data Guest { kind: Kind, name: Name, answer: Answer }

type Guests = List<Guest> where it.size <= 4

data Invitation { place: Name, guests: Guests }

type Invitations = List<Invitation> where it.size <= 4

fn Invitation.place_line(self) -> Text {
  if @place is :missing { "" } else { " | LOCATION:{@place.text}" }
}

fn Invitation.lines(self) -> Text {
  guests = @guests.map(it => " | {attendee(it.kind.text, it.name.invited, it.answer.text)}")
  @place_line() + guests.join("")
}

// The same with no attendees, and cancelled if its room declined it. `whole` is its series.
fn Invitation.plain_lines(self, whole: Invitation, calendar: Name) -> Text {
  guests = if @guests.is_empty() { whole.guests } else { @guests }
  rooms = guests.filter(it => it.kind != :person and it.name != :missing)
  place = if @place is :missing { whole.place } else { @place }
  room = if rooms.any(it => it.name == calendar) { calendar } else { place }
  parts = if place is :missing { calendar.parts } else { place.parts }
  is_declined = if rooms.any(it => it.name == room) {
    rooms.any(it => it.name == room and it.answer == :declined)
  } else {
    parts != "" and parts.bytes.all(part => {
      rooms.any(it => it.name.parts.has(part) and it.answer == :declined)
        and not rooms.any(it => it.name.parts.has(part) and it.answer != :declined)
    })
  }

  @place_line() + if is_declined { " | STATUS:CANCELLED" } else { "" }
}

test "a booking is as if cancelled just when its own room declined, and a meeting never is" (
  calendar: Name,
  whole: Invitation,
  changes: Invitations,
  are_apart: Bool,
  is_last_for_later: Bool,
) {
  var heads: List<Text> = [daily]
  for day in 1..=changes.size {
    range = if is_last_for_later and day == changes.size { ";RANGE=THISANDFUTURE" } else { "" }
    heads.push(change_of(day).replace("-ID", "-ID{range}"))
  }

  var invited = List<Text>(), plain = List<Text>(), bare = List<Text>()
  for index, it in List.filled(1, whole) + changes {
    invited.push(heads[index] + it.lines())
    plain.push(heads[index] + it.plain_lines(whole, calendar))
    bare.push(heads[index] + it.place_line())
  }

  export = laid_out(calendar.text, invited, are_apart)
  expect bookings_in(export) == bookings_in(laid_out(calendar.text, plain, are_apart))
  expect meetings_in(export) == meetings_in(laid_out(calendar.text, bare, are_apart))
}

type Names = List<Name> where 1 <= it.size <= 3

test "a booking of several rooms stands unless they all decline it" (
  names: Names,
  accepts: Size,
  is_turned: Bool,
) {
  rooms = names.filter(it => it != :missing)
  place = (if is_turned { rooms.reversed() } else { rooms }).map(it => it.text).join("; ")
  others = if accepts < rooms.size { rooms.filter(it => it != rooms[accepts]) } else { rooms }
  answers = rooms.map(it => {
    " | {attendee("ROOM", it.invited, if others.has(it) { "DECLINED" } else { "ACCEPTED" })}"
  })

  export = samples.named("Rooms", ["{daily} | LOCATION:{place}{answers.join("")}"])
  expect bookings_in(export).is_empty() == (not rooms.is_empty() and others == rooms)
}

// An answer doesn't raise an event's SEQUENCE, so such ties are common.
test "tied versions of a booking are refused just when one is declined and the other isn't" (
  calendar: Name,
  whole: Invitation,
  guests: (Guests, Guests),
  is_change: Bool,
  are_apart: Bool,
) {
  versions = [guests.0, guests.1].map(it => Invitation {
    place: if is_change { :missing } else { whole.place },
    guests: it,
  })

  series = if is_change { whole } else { Invitation { ..whole, guests: [] } }
  head: Text = if is_change { change_of(2) } else { daily }
  before: List<Text> = if is_change { [daily + whole.lines()] } else { [] }
  tied = versions.map(it => head + it.lines())
  export = if are_apart {
    samples.named(calendar.text, before) + samples.named(calendar.text, tied)
  } else {
    samples.named(calendar.text, before + tied)
  }

  expect meetings_in(export).size == 5
  if versions[0].plain_lines(series, calendar) == versions[1].plain_lines(series, calendar) {
    expect bookings_in(export) == bookings_in(samples.named(calendar.text, before + [tied[0]]))
  } else {
    expect bookings_in(export) fails Refusal.invalid("b0", Invalid { .. })
  }
}

test "a change's older version in another VCALENDAR is declined with its series" {
  answer = each(Answer.declined, Answer.accepted)
  change = "{change_of(2)} | DURATION:PT1H"
  whole = ["{daily} | {attendee("ROOM", "Oak", answer.text)}", "{change} | SEQUENCE:1"]
  export = samples.named("Oak", whole) + samples.named("Oak", [change])
  expect bookings_in(export).is_empty() == (answer == :declined)
}

test "a tie is refused if it decides whether a change to another room was declined" {
  versions = ["ACCEPTED", "DECLINED"].map(answer => "{daily} | {attendee("ROOM", "Elm", answer)}")
  expect bookings_in(samples.named("Oak", versions)).size == 5
  expect bookings_in(
    samples.named("Oak", versions + ["{change_of(2)} | LOCATION:Elm"])
  ) fails Refusal.invalid("b0", Invalid { line: 10, .. })
}

// A line that makes an event repeat, and the same in other words.
table Repeat | line: Str                                 | restated: Str {
  weekdays   | "RRULE:FREQ=WEEKLY;BYDAY=MO,TU"           | "rrule:BYDAY=TU,MO;INTERVAL=1;FREQ=WEEKLY"
  thrice     | "RRULE:FREQ=DAILY;COUNT=3"                | "RRULE:COUNT=3;FREQ=DAILY"
  dates      | "RDATE:20270320T100000Z,20270321T100000Z" | "RDATE:20270321T100000Z"
  day        | "RDATE;VALUE=DATE:20270322"               | "RDATE:20270322T100000Z"
  period     | "RDATE:20270320T100000Z/PT3H"             | "RDATE:20270320T100000Z/20270320T130000Z"
}

type Repeats = List<Repeat> where it.size <= 3

// What becomes of a change. Only a room's answer in an export of bookings counts.
type Fate = stands | cancelled | outdated | declined

// Where the change's series is.
type Home = beside | apart | other_calendar | changed_already | missing

test "a change that stands is refused at the first repeat that its series lacks" (
  of_series: Repeats,
  of_change: Repeats,
  is_restated: Bool,
  fate: Fate,
  home: Home,
  are_bookings: Bool,
) {
  whole = "UID:p | DTSTART:20270301T100000Z | DURATION:PT1H"
    + of_series.map(it => " | {it.line}").join("")
  moved = "{change_of(2)} | DTSTART:20270305T150000Z" + match fate {
    :cancelled => " | STATUS:CANCELLED"
    :declined => " | {attendee("ROOM", "Oak", "DECLINED")}"
    :stands | :outdated => ""
  }

  // The change comes first, with its repeats from line 4 on.
  repeats = of_change.map(it => "{if is_restated { it.restated } else { it.line }} | ").join("")
  exports = [repeats + moved, moved].map(change => {
    var events: List<Text> = [change]
    if fate is :outdated { events.push("{change_of(2)} | SEQUENCE:1") }
    match home {
      :beside => samples.named("Oak", events + [whole])
      :apart => samples.named("Oak", events) + samples.named("Oak", [whole])
      :other_calendar => samples.named("Oak", events) + samples.named("Elm", [whole])
      :changed_already => samples.named("Oak", events) + samples.named("Oak", [whole, change_of(2)])
      :missing => samples.named("Oak", events + [whole.replace("UID:p", "UID:q")])
    }
  })

  stands = fate is :stands or (fate is :declined and not are_bookings)
  if stands and of_change.find_where(it => home is :missing or not of_series.has(it)) is some(own) {
    expect refused_line(exports[0], are_bookings) == 4 + own
  } else if are_bookings {
    expect bookings_in(exports[0]) == bookings_in(exports[1])
  } else {
    expect meetings_in(exports[0]) == meetings_in(exports[1])
  }
}

fn refused_line(export: Str, are_bookings: Bool = false) -> Int? {
  _ = (if are_bookings { bookings_in(export) } else { meetings_in(export) }) catch refusal {
    return if refusal is :invalid(_, invalid) { invalid.line } else { none }
  }

  none
}

test "a change may be given twice with a copy of its series' rule" {
  change = "{change_of(2)} | RRULE:FREQ=DAILY;COUNT=5"
  expect meetings_in(samples.unnamed([daily, change, change])).size == 5
}

test "a change's rule isn't a copy for being in another version of its series" {
  shorter = daily.replace("COUNT=5", "COUNT=3")
  own = samples.unnamed(["RRULE:FREQ=DAILY;COUNT=5 | {change_of(2)}", shorter])
  expect refused_line(own + samples.unnamed([daily])) == 3
}

test "a change to this and later occurrences is refused for dates or a rule of its own" {
  range = change_of(2).replace("-ID", "-ID;RANGE=THISANDFUTURE")
  expect refused_line(samples.unnamed(["RDATE:20270320 | {range}", daily])) == 3
  reason = "RECURRENCE-ID has RANGE=THISANDFUTURE, which can't go with the RRULE at line 3"
  expect meetings_in(samples.unnamed(["RRULE:FREQ=WEEKLY | {range}", daily])) fails Refusal.invalid(
    "m",
    Invalid { line: 5, reason },
  )
}
