import ./findings { Action }
import ./labels { Label }
import ./office { Export }
import ./samples { at, day }
import ./sketches { Name, Sketch }

fn compared(meetings: [Text], bookings: [Text]) -> Comparison {
  both = office.read(
    Export { name: "m", bytes: samples.zoned(meetings).into_bytes() },
    [Export { name: "b", bytes: samples.zoned(bookings).into_bytes() }],
    "London",
  )
  compare(both, Period { first: day("20270301"), last: day("20270430") }, true)
}

fn from(start: Str, zone: Str = "London") -> Text { "DTSTART;TZID={zone}:{start} | DURATION:PT1H" }

test "differently written series agree" {
  first = from("20270309T100000")
  in_utc = "DTSTART:20270309T100000Z | DTEND:20270309T110000Z"
  weekly = "{first} | RRULE:FREQ=WEEKLY"

  // Each of these is 10:00 in London on 9 and 23 March, and on 6 and 20 April.
  ways: List<List<Text>> = [
    ["{weekly};INTERVAL=2"],
    [
      "{from("20200107T100000")} | RRULE:FREQ=DAILY;INTERVAL=14;UNTIL=20270101",
      "{first} | RRULE:FREQ=DAILY;INTERVAL=14",
    ],
    ["{weekly};COUNT=7 | EXDATE:20270316T100000Z,20270330T090000Z,20270413T090000Z"],
    ["{in_utc} | RDATE:20270323T100000Z,20270406T090000Z,20270420T090000Z"],
    [
      "{first} | RRULE:FREQ=MONTHLY;BYDAY=2TU,4TU;COUNT=2",
      "{from("20270406T050000", "New York")} | RRULE:FREQ=MONTHLY;BYMONTHDAY=6,20",
    ],
    [
      "UID:a | {weekly};INTERVAL=3;COUNT=3",
      "UID:a | RECURRENCE-ID:20270330T090000Z | {from("20270323T100000")}",
      from("20270406T100000"),
    ],
  ]

  meetings = ways[each(0..ways.size)]
  bookings = ways[each(0..ways.size)]
  result = compared(meetings, bookings)
  expect result.mismatches.is_empty() and result.meeting_count == 4 and result.booking_count == 4
}

test "series in two zones part for the weeks between their clock changes" {
  result = compared(
    ["{from("20270302T050000", "New York")} | RRULE:FREQ=WEEKLY"],
    ["{from("20270302T100000")} | RRULE:FREQ=WEEKLY"],
  )
  starts = ["20270316T090000", "20270323T090000", "20270316T100000", "20270323T100000"]
  expect result.mismatches.map(it => it.occurrence.span.start) == starts.map(start => at(start))
}

test "a booking isn't released when its meeting is just outside the period" {
  result = compared(
    ["SUMMARY:Launch | {from("20270501T000000")}"],
    ["SUMMARY:Launch | DTSTART:20270430T230000 | DURATION:PT2H"],
  )
  expect result.mismatches.size == 1 and result.mismatches[0].problem is :spare(_)
}

test "a room is known even if it has no booking near the period" {
  start = from("20270309T100000")
  bookings = ["LOCATION:Elm | {start}", "LOCATION:Oak | {from("20200107T100000")}"]
  expect compared(["LOCATION:Oak | {start}"], bookings).mismatches.size == 2
}

test "copies of an invitation count once, and a reminder doesn't count" {
  start = from("20270309T100000")
  meetings = samples.zoned(["UID:a | {start}", "DTSTART:20270309T100000Z"]).repeat(2)
  both = office.read(Export { name: "m", bytes: meetings.into_bytes() }, [], none)
  result = compare(both, Period { first: day("20270309"), last: day("20270309") }, true)
  expect result.meeting_count == 1 and result.mismatches.size == 1 and result.left_out == 2
}

// This is much quicker to read than an export with tables.
fn without_zones(name: Str, events: [Text]) -> Export {
  Export { name, bytes: samples.export(events.map(lines => samples.event(lines))).into_bytes() }
}

// A meeting's place and its booking's, which don't contradict each other.
table Places | meeting: Str | booking: Str {
  neither    | ""           | ""
  booked     | ""           | "Elm"
  online     | "Call"       | "Pine"
  named      | "Oak"        | ""
  both       | "Ash"        | "Ash"
}

test "simultaneous meetings agree with their bookings, whichever of them say the room" {
  all = [each(Places.all), each(Places.all), each(Places.all)]
  title = each("", "Plan")
  start = "SUMMARY:{title} | DTSTART:20270309T100000Z | DURATION:PT1H"
  long_ago = "LOCATION:Oak | DTSTART:20200107T100000Z"
  meetings = all.map(it => "LOCATION:{it.meeting} | {start}")
  bookings = all.map(it => "LOCATION:{it.booking} | {start}") + [long_ago]
  both = office.read(without_zones("m", meetings), [without_zones("b", bookings)], none)
  result = compare(both, Period { first: day("20270309"), last: day("20270309") }, true)
  expect result.mismatches == [] and result.meeting_count == 3
}

type Sketches = List<Sketch> where it.size <= 8

// Each is in its own calendar, since they may share a UID.
fn export_of(name: Str, all: [Sketch]) -> Export {
  calendars = all.map(it => {
    names = "SUMMARY:{it.title.text} | LOCATION:{it.place.room} | UID:{it.uid.text}"
    times = "DTSTART:20270309T0{it.start}0000Z | DURATION:PT{it.length}H"
    samples.export([samples.event("{names} | {times}")])
  })

  Export { name, bytes: (samples.export([]) + calendars.join("")).into_bytes() }
}

fn comparison_of(meetings: [Sketch], bookings: [Sketch], skip: [Text]) -> Comparison {
  both = office.read(export_of("m", meetings), [export_of("b", bookings)], none)
  compare(both, Period { first: day("20270309"), last: day("20270309") }, true, skip: skip)
}

fn mismatches_of(meetings: [Sketch], bookings: [Sketch], skip: [Text] = []) -> List<Mismatch> {
  comparison_of(meetings, bookings, skip).mismatches
}

test "the order of the events changes nothing" (meetings: Sketches, bookings: Sketches) {
  expect mismatches_of(meetings.reversed(), bookings.reversed())
    == mismatches_of(meetings, bookings)
  expect mismatches_of(meetings, meetings.reversed()) == []
}

test "an invitation is skipped only if all its copies are" {
  busy = Sketch { start: 1, length: 1, title: :first, place: :missing, uid: :first }
  copies = [busy, Sketch { ..busy, title: :second }]
  (skipped, other) = each(("a", "b"), ("b", "a"))
  expect mismatches_of(copies, [], [skipped]).map(it => copy it.occurrence.label.title) == [other]
  result = comparison_of(copies, [], ["a", "b"])
  expect result.mismatches == [] and result.meeting_count == 0 and result.skipped_count == 1
}

type Titles = List<Name> where 1 <= it.size <= 3

fn copies_of(original: Sketch, titles: [Name]) -> List<Sketch> {
  titles.map(title => Sketch { ..original, title })
}

test "a meeting and a booking pair just when some copies of them share a title" (
  of_meeting: Titles,
  of_booking: Titles,
  skip: Name,
) {
  meeting = Sketch { start: 1, length: 1, title: :missing, place: :missing, uid: :first }
  booking = Sketch { ..meeting, length: 2, uid: :second }
  result =
    comparison_of(copies_of(meeting, of_meeting), copies_of(booking, of_booking), [copy skip.text])
  expect result.meeting_count + result.skipped_count == 1 and result.booking_count == 1
  expect result.mismatches.any(it => it.problem is :unused)
    != of_meeting.any(title => title != :missing and of_booking.has(title))
}

// The same mismatches, without the titles of their occurrences' other copies.
fn as_shown(all: [Mismatch]) -> List<Mismatch> {
  all.map(it => {
    own = it.occurrence.label
    label = Frozen.of(Label(own.uid, own.title, own.place))
    Mismatch { ..it, occurrence: Occurrence { ..it.occurrence, label } }
  })
}

test "skipping loses no other meeting, and equal calendars still agree" (drawn: Sketches) {
  // Some of the invitations get a copy under another title.
  all = drawn + drawn.filter(it => it.uid == :first).map(it => Sketch { ..it, title: :second })
  others = all.filter(it => it.title != :first)
  result = comparison_of(all, [], ["a"])
  (told, expected) = (as_shown(result.mismatches), as_shown(mismatches_of(others, [])))
  expect (told + expected).all(it => {
    told.count(other => other == it) == expected.count(other => other == it)
  })

  expect result.meeting_count == result.mismatches.size
  expect result.meeting_count + result.skipped_count == comparison_of(all, [], []).meeting_count
  expect mismatches_of(all, all.reversed(), ["a"]) == []
}

test "a booking of no length is counted as left out, if it's in the period" {
  result = compared([], ["DTSTART:20270309T100000Z", "DTSTART:20270228T100000Z"])
  expect result.mismatches.is_empty() and result.booking_count == 0 and result.left_out == 1
}

fn held_in(place: Str) -> Text { "LOCATION:{place} | {from("20270309T100000")}" }

test "a meeting keeps the rooms that it lists, with commas in their names or in another order" {
  both = held_in("Oak, Floor 2; Elm, Floor 2")
  expect compared([both], [held_in("Oak, Floor 2"), held_in("Elm, Floor 2")]).mismatches == []
  expect compared([held_in("Oak, Elm")], [held_in("Elm; Oak")]).paired_by_time_alone == 0
}

test "an online meeting doesn't use a room whose booking is online too" {
  call = "LOCATION:Microsoft Teams Meeting | {from("20270309T103000")}"
  result = compared([call], [held_in("Microsoft Teams Meeting; Oak")])
  expect result.mismatches.map(it => it.problem) == [:no_room, :unused]
}

// What's found, without the names, if these words are added to every place. The bookings are in
// Ash's own calendar.
fn found_with(words: Str, meetings: [Sketch], bookings: [Sketch]) -> List<(Span, Action)> {
  exports = [meetings, bookings].map(all => {
    events = all.map(it => {
      times = "DTSTART:20270309T0{it.start}0000Z | DURATION:PT{it.length}H"
      samples.event("SUMMARY:{it.title.text} | LOCATION:{words}{it.place.room} | {times}")
    })

    Export { name: "", bytes: samples.export(events + ["X-WR-CALNAME:Ash\n"]).into_bytes() }
  })

  both = office.read(exports[0], [exports[1]], none)
  result = compare(both, Period { first: day("20270309"), last: day("20270309") }, true)
  result.mismatches.map(it => (it.occurrence.span, findings.action_for(it)))
}

test "holding every meeting online too changes nothing" (meetings: Sketches, bookings: Sketches) {
  words = each("Microsoft Teams Meeting; ", "zoom meeting, ", "Zoom; ", "TEAMS, ")
  expect found_with(words, meetings, bookings) == found_with("", meetings, bookings)
}

const plans =
  "UID:p | LOCATION:Oak | DTSTART:20270301T100000Z | DURATION:PT1H | RRULE:FREQ=DAILY;COUNT=5"

// An export with a VCALENDAR for each event.
fn one_by_one(events: [Text]) -> Export {
  Export { name: "apart", bytes: events.flat_map(lines => without_zones("", [lines]).bytes) }
}

fn in_march(meetings: Export, bookings: [Export]) -> Comparison {
  both = office.read(meetings, bookings, none)
  compare(both, Period { first: day("20270301"), last: day("20270331") }, true)
}

test "an occurrence may be cancelled in a VCALENDAR of its own" {
  meetings = one_by_one([plans, "UID:p | RECURRENCE-ID:20270302T100000Z | STATUS:CANCELLED"])
  result = in_march(meetings, [without_zones("b", [plans])])
  expect result.mismatches.map(it => it.problem) == [:unused]
}

table Change | lines: Str {
  cancelled  | "STATUS:CANCELLED"
  moved      | "DTSTART:20270320T150000Z"
  longer     | "DURATION:PT2H"
  rehoused   | "LOCATION:Elm"
}

type Changes = List<Change> where it.size <= 5

test "a series is the same in one VCALENDAR as in one for each event" (changes: Changes) {
  var events: List<Text> = [plans]
  for index, change in changes {
    events.push("UID:p | RECURRENCE-ID:2027030{index + 1}T100000Z | {change.lines}")
  }

  (together, apart) =
    (without_zones("together", events), one_by_one(each(events, events.reversed())))
  result = if each(true, false) { in_march(together, [apart]) } else { in_march(apart, [together]) }
  expect result.mismatches == [] and result.meeting_count == result.booking_count
}

test "a change in one room's calendar leaves another room's booking alone" {
  moved = "UID:p | RECURRENCE-ID:20270302T100000Z | DURATION:PT1H | LOCATION:Elm"
  named = samples.export(["X-WR-CALNAME:Oak\n", samples.event(plans)])
    + samples.export(["X-WR-CALNAME:Elm\n", samples.event(moved)])
  bookings: List<Export> = if each(true, false) {
    [Export { name: "both", bytes: named.into_bytes() }]
  } else {
    [without_zones("oak", [plans]), without_zones("elm", [moved])]
  }

  result = in_march(without_zones("m", [plans, moved]), bookings)
  expect result.mismatches.map(it => (findings.action_for(it), copy it.occurrence.label.place))
    == [(:check, "Oak")]
}

table Part | text: Str {
  oak      | "Oak"
  elm      | "Elm"
  ash      | "Ash, East wing"
  floor    | "Floor 2"
}

type Parts = List<Part> where it.size <= 3

// The ways in which an export can mention a place, and whether it's then a booking's whole place.
table Mention    | is_booked: Bool {
  location       | true
  calendar       | true
  moved_to       | true
  moved_alone    | true
  in_list        | false
  empty_calendar | false
  cancelled      | false
  declined       | false
}

fn Mention.export(self, place: Str) -> Text {
  long_ago = "UID:old | DTSTART:20200107T100000Z | DURATION:PT1H"
  change = "UID:old | RECURRENCE-ID:20200107T100000Z"
  match self {
    :location => samples.named("", ["{long_ago} | LOCATION:{place.upper_ascii()}"])
    :calendar => samples.named(place, [long_ago])
    :moved_to => samples.named("", ["{long_ago} | LOCATION:Yew", "{change} | LOCATION:{place}"])
    :moved_alone => samples.named("", ["{long_ago} | LOCATION:{place} | STATUS:CANCELLED", change])
    :in_list => samples.named(place, ["{long_ago} | LOCATION:{place}; tea"])
    :empty_calendar => samples.named(place, [])
    :cancelled => samples.named(place, ["{long_ago} | STATUS:CANCELLED"])
    :declined =>
      samples.named(place, ["{long_ago} | {samples.attendee("ROOM", place, "DECLINED")}"])
  }
}

type Mentions = List<(Part, Mention)> where it.size <= 4

fn listed(parts: [Part]) -> Text { parts.map(it => it.text).join("; ") }

test "two lists agree just when both have some booking's whole place" (
  wanted: Parts,
  booked: Parts,
  mentions: Mentions,
) {
  // Neither place is the other's, or a part of it.
  start = "DTSTART:20270309T100000Z | DURATION:PT1H"
  meetings = without_zones("m", ["LOCATION:{listed(wanted)}; catering | {start}"])
  var bookings: List<Export> = [without_zones("b", ["LOCATION:laptop; {listed(booked)} | {start}"])]
  for at, (part, mention) in mentions {
    bookings.push(Export { name: "{at}", bytes: mention.export(part.text).into_bytes() })
  }

  both = office.read(meetings, bookings, none)
  result = compare(both, Period { first: day("20270309"), last: day("20270309") }, false)
  is_shared = mentions.any(((part, how)) => how.is_booked and wanted.has(part) and booked.has(part))
  expect result.mismatches.size == if is_shared { 0 } else { 2 }
}

// A calendar, by its name and the room that it's named after.
table Desk | title: Str       | room: Str {
  oak      | "Oak"            | "oak"
  also_oak | "OAK"            | "oak"
  elm      | "Elm"            | "elm"
  ash      | "Ash, East wing" | "ash"
  general  | "All rooms"      | "all"
  unnamed  | ""               | "none"
}

table Hall | text: Str                  | rooms: Str {
  two      | "Oak, Elm"                 | "oak elm"
  turned   | "elm; oak"                 | "oak elm"
  three    | "Oak, Elm, Ash, East wing" | "oak elm ash"
  one      | "Oak, tea"                 | "oak"
}

data Held { desk: Desk, hall: Hall, is_party: Bool, is_long: Bool, has_uid: Bool }

type Holds = List<Held> where it.size <= 8

fn Held.times(self) -> Text { "DTSTART:20270309T100000Z | DURATION:PT{1 + Int(@is_long)}H" }

// Each booking's UID is its position, if it has one.
fn by_desk(all: [Held]) -> List<Export> {
  Desk.all.map(desk => {
    var events = List<Text>()
    for at, it in all {
      if it.desk != desk { continue }
      names = "SUMMARY:{if it.is_party { "Party" } else { "Talk" }} | LOCATION:{it.hall.text}"
      events.push("{names} | {it.times()}{if it.has_uid { " | UID:{at}" } else { "" }}")
    }

    Export { name: desk.name, bytes: samples.named(desk.title, events).into_bytes() }
  })
}

// Of bookings that look alike, there are as many as the fullest of their rooms' calendars has.
fn bookings_among(all: [Held]) -> Int {
  own = all.filter(it => it.hall.rooms.contains(it.desk.room))
  alike = own.group_by(it => (copy it.hall.rooms, it.is_party, it.is_long)).values()
  all.size - own.size + alike.sum(group => {
    group.map(it => group.count(other => other.desk.room == it.desk.room)).max() else 0
  })
}

test "a booking counts once however many of its rooms' calendars have it" (all: Holds) {
  result = in_march(without_zones("m", []), by_desk(all))
  expect result.booking_count == bookings_among(all)
  expect in_march(without_zones("m", []), by_desk(all).reversed()) == result
}

test "a meeting with only a booking's UID keeps it, whichever calendar that's from" (all: Holds) {
  for at, it in all {
    if not it.has_uid { continue }
    both = office.read(without_zones("m", ["UID:{at} | {it.times()}"]), by_desk(all), none)
    result = compare(both, Period { first: day("20270309"), last: day("20270309") }, false)
    expect result.mismatches.map(other => other.problem)
      == List.filled(bookings_among(all) - 1, Problem.unused)
  }
}

fn hall(uid: Str, title: Str = "Town hall", place: Str = "Oak, Elm") -> Text {
  "UID:{uid} | SUMMARY:{title} | LOCATION:{place} | DTSTART:20270309T100000Z | DURATION:PT2H"
}

// The problems with these meetings, and these bookings in Oak's and Elm's calendars.
fn in_halls(meetings: [Text], oak: [Text], elm: [Text]) -> List<Problem> {
  exports = [("Oak", oak), ("Elm", elm)].map(((name, events)) => {
    Export { name, bytes: samples.named(name, events).into_bytes() }
  })

  in_march(without_zones("m", meetings), exports).mismatches.map(it => it.problem)
}

test "a booking of two rooms serves meetings in turn, each by another of its UIDs" {
  first = "UID:o | DTSTART:20270309T100000Z | DURATION:PT1H"
  second = "UID:e | DTSTART:20270309T110000Z | DURATION:PT1H"
  expect in_halls([first, second], [hall("o")], [hall("e")]) == []
}

test "two meetings at once can't share a booking of two rooms, unless each made its own" {
  expect in_halls([hall(each("m", "o", "e")), hall("n")], [hall("o")], [hall("e")]) == [:no_room]
  expect in_halls([hall("o"), hall("e")], [hall("o")], [hall("e")]) == []
}

test "an invitation that both rooms have doesn't hide a double in one of them" {
  (both, single) =
    ([hall("m"), hall(each("a", "z"))], [hall("m", place: each("Oak, Elm", "Elm, Oak"))])
  expect in_halls([hall("m")], both, single) == [:unused]
  expect in_halls([hall("m")], single, both) == [:unused]
}

test "a copy in another calendar, with another title, doesn't keep two rooms' bookings apart" {
  exports = [
    ("Oak", hall("o")),
    ("Elm", hall("e")),
    ("All rooms", hall(each("o", "e"), "Busy")),
  ].map(((name, event)) => Export { name, bytes: samples.named(name, [event]).into_bytes() })
  expect in_march(without_zones("m", []), exports).booking_count == 1
}

test "a meeting with only a booking's title keeps it, whichever copy has that" (all: Holds) {
  // Each is a copy of one invitation, so those that list the same rooms count as one.
  exports = all.map(it => {
    event = hall("b", if it.is_party { "Party" } else { "Talk" }, it.hall.text)
    Export { name: it.desk.name, bytes: samples.named(it.desk.title, [event]).into_bytes() }
  })

  parties = Set.of(all.filter(it => it.is_party).map(it => copy it.hall.rooms)).size
  meetings = List.filled(parties, hall("", "Party", ""))
  both = office.read(without_zones("m", meetings), exports, none)
  result = compare(both, Period { first: day("20270309"), last: day("20270309") }, false)
  expect not result.mismatches.any(it => it.problem is :no_room)
}

// What the London rooms' names have in common.
table Site | text: Str {
  city     | "London"
  floor    | "floor 2"
  both     | "Floor 2; London"
}

const london_rooms: List<Text> = [
  "Oak, Floor 2, London",
  "Elm, Floor 2, London",
  "Ash, Floor 2, London",
]

fn Sketch.times(self) -> Text { "DTSTART:20270309T0{@start}0000Z | DURATION:PT{@length}H" }

// Compares meetings at this place with bookings that share no UID or title with them. A booking's
// place says which of the London rooms has it.
fn in_london(place: Str, meetings: [Sketch], bookings: [Sketch]) -> List<Mismatch> {
  exports = Name.all.map(room => {
    name = london_rooms[Int(room)]
    events = bookings.filter(it => it.place == room).map(it => it.times())
    Export { name, bytes: samples.named(name, events).into_bytes() }
  })

  events = meetings.map(it => "LOCATION:{place} | {it.times()}")
  both = office.read(without_zones("m", events), exports, none)
  listed = rooms.read(london_rooms.map(name => "4 {name}\n").join(""), both)
  compare(both, Period { first: day("20270309"), last: day("20270309") }, true, listed).mismatches
}

test "meetings at a site keep one of its rooms each" (
  site: Site,
  meetings: Sketches,
  bookings: Sketches,
) {
  (wanted, booked) =
    (meetings.map(it => Sketch { ..it, length: 1 }), bookings.map(it => Sketch { ..it, length: 1 }))
  unused = in_london(site.text, wanted, booked).filter(it => it.problem is :unused)
  for hour in 0..=4 {
    expect unused.count(it => it.occurrence.span.start == at("20270309T0{hour}0000"))
      == max(booked.count(it => it.start == hour) - wanted.count(it => it.start == hour), 0)
  }
}

test "meetings at a site are offered rooms as if they had no place" (site: Site, all: Sketches) {
  expect in_london(site.text, all, []).map(it => it.offer)
    == in_london("", all, []).map(it => it.offer)
}
