import server/scenarios
import ./command { found, march_heading, roomcheck, with_tool }
import ./labels { Label }
import ./mismatches { Mismatch }
import ./offices { compared, march_9, sketched }
import ./samples { empty_rooms, from, named, on, unnamed, zoned }
import ./sketches { Name, Sketch, Sketches }

type Titles = List<Name> where 1 <= it.size <= 3

fn copies_of(original: Sketch, titles: [Name]) -> List<Sketch> {
  titles.map(title => Sketch { ..original, title })
}

// The same mismatches, without the titles of their occurrences' other copies.
fn as_shown(all: [Mismatch]) -> List<Mismatch> {
  all.map(it => {
    own = it.occurrence.label
    label = Frozen.of(Label(own.uid, own.title, own.place.text))
    Mismatch { ..it, occurrence: Occurrence { ..it.occurrence, label } }
  })
}

// A calendar of this name for each title, with a copy of the event under that title.
fn copies(name: Str, event: Str, titles: [Str]) -> Text {
  titles.map(title => named(name, ["{event} | SUMMARY:{title}"])).join("")
}

test "copies of an invitation count once, and a reminder doesn't count" {
  start = "DTSTART;TZID=London:20270309T100000 | DURATION:PT1H"
  meetings = zoned(["UID:a | {start}", "DTSTART:20270309T100000Z"]).repeat(2)
  result = compared(meetings, [], march_9)
  expect result.meeting_count == 1 and result.mismatches.size == 1 and result.left_out == 2
}

test "a meeting and a booking pair just when some copies of them share a title" (
  of_meeting: Titles,
  of_booking: Titles,
  skip: Name,
) {
  meeting = Sketch { start: 1, length: 1, title: :missing, place: :missing, uid: :first }
  booking = Sketch { ..meeting, length: 2, uid: :second }
  result =
    sketched(copies_of(meeting, of_meeting), copies_of(booking, of_booking), [copy skip.text])
  expect result.meeting_count + result.skipped_count == 1 and result.booking_count == 1
  expect result.mismatches.any(it => it.problem is :unused)
    != of_meeting.any(title => title != :missing and of_booking.has(title))
}

test "any copy's title pairs a meeting or a booking, even if it's skipped" with scenarios {
  with_tool(() => {
    (meeting, early) = ("UID:s | {on(2)}", "UID:b | {from("02T0945", "75M")}")
    (both, sales) = (copies("", meeting, ["Sales", "Busy"]), copies("Oak", early, ["Sales"]))
    for options in ["", "--skip Busy", "--skip Sales"] {
      expect roomcheck(both, [sales], options) == found([
        march_heading,
        "Compared 1 meeting with 1 booking.",
        "",
        "SHORTEN: bookings to keep, which are longer than their meetings (1)",
        `  "Sales" (Oak), 09:45-11:00: unused 09:45-10:00`,
        "      on 2 March 2027",
      ])
    }

    result = roomcheck(
      unnamed(["{meeting} | SUMMARY:Sales"]),
      [sales, copies("Oak", early, ["Alice"])],
      "--list",
    )
    expect result == found([`2027-03-02 shorten "Alice" (Oak), 09:45-11:00: unused 09:45-10:00`])
    expect roomcheck(both, empty_rooms(["Oak"]), "--list")
      == found([`2027-03-02 book "Busy", 10:00-11:00`])
  })
}

test "an invitation is skipped only if all its copies are" {
  busy = Sketch { start: 1, length: 1, title: :first, place: :missing, uid: :first }
  copies = [busy, Sketch { ..busy, title: :second }]
  (skipped, other) = each(("a", "b"), ("b", "a"))
  expect sketched(copies, [], [skipped]).mismatches.map(it => copy it.occurrence.label.title)
    == [other]
  result = sketched(copies, [], ["a", "b"])
  expect result.mismatches == [] and result.meeting_count == 0 and result.skipped_count == 1
}

test "skipping loses no other meeting, and equal calendars still agree" (drawn: Sketches) {
  // Some of the invitations get a copy under another title.
  all = drawn + drawn.filter(it => it.uid == :first).map(it => Sketch { ..it, title: :second })
  others = all.filter(it => it.title != :first)
  result = sketched(all, [], ["a"])
  (told, expected) = (as_shown(result.mismatches), as_shown(sketched(others, []).mismatches))
  expect (told + expected).all(it => {
    told.count(other => other == it) == expected.count(other => other == it)
  })

  expect result.meeting_count == result.mismatches.size
  expect result.meeting_count + result.skipped_count == sketched(all, []).meeting_count
  expect sketched(all, all.reversed(), ["a"]).mismatches == []
}

// Whether the two have the same key for counting, for sizes and for calendars.
fn same_keys(uid: Str, a: (Str, Str), b: (Str, Str)) -> List<Bool> {
  (first, second) = (sketches.held(9, 10, a.0, a.1, uid), sketches.held(9, 10, b.0, b.1, uid))
  [
    uid != "" and count_key(first) == count_key(second),
    size_key(first) == size_key(second),
    calendar_key(first) == calendar_key(second),
  ]
}

test same_keys {
  "a", ("Plan", "Oak, Elm"), ("Busy", "oak; elm") => [true, true, true]
  "a", ("Plan", "Oak, Elm"), ("Plan", "Elm, Oak") => [false, false, true]
  "a", ("Plan", "Oak"), ("Plan", "Elm")           => [false, false, false]
  "", ("Plan", "Oak, Elm"), ("Plan", "Oak, Elm")  => [false, true, true]
  "", ("Plan", "Oak, Elm"), ("PLAN", "elm; oak")  => [false, false, true]
  "", ("Plan", "Oak"), ("Busy", "Oak")            => [false, false, false]
}
