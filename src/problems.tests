import ./pairing
import ./sketches { Sketch, drawn, held, hours, office_rooms }

// The meetings' problems, and the bookings'.
fn judged(meetings: [Occurrence], bookings: [Occurrence]) -> (List<Problem?>, List<Problem?>) {
  pairs = pairing.pair_up(meetings, bookings, pairing.Policy { rooms: office_rooms() })
  known = hours(0, 24)
  (
    of_meetings(meetings, bookings, pairs, known),
    of_bookings(meetings, bookings, pairs, office_rooms(), known),
  )
}

test "what's left unpaired is a meeting with no room, or an unused booking" {
  (of_meeting, of_booking) = judged([held(9, 10)], [held(10, 11)])
  expect of_meeting[0] == :no_room and of_booking[0] == :unused
}

test "a meeting that moved by an hour lacks one hour, and leaves one spare" {
  booking = held(9, 11, "Plan", "Oak")
  (of_meeting, of_booking) = judged([held(10, 12, "Plan")], [booking])
  expect of_meeting[0] == :short([hours(11, 12)], booking)
  expect of_booking[0] == :spare([hours(9, 10)])
}

test "one long occurrence agrees with two that fill the same time" {
  (whole, halves) = ([held(9, 11, "Plan")], [held(9, 10, "Plan"), held(10, 11, "Plan")])
  (of_meeting, of_booking) = each(judged(whole, halves), judged(halves, whole))
  expect (of_meeting + of_booking).all(problem => problem is none)
}

test "a booking whose meeting names another room is kept, and pointed out" {
  meeting = held(9, 10, "Plan", "Elm")
  (of_meeting, of_booking) = judged([meeting], [held(9, 10, "Plan", "Oak")])
  expect of_meeting[0] is none and of_booking[0] == :elsewhere(meeting.label)
}

test "a booking that runs past what's known isn't called unused" {
  expect judged([], [held(20, 30)]).1[0] == :spare([hours(20, 24)])
}

// The bookings as they'd be if the manager released and shortened all that she's told to.
fn after_advice(bookings: [Occurrence], problems: [Problem?]) -> List<Occurrence> {
  var kept = List<Occurrence>()
  for at, booking in bookings {
    match problems[at] {
      some(:unused) => {}
      some(:spare(parts)) => for span in booking.span.without(parts) {
        kept.push(Occurrence { ..booking, span })
      }
      else => kept.push(booking)
    }
  }

  kept
}

test "a room that a meeting names is still held after the advice is followed" (
  wanted: List<Sketch>,
  booked: List<Sketch>,
) {
  (meetings, bookings) = (drawn(wanted), drawn(booked))
  kept = after_advice(bookings, judged(meetings, bookings).1)
  for meeting in meetings.filter(meeting => meeting.label.place.text != "") {
    for second in meeting.span.start..meeting.span.end by 3600 {
      had = bookings.any(
        it => it.label.place.text == meeting.label.place.text and it.span.has(second)
      )
      expect had
        == kept.any(it => it.label.place.text == meeting.label.place.text and it.span.has(second))
    }
  }
}

test "a booking of two rooms is kept, though the meeting has one of them already" {
  bookings = [held(9, 10, "Plan", "Oak"), held(9, 10, "Plan", "Oak, Elm")]
  expect judged([held(9, 10, "Plan", "Oak, Elm")], bookings).1[1] is none
}

test "of the bookings that adjoin the missing time, the one that was paired first is named" {
  (by_title, by_uid) = (held(9, 10, "Plan", "Oak"), held(11, 12, "Ann", "Elm", "1"))
  expect judged([held(9, 12, "Plan", uid: "1")], [by_title, by_uid]).0[0]
    == :short([hours(10, 11)], by_uid)
  expect judged([held(8, 12, "Plan", uid: "1")], [by_title, by_uid]).0[0]
    == :short([hours(8, 9), hours(10, 11)], by_title)
}
