// Bookings that are worth naming beside a mismatch. They change its advice, and never whether it's
// reported. Each function maps the position of an unpaired occurrence to its hint.
import ./days { day_seconds }
import ./pairing { Pair }
import ./series { Occurrence }
import ./sweeps { Sweep }
import ./zones { Zone }

pub type Hint =
  | lapsed(Occurrence)  // This meeting's series had that booking, which has run out.
  | twin(Occurrence)    // This booking is a double of that one, which is in use.

// Meetings with the same slot are one series to their users, however the export splits them.
data Slot { title: Text, place: Text, time_of_day: Int, length: Int }

fn slot_of(meeting: Occurrence, zone: Zone) -> Slot {
  Slot {
    title: meeting.label.title_key,
    place: meeting.label.place.key,
    time_of_day: zone.wall_of(meeting.span.start).floor_mod(day_seconds),
    length: meeting.span.end - meeting.span.start,
  }
}

// For a meeting whose series had a room, but never has one again, the last booking that it had.
pub fn lapsed_bookings(
  meetings: [Occurrence],
  bookings: [Occurrence],
  pairs: [Pair],
  zone: Zone,
) -> Map<Int, Hint> {
  require meetings.is_sorted_by(meeting => meeting.span.start)
  require bookings.is_sorted_by(booking => booking.span.start)

  // No booking is said to have run out while one with its title and room is on.
  claim every at, hint in result {
    hint is :lapsed(named) and meetings.get(at) is some(meeting) and not bookings.any(it => {
      it.span.overlaps(meeting.span)
        and it.label.title_key == named.label.title_key
        and it.label.place.key == named.label.place.key
    })
  }

  var last_booked = Map<Slot, (Int, Size)>()
  for pair in pairs {
    meeting = meetings[pair.meeting]
    edit last =
      last_booked.get_or_insert(slot_of(meeting, zone), (meeting.span.start, pair.booking))
    if meeting.span.start > last.0 { last = (meeting.span.start, pair.booking) }
  }

  var lapsed = Map<Int, Hint>(), sweep = Sweep()
  for at, meeting in meetings {
    invariant at == meetings.size or sweep.can_serve(meetings[at].span.start, bookings)

    if meeting.label.title_key.is_empty() { continue }
    (start, booking) = last_booked.get(slot_of(meeting, zone)) else continue
    if start >= meeting.span.start { continue }

    label = bookings[booking].label
    is_still_on = sweep.overlapping(meeting.span, bookings).any(other => {
      bookings[other].label.title_key == label.title_key
        and bookings[other].label.place.key == label.place.key
    })

    if not is_still_on { lapsed[at] = :lapsed(bookings[booking]) }
  }

  lapsed
}

// For an unused booking, one of the same room and times that's in use. The two may look alike, so
// a bare "release" could cost the meeting both.
pub fn twins_in_use(bookings: [Occurrence], pairs: [Pair]) -> Map<Int, Hint> {
  used = Set.of(pairs.map(pair => Int(pair.booking)))
  by_slot = Map.of(pairs, pair => {
    booking = bookings[pair.booking]
    ((booking.span, copy booking.label.place.key), pair.booking)
  })

  var twins = Map<Int, Hint>()
  for at, booking in bookings {
    if used.has(at) or booking.label.place.key.is_empty() { continue }
    twin = by_slot.get((booking.span, booking.label.place.key)) else continue
    twins[at] = :twin(bookings[twin])
  }

  twins
}
