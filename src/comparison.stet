// Compares an office's calendars over a period, occurrence by occurrence.
import unicode
import ./days { Day, day_seconds, midnight }
import ./hints
import ./labels { Label }
import ./office { Office }
import ./pairing { Contest, Policy }
import ./problems { Problem }
import ./series { Occurrence }
import ./spans { Span }
import ./verdicts { Verdict }

// Both days are included. They're days in the office's time zone.
pub data Period { first: Day, last: Day } where first <= last

// `related` is a booking that changes the advice. See hints.stet.
pub data Mismatch { occurrence: Occurrence, problem: Problem, related: Frozen<Label>? }

// These are about the occurrences that reach into the period.
pub data Comparison {
  mismatches: List<Mismatch>,
  meeting_count: Size,
  booking_count: Size,
  paired_by_time_alone: Size,
  left_out: Size,  // Those that take no time, such as reminders.
}

// The calendars are expanded this far around the period, since an occurrence that crosses its edge
// may be paired with one outside it.
const margin = 31 * day_seconds

// Sorts by what the occurrences are, so that ties don't depend on how the exports were written.
// Copies of one invitation, as in two people's calendars, count once.
//
// Those that name a room come first. Otherwise a meeting that could have any booking might take the
// one with no room, which is the only one that suits a meeting that names a room.
fn arranged(take all: List<Occurrence>, rooms: Set<Text>) -> List<Occurrence> {
  all.retain(it => not it.span.is_empty())
  all.sort_by(
    it => (
      it.span.start,
      it.span.end,
      not it.label.names_room(rooms),
      it.label.place[..],
      it.label.title[..],
      it.label.uid[..],
    )
  )

  var seen = Set<(Span, Text, Text)>()
  all.retain(it => it.label.uid.is_empty() or seen.put((it.span, it.label.uid, it.label.place_key)))
  all
}

fn mismatches_in(
  period: Span,
  occurrences: [Occurrence],
  found: [Problem?],
  related: Map<Int, Frozen<Label>>,
) -> List<Mismatch> {
  var mismatches = List<Mismatch>()
  for at, occurrence in occurrences {
    if found[at] is some(problem) and occurrence.span.overlaps(period) {
      mismatches.push(Mismatch { occurrence, problem, related: related.get(at) })
    }
  }

  mismatches
}

pub fn compare(office: Office, period: Period, allows_time_alone: Bool) -> Comparison {
  span = Span {
    start: office.zone.instant_of(midnight(period.first)),
    end: office.zone.instant_of(midnight(period.last + 1)),
  }

  known = Span { start: span.start - margin, end: span.end + margin }

  all_meetings = office.meetings.flat_map(calendar => calendar.meetings(known))
  all_bookings = office.bookings.flat_map(calendar => calendar.bookings(known))
  left_out = all_meetings.count(it => it.span.is_empty() and span.has(it.span.start))
    + all_bookings.count(it => it.span.is_empty() and span.has(it.span.start))

  places = office.bookings.flat_map(calendar => calendar.places())
  rooms = Set.of(places.map(place => unicode.name_key(place)))
  (meetings, bookings) = (arranged(all_meetings, rooms), arranged(all_bookings, rooms))
  policy = Policy { rooms, allows_time_alone }
  Verdict { pairs, of_meetings, of_bookings } =
    verdicts.reach(Contest { meetings, bookings, policy }, known)
  lapsed = hints.lapsed_bookings(meetings, bookings, pairs, office.zone)
  twins = hints.twins_in_use(bookings, pairs)

  Comparison {
    mismatches: mismatches_in(span, meetings, of_meetings, lapsed)
      + mismatches_in(span, bookings, of_bookings, twins),
    meeting_count: meetings.count(meeting => meeting.span.overlaps(span)),
    booking_count: bookings.count(booking => booking.span.overlaps(span)),
    paired_by_time_alone: pairs.count(pair => {
      pair.tie is :time_alone and meetings[pair.meeting].span.overlaps(span)
    }),
    left_out,
  }
}
