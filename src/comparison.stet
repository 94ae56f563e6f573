// Compares an office's calendars over a period, occurrence by occurrence.
import ./expansions { Expansion, Period }
import ./hints
import ./labels { Label }
import ./office { Office }
import ./pairing { Contest, Policy }
import ./problems { Problem }
import ./series { Occurrence }
import ./spans { Span }
import ./verdicts { Verdict }

// `related` is a booking that changes the advice. See hints.stet.
pub data Mismatch { occurrence: Occurrence, problem: Problem, related: Frozen<Label>? }

// These are about the occurrences that reach into the period.
pub data Comparison {
  mismatches: List<Mismatch>,
  meeting_count: Size,
  booking_count: Size,
  paired_by_time_alone: Size,
  left_out: Size,  // Those that take no time, such as reminders.
}

fn mismatches_in(
  period: Span,
  occurrences: [Occurrence],
  found: [Problem?],
  related: Map<Int, Frozen<Label>>,
) -> List<Mismatch> {
  var mismatches = List<Mismatch>()
  for at, occurrence in occurrences {
    if found[at] is some(problem) and occurrence.span.overlaps(period) {
      mismatches.push(Mismatch { occurrence, problem, related: related.get(at) })
    }
  }

  mismatches
}

pub fn compare(office: Office, period: Period, allows_time_alone: Bool) -> Comparison {
  Expansion { period: span, known, meetings, bookings, rooms, left_out } =
    take expansions.expand(office, period)
  policy = Policy { rooms, allows_time_alone }
  Verdict { pairs, of_meetings, of_bookings } =
    verdicts.reach(Contest { meetings, bookings, policy }, known)
  lapsed = hints.lapsed_bookings(meetings, bookings, pairs, office.zone)
  twins = hints.twins_in_use(bookings, pairs)

  Comparison {
    mismatches: mismatches_in(span, meetings, of_meetings, lapsed)
      + mismatches_in(span, bookings, of_bookings, twins),
    meeting_count: meetings.count(meeting => meeting.span.overlaps(span)),
    booking_count: bookings.count(booking => booking.span.overlaps(span)),
    paired_by_time_alone: pairs.count(pair => {
      pair.tie is :time_alone and meetings[pair.meeting].span.overlaps(span)
    }),
    left_out,
  }
}
