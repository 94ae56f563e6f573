// Compares an office's calendars over a period, occurrence by occurrence.
import unicode
import ./copies
import ./evidence
import ./expansions { Expansion, Period }
import ./hints { Hint }
import ./joints
import ./mismatches { Mismatch }
import ./offers
import ./office { Office }
import ./pairing { Contest, Policy }
import ./problems { Problem }
import ./rooms { Room }
import ./series { Occurrence }
import ./spans { Span }
import ./verdicts { Verdict }

// These are about the occurrences that reach into the period.
pub data Comparison {
  mismatches: List<Mismatch>,
  meeting_count: Size,  // Apart from those that are skipped.
  booking_count: Size,
  paired_by_time_alone: Size,
  left_out: Size,  // Those that take no time, such as reminders.
  skipped_count: Size,
}

// Each occurrence that has a mark, reaches into the period and isn't skipped, with its mark.
pub spec fn marked(
  all: [Occurrence],
  marks: [Problem?],
  period: Span,
  skipped: Set<Text>,
) -> [(Occurrence, Problem)] {
  claim if marks.all(it => it is none) { result.size == 0 }

  last = all.last() else return []
  earlier = marked(all[..all.size - 1], marks, period, skipped)
  some(some(problem)) = marks.get(all.size - 1) else return earlier
  if last.label.has_title_in(skipped) { return earlier }
  if last.span.start < period.end and period.start < last.span.end {
    earlier + [(last, problem)]
  } else {
    earlier
  }
}

pub spec fn without_hints(all: [Mismatch]) -> [(Occurrence, Problem)] {
  all.map(it => (it.occurrence, it.problem))
}

pub spec fn contest_in(all: Expansion, allows_time_alone: Bool) -> Contest {
  Contest {
    meetings: all.meetings,
    bookings: all.bookings,
    policy: Policy { rooms: all.rooms, allows_time_alone, skipped: all.skipped },
  }
}

fn mismatches_in(
  period: Span,
  occurrences: [Occurrence],
  found: [Problem?],
  hints_by_position: Map<Int, Hint>,
  skipped: Set<Text>,
) -> List<Mismatch> {
  claim without_hints(result) == marked(occurrences, found, period, skipped)
  claim every it in result {
    it.offer is none and found.has(it.problem) and not it.occurrence.label.has_title_in(skipped)
  }

  claim every at, occurrence in occurrences {
    if found[at] is some(problem)
        and occurrence.span.overlaps(period)
        and not occurrence.label.has_title_in(skipped) {
      result.any(it => it.occurrence == occurrence and it.problem == problem)
    }
  }

  var reported = List<Mismatch>()
  for at, occurrence in occurrences {
    problem = found[at] else continue
    if occurrence.span.overlaps(period) and not occurrence.label.has_title_in(skipped) {
      reported.push(Mismatch { occurrence, problem, hint: hints_by_position.get(at) })
    }
  }

  reported
}

// `listed` has the rooms to offer, if there are to be offers. `skip` has the titles of the meetings
// that want none.
pub fn compare(
  office: Office,
  period: Period,
  allows_time_alone: Bool,
  listed: [Room] = [],
  skip: [Text] = [],
) -> Comparison {
  // The mismatches are exactly the verdict's marks in the period, so its claims hold of them. Only
  // those of skipped meetings are left out.
  claim if expansions.expand(office, period, skip) returns all {
    if verdicts.reach(contest_in(all, allows_time_alone), all.known) returns verdict {
      without_hints(result.mismatches)
        == marked(all.meetings, verdict.of_meetings, all.period, all.skipped)
          + marked(all.bookings, verdict.of_bookings, all.period, Set())
    }
  }

  // Nothing is booked, extended or offered for a meeting with a title to skip.
  claim every it in result.mismatches {
    key = it.occurrence.label.title_key
    if key != "" and skip.any(title => unicode.name_key(title) == key) {
      it.offer is none and it.problem is :unused | :spare(_) | :elsewhere(_)
    }
  }

  // Any other meeting in the period that could have no booking is reported.
  claim if expansions.expand(office, period, skip) returns all {
    every meeting in all.meetings {
      if meeting.span.overlaps(all.period)
          and not skip.any(title => unicode.name_key(title) == meeting.label.title_key)
          and not all.bookings.any(
            it => evidence.may_pair(meeting, it, contest_in(all, allows_time_alone).policy)
          ) {
        result.mismatches.any(it => it.occurrence == meeting and it.problem is :no_room)
      }
    }
  }

  // Given a list of rooms, each meeting that lacks one gets an offer, and nothing else ever does.
  claim every it in result.mismatches {
    (it.offer is not none)
      == (not listed.is_empty() and it.problem is :no_room | :short(_, _) | :crowded(_, _))
  }

  // Series that expand to the same occurrences agree, unless some of the bookings may count as one,
  // or only some copies of an invitation are skipped. So do any others whose times line up.
  claim if expansions.expand(office, period, skip) returns all {
    if (allows_time_alone
          and office.meetings_in(all.known) == office.bookings_in(all.known)
          and joints.are_absent(office.bookings_in(all.known), office.calendar_names())
          and copies.are_skipped_alike(office.meetings_in(all.known), all.skipped))
        or evidence.line_up(contest_in(all, allows_time_alone)) {
      result.mismatches.is_empty()
    }
  }

  all = expansions.expand(office, period, skip)
  Expansion { period: span, known, meetings, bookings, rooms, skipped, left_out, .. } = all
  policy = Policy { rooms, allows_time_alone, skipped }
  Verdict { pairs, of_meetings, of_bookings } =
    verdicts.reach(Contest { meetings, bookings, policy }, known)
  lapsed = hints.lapsed_bookings(meetings, bookings, pairs, office.zone)
  twins = hints.twins_in_use(bookings, pairs)
  var lacking = mismatches_in(span, meetings, of_meetings, lapsed, skipped)
  if not listed.is_empty() {
    lacking = offers.added_to(lacking, listed, office, all, of_bookings)
  }

  skipped_count = meetings.count(it => it.span.overlaps(span) and it.label.has_title_in(skipped))
  Comparison {
    mismatches: lacking + mismatches_in(span, bookings, of_bookings, twins, skipped: Set()),
    meeting_count: meetings.count(meeting => meeting.span.overlaps(span)) - skipped_count,
    booking_count: bookings.count(booking => booking.span.overlaps(span)),
    paired_by_time_alone: pairs.count(pair => {
      pair.tie is :time_alone and meetings[pair.meeting].span.overlaps(span)
    }),
    left_out,
    skipped_count,
  }
}
