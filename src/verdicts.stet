// Pairs the meetings and bookings, and marks what's wrong with each. The claims here don't mention
// the pairs, which the manager never sees. They say what she can count on from the two lists alone.
import ./evidence { are_unrivaled, may_pair, share_a_name }
import ./pairing { Contest, Pair }
import ./problems { Problem, gives_up }
import ./spans { Span }

part proofs/verdicts

// The problems are at the positions of their meetings and bookings.
pub data Verdict { pairs: List<Pair>, of_meetings: List<Problem?>, of_bookings: List<Problem?> }

pub spec fn Verdict.is_agreed(self) -> Bool {
  @of_meetings.all(it => it is none) and @of_bookings.all(it => it is none)
}

// Whether the booking has this second, and still will when the advice has been followed.
pub spec fn Verdict.keeps(self, b: Int, second: Int, contest: Contest) -> Bool {
  contest.bookings[b].span.has(second)
    and not gives_up(@of_bookings[b], contest.bookings[b].span, second)
}

// Whether the meeting at `m` keeps bookings for this second that do in place of the one at `b`, and
// so have each of its rooms that the meeting names.
pub spec fn Verdict.leaves_room(self, m: Int, b: Int, second: Int, contest: Contest) -> Bool {
  (meeting, booking) = (contest.meetings[m].label, contest.bookings[b].label)
  @keeps(b, second, contest) or every part: Text {
    any at, other in contest.bookings {
      @keeps(at, second, contest)
        and share_a_name(meeting, other.label)
        and not evidence.wants_too(meeting, other.label, booking)
        and not evidence.adds(meeting, other.label, booking, part)
    }
  }
}

pub fn reach(contest: Contest, known: Span) -> Verdict {
  claim result.of_meetings.size == contest.meetings.size
    and result.of_bookings.size == contest.bookings.size

  // Lists with the same times agree, unless their names say otherwise. Equal lists always do.
  claim if evidence.line_up(contest) { result.is_agreed() }
  claim if contest.meetings == contest.bookings
      and evidence.are_pairable(contest.meetings, contest.policy) {
    result.is_agreed()
  }

  // A meeting and a booking with no rivals aren't listed to book and to release. If they have the
  // same times, and the meeting doesn't name another room, nothing is said of either.
  claim every m, meeting in contest.meetings {
    every b, booking in contest.bookings {
      if are_unrivaled(m, b, contest)
          and not meeting.span.is_empty()
          and not booking.span.is_empty() {
        result.of_meetings[m] is not some(:no_room)
          and result.of_bookings[b] is not some(:unused)
          and if meeting.span == booking.span
              and not meeting.label.is_elsewhere_than(booking.label, contest.policy.rooms) {
                result.of_meetings[m] is none and result.of_bookings[b] is none
              }
      }
    }
  }

  // The advice never costs a meeting a room that was booked under its UID, room or title.
  claim every m, meeting in contest.meetings {
    every b, booking in contest.bookings {
      every second: Int {
        if meeting.span.has(second)
            and booking.span.has(second)
            and share_a_name(meeting.label, booking.label) {
          result.leaves_room(m, b, second, contest)
        }
      }
    }
  }

  // A booking that could be no meeting's is released, and a meeting that could have none has no
  // room.
  claim every b, booking in contest.bookings {
    if known.covers(booking.span)
        and not contest.meetings.any(it => may_pair(it, booking, contest.policy)) {
      result.of_bookings[b] is some(:unused)
    }
  }

  claim every m, meeting in contest.meetings {
    if not contest.bookings.any(it => may_pair(meeting, it, contest.policy)) {
      result.of_meetings[m] is some(:no_room)
    }
  }

  Contest { meetings, bookings, policy } = contest
  pairs = pairing.pair_up(meetings, bookings, policy)
  proof evidence.equal_lists_line_up(contest)
  proof lists_that_line_up_fit(pairs, contest)
  proof the_unrivaled_are_paired(pairs, contest)
  verdict = Verdict {
    of_meetings: problems.of_meetings(meetings, bookings, pairs, known),
    of_bookings: problems.of_bookings(meetings, bookings, pairs, policy.rooms, known),
    pairs,
  }

  proof rooms_are_left(verdict, contest)
  verdict
}
