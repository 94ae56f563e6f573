// What follows for the marks from the claims about the pairs.
part of verdicts

spec fn are_fair(pairs: [Pair], contest: Contest) -> Bool {
  pairing.are_within_bounds(pairs, contest.meetings, contest.bookings)
    and pairing.are_exclusive(pairs)
    and evidence.supports(pairs, contest)
    and evidence.passes_none_over(pairs, contest)
}

// Neither the meeting nor the booking will be marked.
spec fn fit(m: Int, b: Int, pairs: [Pair], contest: Contest) -> Bool {
  problems.is_housed(m, contest.meetings[m].span, pairs)
    and problems.is_filled(b, contest.bookings[b], contest.meetings, pairs, contest.policy.rooms)
}

proof fn lists_that_line_up_fit(pairs: [Pair], contest: Contest) {
  require are_fair(pairs, contest)
  claim if evidence.line_up(contest) and evidence.pair_off(pairs, contest) {
    contest.meetings.size == contest.bookings.size
      and every at in 0..contest.meetings.size { fit(at, at, pairs, contest) }
  }
}

spec fn joins(m: Int, b: Int, second: Int, pairs: [Pair]) -> Bool {
  opaque
  pairs.any(pair => pair.meeting == m and pair.booking == b and pair.holds(second))
}

proof fn unrivaled_pair(m: Int, b: Int, pairs: [Pair], contest: Contest) {
  require are_fair(pairs, contest), 0 <= m < contest.meetings.size, 0 <= b < contest.bookings.size
  require are_unrivaled(m, b, contest)
  claim every second: Int {
    if contest.meetings[m].span.has(second) and contest.bookings[b].span.has(second) {
      joins(m, b, second, pairs)
    }
  }
}

proof fn unrivaled_fit(m: Int, b: Int, pairs: [Pair], contest: Contest) {
  require are_fair(pairs, contest), 0 <= m < contest.meetings.size, 0 <= b < contest.bookings.size
  require are_unrivaled(m, b, contest)
  claim are_joined(m, b, pairs, contest)

  unrivaled_pair(m, b, pairs, contest)
  (meeting, booking) = (contest.meetings[m].span, contest.bookings[b].span)
  if not meeting.is_empty() and not booking.is_empty() {
    shared = if meeting.start < booking.start { booking.start } else { meeting.start }
    prove joins(m, b, shared, pairs)
    if meeting == booking {
      prove every pair in pairs {
        if pair.booking == b { pair.meeting == m }
      }
    }
  }
}

spec fn are_joined(m: Int, b: Int, pairs: [Pair], contest: Contest) -> Bool {
  (meeting, booking) = (contest.meetings[m], contest.bookings[b])
  if not meeting.span.is_empty() and not booking.span.is_empty() {
    pairs.any(pair => pair.meeting == m and pair.booking == b)
      and if meeting.span == booking.span
          and not meeting.label.is_elsewhere_than(booking.label, contest.policy.rooms) {
            fit(m, b, pairs, contest)
          }
  }
}

proof fn the_unrivaled_are_paired(pairs: [Pair], contest: Contest) {
  require are_fair(pairs, contest)
  claim every m in 0..contest.meetings.size {
    every b in 0..contest.bookings.size {
      if are_unrivaled(m, b, contest) { are_joined(m, b, pairs, contest) }
    }
  } by {
    unrivaled_fit(m, b, pairs, contest)
  }
}

spec fn Verdict.keeps_what_is_paired(self, contest: Contest) -> Bool {
  @of_bookings.size == contest.bookings.size and every pair in @pairs {
    every second: Int {
      if pair.holds(second) { @keeps(pair.booking, second, contest) }
    }
  }
}

proof fn rooms_are_left(verdict: Verdict, contest: Contest) {
  require are_fair(verdict.pairs, contest), verdict.keeps_what_is_paired(contest)
  claim every m, meeting in contest.meetings {
    every b, booking in contest.bookings {
      every second: Int {
        if meeting.span.has(second)
            and booking.span.has(second)
            and share_a_name(meeting.label, booking.label) {
          verdict.leaves_room(m, b, second, contest)
        }
      }
    }
  }
}
