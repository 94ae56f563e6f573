// What holds of the candidates and the ledger while the pairs are being made.
part of pairing

// The round in which this meeting and booking choose, if they have a tie.
spec fn Contest.round_for(self, meeting: Int, booking: Int) -> Int? {
  tie = try tie_between(@meetings[meeting], @bookings[booking], @policy)
  round_of(tie, fit_of(@meetings[meeting].span, @bookings[booking].span))
}

spec fn Contest.admits(self, it: Candidate) -> Bool {
  it.meeting < @meetings.size
    and it.booking < @bookings.size
    and tie_between(@meetings[it.meeting], @bookings[it.booking], @policy) == it.tie
}

spec fn Contest.is_round(self, round: [Candidate], number: Int) -> Bool {
  every it in round { @admits(it) and @round_for(it.meeting, it.booking) == number }
}

spec fn Contest.are_sound(self, rounds: [List<Candidate>]) -> Bool {
  rounds.size == round_count and every number, round in rounds { @is_round(round, number) }
}

spec fn Contest.is_listed(self, rounds: [List<Candidate>], meeting: Int, booking: Int) -> Bool {
  if @meetings[meeting].span.overlaps(@bookings[booking].span)
      and @round_for(meeting, booking) is some(number) {
    rounds[number].any(it => it.meeting == meeting and it.booking == booking)
  }
}

// None of the first `count` meetings is missing a candidate.
spec fn Contest.are_complete(self, rounds: [List<Candidate>], count: Int) -> Bool {
  every meeting in 0..count {
    every booking in 0..@bookings.size { @is_listed(rounds, meeting, booking) }
  }
}

spec fn Ledger.is_indexed(self) -> Bool {
  every at, pair in @pairs {
    pair.booking < @by_booking.size and @by_booking[pair.booking].has(at)
  }
}

spec fn Ledger.has_spans_in(self, spans: [Span], positions: [Size]) -> Bool {
  every at, pair in @pairs {
    if positions.has(at) {
      every span in pair.spans { spans.has(span) }
    }
  }
}

spec fn Ledger.is_sound(self, contest: Contest) -> Bool {
  @is_indexed()
    and are_within_bounds(@pairs, contest.meetings, contest.bookings)
    and are_exclusive(@pairs)
    and evidence.supports(@pairs, contest)
}
