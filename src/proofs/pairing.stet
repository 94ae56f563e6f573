// What holds of the candidates and the ledger while the pairs are being made.
part of pairing

// The round in which this meeting and booking choose, if they have a tie.
spec fn Contest.round_for(self, meeting: Int, booking: Int) -> Int? {
  tie = try tie_between(@meetings[meeting], @bookings[booking], @policy)
  round_of(tie, fit_of(@meetings[meeting].span, @bookings[booking].span))
}

spec fn Contest.admits(self, it: Candidate) -> Bool {
  it.meeting < @meetings.size
    and it.booking < @bookings.size
    and tie_between(@meetings[it.meeting], @bookings[it.booking], @policy) == it.tie
}

spec fn Candidate.is_before(self, meeting: Int, booking: Int) -> Bool {
  @meeting < meeting or (@meeting == meeting and @booking < booking)
}

spec fn is_in_order(round: [Candidate]) -> Bool {
  every at, later in round {
    every earlier in 0..at { round[earlier].is_before(later.meeting, later.booking) }
  }
}

spec fn all_come_before(rounds: [List<Candidate>], meeting: Int, booking: Int) -> Bool {
  every round in rounds {
    is_in_order(round) and every it in round { it.is_before(meeting, booking) }
  }
}

spec fn Contest.is_round(self, round: [Candidate], number: Int) -> Bool {
  every it in round { @admits(it) and @round_for(it.meeting, it.booking) == number }
}

spec fn Contest.are_sound(self, rounds: [List<Candidate>]) -> Bool {
  rounds.size == round_count and every number, round in rounds { @is_round(round, number) }
}

spec fn Contest.is_listed(self, rounds: [List<Candidate>], meeting: Int, booking: Int) -> Bool {
  if @meetings[meeting].span.overlaps(@bookings[booking].span)
      and @round_for(meeting, booking) is some(number) {
    rounds[number].any(it => it.meeting == meeting and it.booking == booking)
  }
}

// None of the first `count` meetings is missing a candidate.
spec fn Contest.are_complete(self, rounds: [List<Candidate>], count: Int) -> Bool {
  every meeting in 0..count {
    every booking in 0..@bookings.size { @is_listed(rounds, meeting, booking) }
  }
}

spec fn Ledger.is_indexed(self) -> Bool {
  (every at, pair in @pairs {
    pair.booking < @by_booking.size
      and @by_booking[pair.booking].has(at)
      and pair.meeting < @by_meeting.size
      and @by_meeting[pair.meeting].has(at)
  })
    and (every m, held in @by_meeting {
      every at in held { at < @pairs.size and @pairs[at].meeting == m }
    })
    and every b, given in @by_booking {
      every at in given { at < @pairs.size and @pairs[at].booking == b }
    }
}

spec fn Ledger.is_sound(self, contest: Contest) -> Bool {
  @by_meeting.size == contest.meetings.size
    and @by_booking.size == contest.bookings.size
    and @is_indexed()
    and are_within_bounds(@pairs, contest.meetings, contest.bookings)
    and are_exclusive(@pairs)
    and evidence.supports(@pairs, contest)
    and evidence.are_needed(@pairs, contest)
}

spec fn Contest.strength(self, meeting: Int, booking: Int) -> Int {
  evidence.strength(@meetings[meeting], @bookings[booking], @policy)
}

// The strength of the candidates in a round. That's 0 in the last, and one more in each earlier
// round, except that with equal times a room is no stronger than a title, though it chooses first.
spec fn strength_in(round: Int) -> Int {
  later_rounds = round_count - 1 - round
  if round <= round_of(:room, :exact) { later_rounds - 1 } else { later_rounds }
}

spec fn Ledger.is_as_strong_as(self, round: Int, contest: Contest) -> Bool {
  every pair in @pairs {
    contest.strength(pair.meeting, pair.booking) >= strength_in(round)
  }
}

// Whether this pair gives the candidate's meeting a room for this second, and no UID or title calls
// for another.
spec fn Pair.houses(self, it: Candidate, second: Int, pass: Pass, contest: Contest) -> Bool {
  @meeting == it.meeting
    and @holds(second)
    and not (pass is :second_rooms
      and evidence.wants_too(
        contest.meetings[it.meeting].label,
        contest.bookings[@booking].label,
        contest.bookings[it.booking].label,
      ))
}

// Whether the candidate's booking has this part, and no pair provides its meeting with it.
spec fn Ledger.lacks(self, part: Text, it: Candidate, second: Int, contest: Contest) -> Bool {
  contest.bookings[it.booking].label.place.parts.has(part)
    and not @pairs.any(pair => evidence.provides(pair, it.meeting, second, part, contest))
}

// Whether that's so of any part of the meeting's place.
spec fn Ledger.lacks_part(self, it: Candidate, second: Int, contest: Contest) -> Bool {
  any part in contest.meetings[it.meeting].label.place.parts { @lacks(part, it, second, contest) }
}

// Whether the pairs give the candidate's meeting all the rooms that it may have for this second.
spec fn Ledger.has_enough(self, it: Candidate, second: Int, pass: Pass, contest: Contest) -> Bool {
  @pairs.any(pair => pair.houses(it, second, pass, contest))
    and not (pass is :second_rooms and it.tie is :room and @lacks_part(it, second, contest))
}

// Whether the pairs keep the candidate from having this second.
spec fn Ledger.blocks(self, it: Candidate, second: Int, pass: Pass, contest: Contest) -> Bool {
  if it.tie is :time_alone {
    return @pairs.any(pair => pair.meeting == it.meeting or pair.booking == it.booking)
  }

  @pairs.any(pair => pair.booking == it.booking and pair.holds(second))
    or @has_enough(it, second, pass, contest)
}

spec fn Contest.has_both(self, it: Candidate, second: Int) -> Bool {
  @meetings[it.meeting].span.has(second) and @bookings[it.booking].span.has(second)
}

// Whether the candidate has had its turn, so that there's no time left for it.
spec fn Ledger.has_served(self, it: Candidate, pass: Pass, contest: Contest) -> Bool {
  every second: Int {
    if contest.has_both(it, second) { @blocks(it, second, pass, contest) }
  }
}

proof fn served_is_settled(ledger: Ledger, it: Candidate, round: Int, contest: Contest) {
  require ledger.is_sound(contest), ledger.is_as_strong_as(round, contest)
  require contest.admits(it), contest.round_for(it.meeting, it.booking) == round
  require ledger.has_served(it, :second_rooms, contest)
  claim evidence.is_settled(ledger.pairs, it.meeting, it.booking, contest)
}

spec fn Ledger.has_settled(self, round: [Candidate], contest: Contest) -> Bool {
  every it in round { evidence.is_settled(@pairs, it.meeting, it.booking, contest) }
}

proof fn none_is_passed_over(ledger: Ledger, rounds: [List<Candidate>], contest: Contest) {
  require contest.are_sound(rounds), contest.are_complete(rounds, contest.meetings.size)
  require every round in rounds { ledger.has_settled(round, contest) }
  claim evidence.passes_none_over(ledger.pairs, contest)
}
