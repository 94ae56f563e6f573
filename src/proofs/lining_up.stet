// Why lists that line up are paired off. When a meeting and another's booking get their turn, one
// of the two has had a turn with its own partner already, so there's no time left for them.
part of pairing

spec fn Contest.own_round(self, at: Int) -> Int { @round_for(at, at) else round_count }

// Whether the round has every meeting and its own booking that it should.
spec fn Contest.has_own_pairs(self, round: [Candidate], number: Int) -> Bool {
  if evidence.line_up(self) {
    every at in 0..@meetings.size {
      if @own_round(at) == number { round.any(it => it.meeting == at and it.booking == at) }
    }
  }
}

// If the lists line up, there are only their own pairs, and all of those from before this round.
spec fn Ledger.is_in_step(self, round: Int, contest: Contest) -> Bool {
  if evidence.line_up(contest) {
    @pairs.all(pair => pair.meeting == pair.booking) and every at in 0..contest.meetings.size {
      if contest.own_round(at) < round { evidence.has_own_room(@pairs, at, contest) }
    }
  }
}

// How many rounds have given each meeting its own booking when this pass begins. A round does that
// in its first pass, so by its second it's one of them.
spec fn rounds_with_own_rooms(round: Int, pass: Pass) -> Int {
  match pass {
    :first_rooms => round
    :second_rooms => round + 1
  }
}

proof fn own_rounds_come_first(contest: Contest, it: Candidate, number: Int) {
  require evidence.line_up(contest),
    contest.admits(it),
    contest.round_for(it.meeting, it.booking) == number
  require contest.meetings[it.meeting].span.overlaps(contest.bookings[it.booking].span)
  claim contest.meetings.size == contest.bookings.size
  claim contest.own_round(it.meeting) <= number and contest.own_round(it.booking) <= number
}

proof fn strangers_come_too_late(
  ledger: Ledger,
  round: [Candidate],
  turn: Int,
  number: Int,
  pass: Pass,
  contest: Contest,
) {
  require evidence.line_up(contest), ledger.is_sound(contest)
  require contest.is_round(round, number), is_in_order(round), contest.has_own_pairs(round, number)
  require ledger.is_in_step(rounds_with_own_rooms(number, pass), contest)
  require 0 <= turn < round.size, round[turn].meeting != round[turn].booking
  require every it in round[..turn] { ledger.has_served(it, pass, contest) }
  claim ledger.has_served(round[turn], pass, contest)

  it = round[turn]
  if contest.meetings[it.meeting].span.overlaps(contest.bookings[it.booking].span) {
    // Neither has a weaker tie with its own partner.
    own_rounds_come_first(contest, it, number)

    // In a round's first pass, whichever is earlier in its list has had its own turn. By the
    // second, the booking has.
    first = if pass is :second_rooms { it.booking } else { min(it.meeting, it.booking) }

    // So it has no time left to give.
    prove evidence.has_own_room(ledger.pairs, first, contest)
  }
}

proof fn rounds_have_own_pairs(rounds: [List<Candidate>], contest: Contest) {
  require contest.are_sound(rounds), contest.are_complete(rounds, contest.meetings.size)
  claim every number, round in rounds { contest.has_own_pairs(round, number) }
  claim if evidence.line_up(contest) {
    every at in 0..contest.meetings.size { 0 <= contest.own_round(at) < round_count }
  }
}
