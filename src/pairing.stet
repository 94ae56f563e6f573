// Decides which meeting uses which booking. It gives out each booking's time, first to the meetings
// with the best evidence, so a booking may serve several meetings in turn, and a meeting may move
// through several bookings.
import ./evidence
import ./places { Place }
import ./series { Occurrence }
import ./spans { Span }
import ./sweeps { Sweep }

part proofs/lining_up, proofs/pairing

// What suggests that a booking is for a meeting that it overlaps.
pub type Tie = uid | title_and_room | room | title | title_elsewhere | time_alone

// How the booking's time compares with the meeting's.
type Fit = exact | covers | partial

const round_count = 16

// Earlier rounds choose first.
table round_of(tie: Tie, fit: Fit) -> Size {
  :uid             | :exact   => 0
  :uid             | :covers  => 1
  :uid             | :partial => 2
  :title_and_room  | :exact   => 3
  :title_and_room  | :covers  => 4
  :title_and_room  | :partial => 5
  :room            | :exact   => 6
  :title           | :exact   => 7
  :title           | :covers  => 8
  :title           | :partial => 9
  :room            | :covers  => 10
  :room            | :partial => 11
  :title_elsewhere | :exact   => 12
  :title_elsewhere | :covers  => 13
  :title_elsewhere | :partial => 14
  :time_alone      | _        => 15
}

// Each round is played twice, so that every meeting in it gets one room before any gets a second.
type Pass = first_rooms | second_rooms

pub data Policy {
  rooms: Set<Text>,  // The place key of each of the office's rooms.
  allows_time_alone: Bool = true,
  skipped: Set<Text> = Set(),  // The title key of each meeting that wants no room.
}

// The meeting and the booking are positions in their lists. The meeting has the room for `spans`.
pub data Pair { meeting: Size, booking: Size, tie: Tie, spans: List<Span> }

pub spec fn Pair.holds(self, second: Int) -> Bool { @spans.any(span => span.has(second)) }

// A pair only holds time in which its meeting is on and its room is booked.
pub spec fn are_within_bounds(
  pairs: [Pair],
  meetings: [Occurrence],
  bookings: [Occurrence],
) -> Bool {
  every pair in pairs {
    pair.meeting < meetings.size and pair.booking < bookings.size and every second: Int {
      if pair.holds(second) {
        meetings[pair.meeting].span.has(second) and bookings[pair.booking].span.has(second)
      }
    }
  }
}

// No second of a booking is given out twice.
pub spec fn are_exclusive(pairs: [Pair]) -> Bool {
  every a in 0..pairs.size {
    every b in 0..a {
      every second: Int {
        not (pairs[a].booking == pairs[b].booking
          and pairs[a].holds(second)
          and pairs[b].holds(second))
      }
    }
  }
}

fn tie_between(meeting: Occurrence, booking: Occurrence, policy: Policy) -> Tie? {
  if meeting.label.shares_uid(booking.label) { return :uid }
  has_title = meeting.label.shares_title(booking.label)
  if meeting.label.shares_room(booking.label) {
    return if has_title { :title_and_room } else { :room }
  }

  if not has_title and not (policy.allows_time_alone and meeting.span == booking.span) {
    return none
  }

  is_elsewhere = meeting.label.is_elsewhere_than(booking.label, policy.rooms)
  if has_title {
    return if is_elsewhere { :title_elsewhere } else { :title }
  }

  // A skipped meeting still keeps a booking that has one of its names, since it may be using it.
  if is_elsewhere or meeting.label.has_title_in(policy.skipped) { none } else { :time_alone }
}

fn fit_of(meeting: Span, booking: Span) -> Fit {
  if meeting == booking { :exact } else if booking.covers(meeting) { :covers } else { :partial }
}

// What's to be paired. Both lists are sorted by start.
pub data Contest { meetings: [Occurrence], bookings: [Occurrence], policy: read Policy }

data Candidate { meeting: Size, booking: Size, tie: Tie }

// The meetings and bookings that may be paired, by the round in which they choose.
fn Contest.rounds(self) -> List<List<Candidate>> {
  proved require @meetings.is_sorted_by(meeting => meeting.span.start)
  proved require @bookings.is_sorted_by(booking => booking.span.start)
  claim @are_sound(result) and @are_complete(result, @meetings.size)
  claim every round in result { is_in_order(round) }

  var rounds = List.filled(round_count, List<Candidate>()), sweep = Sweep()
  for position, meeting in @meetings {
    invariant @are_sound(rounds) and @are_complete(rounds, position)
    invariant all_come_before(rounds, position, 0)
    invariant position == @meetings.size
      or sweep.can_serve(@meetings[position].span.start, @bookings)

    overlapping = sweep.overlapping(meeting.span, @bookings)
    for done, booking in overlapping {
      invariant @are_sound(rounds) and @are_complete(rounds, position)
      invariant all_come_before(rounds, position, overlapping.get(done) else @bookings.size)
      invariant every it in overlapping[..done] { @is_listed(rounds, position, it) }

      tie = tie_between(meeting, @bookings[booking], @policy) else continue
      fit = fit_of(meeting.span, @bookings[booking].span)
      rounds[round_of(tie, fit)].push(Candidate { meeting: position, booking, tie })
    }
  }

  rounds
}

// The pairs so far, and the positions of those that each meeting and each booking is in.
data Ledger { pairs: List<Pair>, by_meeting: List<List<Size>>, by_booking: List<List<Size>> }

fn Ledger.add(edit self, candidate: Candidate, take spans: List<Span>) {
  Candidate { meeting, booking, tie } = candidate
  @by_meeting[meeting].push(@pairs.size)
  @by_booking[booking].push(@pairs.size)
  @pairs.push(Pair { meeting, booking, tie, spans })
}

// The time in which the meeting has a booking whose place suits.
fn Ledger.time_with(self, meeting: Size, contest: Contest, suits: fn(Place) -> Bool) -> List<Span> {
  proved require @is_sound(contest) and meeting < contest.meetings.size
  claim every second: Int {
    result.any(span => span.has(second)) == @pairs.any(pair => {
      pair.meeting == meeting
        and pair.holds(second)
        and suits(contest.bookings[pair.booking].label.place)
    })
  }

  held = @by_meeting[meeting]
  var found = List<Span>()
  for done, position in held {
    invariant every second: Int {
      found.any(span => span.has(second)) == held[..done].any(at => {
        @pairs[at].holds(second) and suits(contest.bookings[@pairs[at].booking].label.place)
      })
    }

    pair = @pairs[position]
    if suits(contest.bookings[pair.booking].label.place) { found.extend(pair.spans) }
  }

  found
}

// The rule for a second room. This is the time in which the meeting's bookings so far are enough,
// so that it doesn't get the candidate's too.
fn Ledger.time_housed(self, candidate: Candidate, pass: Pass, contest: Contest) -> List<Span> {
  proved require @is_sound(contest) and contest.admits(candidate)
  claim every second: Int {
    result.any(span => span.has(second)) == @has_enough(candidate, second, pass, contest)
  }

  with_any_room = @time_with(candidate.meeting, contest, _ => true)
  if pass is :first_rooms or with_any_room.is_empty() { return with_any_room }

  meeting = contest.meetings[candidate.meeting]
  wanted = meeting.label.place
  offered = contest.bookings[candidate.booking].label.place
  match candidate.tie {
    // It keeps every room that it was invited to.
    :uid => []

    // The booking was made for it, so it's only spare if a single other one can stand in for it.
    :title_and_room => @time_with(candidate.meeting, contest, had => {
      had.shares_room(offered)
        and wanted.parts.all(part => had.parts.has(part) or not offered.parts.has(part))
    })

    // A place alone may be a site that many rooms list, so the booking has to add a part that none
    // of the others has.
    :room => {
      var lacking_a_part = List<Span>()
      for done, part in wanted.parts {
        invariant every second: Int {
          lacking_a_part.any(span => span.has(second))
            == (meeting.span.has(second)
              and wanted.parts[..done].any(it => @lacks(it, candidate, second, contest)))
        }

        if not offered.parts.has(part) { continue }
        with_part = @time_with(candidate.meeting, contest, had => had.parts.has(part))
        lacking_a_part.append(meeting.span.without(with_part))
      }

      spans.difference(with_any_room, lacking_a_part)
    }

    // It doesn't name this room, so one is enough.
    :title | :title_elsewhere | :time_alone => with_any_room
  }
}

// The time in which the meeting still wants this booking's room, and nobody else has it.
fn Ledger.available(self, candidate: Candidate, pass: Pass, contest: Contest) -> List<Span> {
  proved require @is_sound(contest) and contest.admits(candidate)
  claim every span in result { span.start < span.end }
  claim every second: Int {
    result.any(span => span.has(second))
      == (contest.has_both(candidate, second) and not @blocks(candidate, second, pass, contest))
  }

  meeting = contest.meetings[candidate.meeting]
  booking = contest.bookings[candidate.booking]
  held = @by_meeting[candidate.meeting]
  given = @by_booking[candidate.booking]

  // Equal times alone only pair a meeting and a booking that have nothing else.
  if candidate.tie is :time_alone and not (held.is_empty() and given.is_empty()) { return [] }

  var taken = @time_housed(candidate, pass, contest)
  spec housed = taken
  for done, position in given {
    invariant every second: Int {
      taken.any(span => span.has(second))
        == (housed.any(span => span.has(second))
          or given[..done].any(at => @pairs[at].holds(second)))
    }

    taken.extend(@pairs[position].spans)
  }

  wanted = meeting.span.shared_with(booking.span)
  taken.retain(span => span.overlaps(wanted))
  wanted.without(taken)
}

// Gives the candidate the time that's available to it.
fn Ledger.serve(edit self, candidate: Candidate, pass: Pass, contest: Contest) {
  proved require @is_sound(contest) and contest.admits(candidate)
  claim @is_sound(contest) and @has_served(candidate, pass, contest)
  claim (old @pairs).is_prefix_of(@pairs)
  claim if (old self).has_served(candidate, pass, contest) { @pairs == old @pairs }
  claim every pair in @pairs[old @pairs.size..] {
    pair.meeting == candidate.meeting and pair.booking == candidate.booking
  }

  spans = @available(candidate, pass, contest)
  prove if spans.first() is some(first) {
    first.has(first.start) and contest.has_both(candidate, first.start)
  }

  if not spans.is_empty() { @add(candidate, spans) }
}

fn Ledger.play(edit self, round: [Candidate], number: Int, pass: Pass, contest: Contest) {
  proved require @is_sound(contest)
    and contest.is_round(round, number)
    and @is_as_strong_as(number, contest)
  proved require is_in_order(round)
    and contest.has_own_pairs(round, number)
    and @is_in_step(rounds_with_own_rooms(number, pass), contest)
  claim @is_sound(contest)
    and @is_as_strong_as(number, contest)
    and @is_in_step(number + 1, contest)
  claim (old @pairs).is_prefix_of(@pairs)
  claim every it in round { @has_served(it, pass, contest) }

  for done, candidate in round {
    invariant every it in round[..done] { @has_served(it, pass, contest) }

    prove if evidence.line_up(contest) and candidate.meeting != candidate.booking {
      @has_served(candidate, pass, contest)
    } by {
      strangers_come_too_late(self, round, done, number, pass, contest)
    }

    @serve(candidate, pass, contest)
  }
}

// Between equal claims, the earlier meeting or booking in its list wins.
pub fn pair_up(meetings: [Occurrence], bookings: [Occurrence], policy: Policy) -> List<Pair> {
  require meetings.is_sorted_by(meeting => meeting.span.start)
  require bookings.is_sorted_by(booking => booking.span.start)

  claim are_within_bounds(result, meetings, bookings) and are_exclusive(result)
  claim evidence.supports(result, Contest { meetings, bookings, policy })
  claim evidence.are_needed(result, Contest { meetings, bookings, policy })
  claim evidence.passes_none_over(result, Contest { meetings, bookings, policy })
  claim if evidence.line_up(Contest { meetings, bookings, policy }) {
    evidence.pair_off(result, Contest { meetings, bookings, policy })
  }

  contest = Contest { meetings, bookings, policy }
  var ledger = Ledger {
    pairs: [],
    by_meeting: List.filled(meetings.size, List<Size>()),
    by_booking: List.filled(bookings.size, List<Size>()),
  }

  rounds = contest.rounds()
  proof rounds_have_own_pairs(rounds, contest)
  for number, round in rounds {
    // The rounds go from strong to weak, so whatever is in a candidate's way is as strong as it is.
    invariant ledger.is_sound(contest) and ledger.is_as_strong_as(number, contest)
    invariant every earlier in rounds[..number] { ledger.has_settled(earlier, contest) }

    ledger.play(round, number, :first_rooms, contest)
    ledger.play(round, number, :second_rooms, contest)
    prove every it in round {
      evidence.is_settled(ledger.pairs, it.meeting, it.booking, contest)
    } by {
      served_is_settled(ledger, it, number, contest)
    }
  }

  // Each possible pair was in some round, and every round is settled.
  proof none_is_passed_over(ledger, rounds, contest)
  take ledger.pairs
}
