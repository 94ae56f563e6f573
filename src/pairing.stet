// Decides which meeting uses which booking. It gives out each booking's time, first to the meetings
// with the best evidence, so a booking may serve several meetings in turn, and a meeting may move
// through several bookings.
import ./series { Occurrence }
import ./spans { Span }

// What suggests that a booking is for a meeting that it overlaps.
pub type Tie = uid | title_and_room | room | title | title_elsewhere | time_alone

// How the booking's time compares with the meeting's.
type Fit = exact | covers | partial

const round_count = 11

// Earlier rounds choose first.
table round_of(tie: Tie, fit: Fit) -> Size {
  :uid             | :exact   => 0
  :uid             | _        => 1
  :title_and_room  | :exact   => 2
  :title_and_room  | _        => 3
  :room            | :exact   => 4
  :title           | :exact   => 5
  :title           | _        => 6
  :room            | :covers  => 7
  :room            | :partial => 8
  :title_elsewhere | _        => 9
  :time_alone      | _        => 10
}

// `rooms` has the place key of each of the office's rooms.
pub data Policy { rooms: Set<Text>, allows_time_alone: Bool = true }

// The meeting and the booking are positions in their lists. The meeting has the room for `spans`.
pub data Pair { meeting: Size, booking: Size, tie: Tie, spans: List<Span> }

pub spec fn Pair.holds(self, second: Int) -> Bool { @spans.any(span => span.has(second)) }

// A pair only holds time in which its meeting is on and its room is booked.
pub spec fn are_within_bounds(
  pairs: [Pair],
  meetings: [Occurrence],
  bookings: [Occurrence],
) -> Bool {
  every pair in pairs {
    pair.meeting < meetings.size and pair.booking < bookings.size and every second: Int {
      if pair.holds(second) {
        meetings[pair.meeting].span.has(second) and bookings[pair.booking].span.has(second)
      }
    }
  }
}

// No second of a booking is given out twice.
pub spec fn are_exclusive(pairs: [Pair]) -> Bool {
  every a in 0..pairs.size {
    every b in 0..a {
      every second: Int {
        not (pairs[a].booking == pairs[b].booking
          and pairs[a].holds(second)
          and pairs[b].holds(second))
      }
    }
  }
}

fn tie_between(meeting: Occurrence, booking: Occurrence, policy: Policy) -> Tie? {
  if meeting.label.shares_uid(booking.label) { return :uid }
  has_title = meeting.label.shares_title(booking.label)
  if meeting.label.shares_room(booking.label) {
    return if has_title { :title_and_room } else { :room }
  }

  if not has_title and not (policy.allows_time_alone and meeting.span == booking.span) {
    return none
  }

  is_elsewhere = meeting.label.is_elsewhere_than(booking.label, policy.rooms)
  if has_title {
    return if is_elsewhere { :title_elsewhere } else { :title }
  }

  if is_elsewhere { none } else { :time_alone }
}

fn fit_of(meeting: Span, booking: Span) -> Fit {
  if meeting == booking { :exact } else if booking.covers(meeting) { :covers } else { :partial }
}

// Visits the positions of each meeting and booking that overlap. Both lists are sorted by start.
fn each_overlap(meetings: [Occurrence], bookings: [Occurrence], visit: fn(Size, Size)) {
  var running = List<Size>(), next: Size = 0
  for position, meeting in meetings {
    while next < bookings.size and bookings[next].span.start <= meeting.span.start {
      running.push(next)
      next += 1
    }

    running.retain(booking => bookings[booking].span.end > meeting.span.start)
    for booking in running { visit(position, booking) }
    for booking in next..bookings.size {
      if bookings[booking].span.start >= meeting.span.end { break }
      visit(position, booking)
    }
  }
}

data Candidate { meeting: Size, booking: Size, tie: Tie }

// The pairs so far, and the positions of those that each meeting and each booking is in.
data Ledger { pairs: List<Pair>, by_meeting: List<List<Size>>, by_booking: List<List<Size>> }

spec fn Ledger.is_indexed(self) -> Bool {
  every at, pair in @pairs {
    pair.booking < @by_booking.size and @by_booking[pair.booking].has(at)
  }
}

spec fn Ledger.has_spans_in(self, spans: [Span], positions: [Size]) -> Bool {
  every at, pair in @pairs {
    if positions.has(at) {
      every span in pair.spans { spans.has(span) }
    }
  }
}

fn Ledger.add(edit self, candidate: Candidate, take spans: List<Span>) {
  Candidate { meeting, booking, tie } = candidate
  @by_meeting[meeting].push(@pairs.size)
  @by_booking[booking].push(@pairs.size)
  @pairs.push(Pair { meeting, booking, tie, spans })
}

// The time in which the meeting still wants this booking's room, and nobody else has it.
fn Ledger.available(
  self,
  candidate: Candidate,
  allows_extra_room: Bool,
  meetings: [Occurrence],
  bookings: [Occurrence],
) -> List<Span> {
  require candidate.meeting < meetings.size, candidate.booking < bookings.size
  claim every second: Int {
    if result.any(span => span.has(second)) {
      meetings[candidate.meeting].span.has(second)
        and bookings[candidate.booking].span.has(second)
        and every at, pair in @pairs {
          not (@by_booking[candidate.booking].has(at) and pair.holds(second))
        }
    }
  }

  booking = bookings[candidate.booking]
  held = @by_meeting[candidate.meeting]
  given = @by_booking[candidate.booking]
  if candidate.tie is :time_alone and not (held.is_empty() and given.is_empty()) { return [] }

  var taken = List<Span>()
  for position in given { taken.extend(@pairs[position].spans) }

  for position in held {
    invariant @has_spans_in(taken, given)

    // A meeting has one room at a time, unless it was invited to more or names more.
    is_enough = match candidate.tie {
      :uid => false
      :title_and_room | :room => bookings[@pairs[position].booking].label.shares_room(booking.label)
      :title | :title_elsewhere | :time_alone => true
    }

    if is_enough or not allows_extra_room { taken.extend(@pairs[position].spans) }
  }

  wanted = meetings[candidate.meeting].span.shared_with(booking.span)
  wanted.without(taken.filter(span => span.overlaps(wanted)))
}

// Between equal claims, the earlier meeting or booking in its list wins.
pub fn pair_up(meetings: [Occurrence], bookings: [Occurrence], policy: Policy) -> List<Pair> {
  require meetings.is_sorted_by(meeting => meeting.span.start)
  require bookings.is_sorted_by(booking => booking.span.start)

  claim are_within_bounds(result, meetings, bookings) and are_exclusive(result)

  var rounds = List.filled(round_count, List<Candidate>())
  each_overlap(meetings, bookings, (meeting, booking) => {
    tie = tie_between(meetings[meeting], bookings[booking], policy) else return
    fit = fit_of(meetings[meeting].span, bookings[booking].span)
    rounds[round_of(tie, fit)].push(Candidate { meeting, booking, tie })
  })

  var ledger = Ledger {
    pairs: [],
    by_meeting: List.filled(meetings.size, List<Size>()),
    by_booking: List.filled(bookings.size, List<Size>()),
  }

  for round in rounds {
    invariant ledger.is_indexed()
      and are_within_bounds(ledger.pairs, meetings, bookings)
      and are_exclusive(ledger.pairs)

    // In a round, each meeting gets one room before any gets a second.
    for allows_extra_room in [false, true] {
      for candidate in round {
        spans = ledger.available(candidate, allows_extra_room, meetings, bookings)
        if not spans.is_empty() { ledger.add(candidate, spans) }
      }
    }
  }

  take ledger.pairs
}
