// Which meetings and bookings belong together, as README.md and NOTES.md put it. This is only for
// claims. It's kept apart from the ties and rounds of pairing.stet, so that it can check them.
import ./labels { Label }
import ./pairing { Contest, Pair, Policy }
import ./series { Occurrence }

pub spec fn share_a_name(meeting: Label, booking: Label) -> Bool {
  meeting.shares_uid(booking) or meeting.shares_room(booking) or meeting.shares_title(booking)
}

pub spec fn may_pair(meeting: Occurrence, booking: Occurrence, policy: Policy) -> Bool {
  meeting.span.overlaps(booking.span)
    and (share_a_name(meeting.label, booking.label)
      or (policy.allows_time_alone
        and meeting.span == booking.span
        and not meeting.label.has_title_in(policy.skipped)
        and not meeting.label.is_elsewhere_than(booking.label, policy.rooms)))
}

// Each pair may be one, and holds some time. It's counted as by equal times alone exactly when it
// shares no name, and then it holds all of its time.
pub spec fn supports(pairs: [Pair], contest: Contest) -> Bool {
  every pair in pairs {
    contest.meetings.get(pair.meeting) is some(meeting)
      and contest.bookings.get(pair.booking) is some(booking)
      and may_pair(meeting, booking, contest.policy)
      and pair.spans.first() is some(first)
      and pair.holds(first.start)
      and (pair.tie is :time_alone) != share_a_name(meeting.label, booking.label)
      and (pair.tie is not :time_alone
        or every second: Int { pair.holds(second) == meeting.span.has(second) })
  }
}

// A UID counts most, then a room and a title, then either. For each, equal times come first, and
// then a booking that covers the meeting.
pub spec fn strength(meeting: Occurrence, booking: Occurrence, policy: Policy) -> Int {
  (ours, theirs) = (meeting.label, booking.label)
  is_exact = meeting.span == booking.span
  for_times = if is_exact { 2 } else if booking.span.covers(meeting.span) { 1 } else { 0 }
  if ours.shares_uid(theirs) { return 12 + for_times }
  if ours.shares_room(theirs) and ours.shares_title(theirs) { return 9 + for_times }
  if ours.shares_room(theirs) {
    return if is_exact { 8 } else { 4 + for_times }
  }

  if not ours.shares_title(theirs) { return 0 }
  if ours.is_elsewhere_than(theirs, policy.rooms) { return 1 + for_times }
  if is_exact { 8 } else { 6 + for_times }
}

// A meeting that has one booking still wants another that has its UID, or that has its title and
// is of another room that it names.
pub spec fn wants_too(meeting: Label, had: Label, other: Label) -> Bool {
  adds_room = not had.shares_room(other) or any part in other.place.parts {
    meeting.place.parts.has(part) and not had.place.parts.has(part)
  }

  meeting.shares_uid(other)
    or (meeting.shares_title(other) and meeting.shares_room(other) and adds_room)
}

// Whether the other booking is of the meeting's place, and has a part of it that `had` lacks.
pub spec fn adds(meeting: Label, had: Label, other: Label, part: Text) -> Bool {
  meeting.shares_room(other)
    and meeting.place.parts.has(part)
    and other.place.parts.has(part)
    and not had.place.parts.has(part)
}

// Whether the pair gives the meeting at `m` a booking for this second that lists this part.
pub spec fn provides(pair: Pair, m: Int, second: Int, part: Text, contest: Contest) -> Bool {
  pair.meeting == m
    and pair.holds(second)
    and contest.bookings.get(pair.booking) is some(booking)
    and booking.label.place.parts.has(part)
}

// A booking that shares no UID or title is only given to a meeting that has another by the
// `earlier` pairs if it adds a part of the meeting's place to them all.
pub spec fn is_needed(pair: Pair, earlier: [Pair], contest: Contest) -> Bool {
  meeting = contest.meetings.get(pair.meeting) else return false
  booking = contest.bookings.get(pair.booking) else return false
  meeting.label.shares_uid(booking.label)
    or meeting.label.shares_title(booking.label)
    or every second: Int {
      if pair.holds(second) and earlier.any(it => it.meeting == pair.meeting and it.holds(second)) {
        any part in meeting.label.place.parts {
          booking.label.place.parts.has(part)
            and not earlier.any(it => provides(it, pair.meeting, second, part, contest))
        }
      }
    }
}

pub spec fn are_needed(pairs: [Pair], contest: Contest) -> Bool {
  opaque
  every at, pair in pairs { is_needed(pair, pairs[..at], contest) }
}

// Whether `pair` settles what the meeting at `m` and the booking at `b` could do with this second.
// It's their own pair, or one that's as strong and has the booking, or gives the meeting its room,
// as far as `part` of its place goes. If they share no name, it's enough that the pair has either
// of them.
pub spec fn settles(pair: Pair, m: Int, b: Int, second: Int, part: Text, contest: Contest) -> Bool {
  opaque
  meeting = contest.meetings.get(m) else return false
  booking = contest.bookings.get(b) else return false
  user = contest.meetings.get(pair.meeting) else return false
  used = contest.bookings.get(pair.booking) else return false
  if strength(user, used, contest.policy) < strength(meeting, booking, contest.policy) {
    return false
  }

  if not share_a_name(meeting.label, booking.label) {
    return pair.meeting == m or pair.booking == b
  }

  pair.holds(second)
    and (pair.booking == b
      or (pair.meeting == m
        and not wants_too(meeting.label, used.label, booking.label)
        and not adds(meeting.label, used.label, booking.label, part)))
}

pub spec fn is_settled(pairs: [Pair], m: Int, b: Int, contest: Contest) -> Bool {
  every second: Int {
    if contest.meetings[m].span.has(second) and contest.bookings[b].span.has(second) {
      every part: Text {
        any pair in pairs { settles(pair, m, b, second, part, contest) }
      }
    }
  }
}

// No pair that could be made is passed over, unless one that's as strong is in its way.
pub spec fn passes_none_over(pairs: [Pair], contest: Contest) -> Bool {
  every m, meeting in contest.meetings {
    every b, booking in contest.bookings {
      if may_pair(meeting, booking, contest.policy) { is_settled(pairs, m, b, contest) }
    }
  }
}

// The two may be paired, and any other that either could be paired with has a weaker claim.
pub spec fn are_unrivaled(m: Int, b: Int, contest: Contest) -> Bool {
  (meeting, booking, policy) = (contest.meetings[m], contest.bookings[b], contest.policy)
  own = strength(meeting, booking, policy)
  may_pair(meeting, booking, policy)
    and (every at, other in contest.meetings {
      at == m or not may_pair(other, booking, policy) or strength(other, booking, policy) < own
    })
    and every at, other in contest.bookings {
      at == b or not may_pair(meeting, other, policy) or strength(meeting, other, policy) < own
    }
}

// Whether the first two labels share no kind of name that the other two don't.
pub spec fn share_no_more(meeting: Label, booking: Label, than: Label, with_own: Label) -> Bool {
  (than.shares_uid(with_own) or not meeting.shares_uid(booking))
    and (than.shares_room(with_own) or not meeting.shares_room(booking))
    and (than.shares_title(with_own) or not meeting.shares_title(booking))
}

// The two lists have the same times, one for one, and no name says that any of them belongs to
// another. The names needn't be the same, and nor need there be any.
pub spec fn line_up(contest: Contest) -> Bool {
  opaque
  (meetings, bookings) = (contest.meetings, contest.bookings)
  meetings.size == bookings.size and every m, meeting in meetings {
    meeting.span == bookings[m].span
      and may_pair(meeting, bookings[m], contest.policy)
      and not meeting.label.is_elsewhere_than(bookings[m].label, contest.policy.rooms)
      and every b, booking in bookings {
        if meeting.span.overlaps(booking.span) {
          share_no_more(meeting.label, booking.label, meeting.label, bookings[m].label)
            and share_no_more(meeting.label, booking.label, meetings[b].label, booking.label)
        }
      }
  }
}

pub spec fn has_own_room(pairs: [Pair], at: Int, contest: Contest) -> Bool {
  every second: Int {
    if contest.meetings[at].span.has(second) {
      any pair in pairs { pair.meeting == at and pair.holds(second) }
    }
  }
}

// Each meeting has the booking at its own position throughout, and no other.
pub spec fn pair_off(pairs: [Pair], contest: Contest) -> Bool {
  pairs.all(pair => pair.meeting == pair.booking)
    and every at in 0..contest.meetings.size { has_own_room(pairs, at, contest) }
}

// Whether each occurrence could be paired with a copy of itself. With --strict, that takes a name.
pub spec fn are_pairable(all: [Occurrence], policy: Policy) -> Bool {
  every it in all {
    it.span.start < it.span.end
      and (policy.allows_time_alone
        or it.label.uid != ""
        or it.label.title_key != ""
        or it.label.place.key != "")
  }
}

pub proof fn equal_lists_line_up(contest: Contest) {
  claim if contest.meetings == contest.bookings and are_pairable(contest.meetings, contest.policy) {
    line_up(contest)
  }
}
