// Which meetings and bookings belong together, as README.md and NOTES.md put it. This is only for
// claims. It's kept apart from the ties and rounds of pairing.stet, so that it can check them.
import ./labels { Label }
import ./pairing { Contest, Pair, Policy }
import ./series { Occurrence }

pub spec fn share_a_name(meeting: Label, booking: Label) -> Bool {
  meeting.shares_uid(booking) or meeting.shares_room(booking) or meeting.shares_title(booking)
}

pub spec fn may_pair(meeting: Occurrence, booking: Occurrence, policy: Policy) -> Bool {
  meeting.span.overlaps(booking.span)
    and (share_a_name(meeting.label, booking.label)
      or (policy.allows_time_alone
        and meeting.span == booking.span
        and not meeting.label.is_elsewhere_than(booking.label, policy.rooms)))
}

// Each pair may be one, and is counted as by equal times alone exactly when it shares no name.
pub spec fn supports(pairs: [Pair], contest: Contest) -> Bool {
  every pair in pairs {
    contest.meetings.get(pair.meeting) is some(meeting)
      and contest.bookings.get(pair.booking) is some(booking)
      and may_pair(meeting, booking, contest.policy)
      and (pair.tie is :time_alone) != share_a_name(meeting.label, booking.label)
  }
}
