// What's wrong with each booking and each meeting, once they're paired. `known` is the time that
// the calendars were expanded over. Nothing is said about time outside it.
import ./labels { Label }
import ./pairing { Pair }
import ./series { Occurrence }
import ./spans { Span }

// A meeting that's short names the booking to extend, unless none adjoins all the parts.
pub type Problem =
  | unused                                              // No meeting uses this booking.
  | spare(spans: List<Span>)                            // Its meetings leave these parts unused.
  | elsewhere(meeting: Frozen<Label>)                   // Its meeting names another room.
  | no_room                                             // This meeting has no booking.
  | short(spans: List<Span>, booking: Occurrence?)      // It has no room for these parts.
  | crowded(spans: List<Span>, booking: Frozen<Label>)  // The same, as others use its booking.

// Whether the report would have the manager give up this second of a booking.
pub spec fn gives_up(problem: Problem?, booking: Span, second: Int) -> Bool {
  match problem {
    some(:unused) => booking.has(second)
    some(:spare(parts)) => parts.any(part => part.has(second))
    else => false
  }
}

// A list of parts that's reported has something in it, and so does each part.
spec fn are_real(parts: [Span]) -> Bool {
  parts.size > 0 and every part in parts { part.start < part.end }
}

// Whether these spans make one stretch of time, with no hole in it.
spec fn are_unbroken(all: [Span]) -> Bool {
  every second: Int {
    if all.any(it => it.start <= second) and all.any(it => second < it.end) {
      all.any(it => it.has(second))
    }
  }
}

// Whether the meeting at this position has a room throughout.
pub spec fn is_housed(at: Int, meeting: Span, pairs: [Pair]) -> Bool {
  meeting.start < meeting.end and every second: Int {
    if meeting.has(second) { pairs.any(pair => pair.meeting == at and pair.holds(second)) }
  }
}

// Whether paired meetings fill the booking at this position, and none of them names another room.
pub spec fn is_filled(
  at: Int,
  booking: Occurrence,
  meetings: [Occurrence],
  pairs: [Pair],
  rooms: Set<Text>,
) -> Bool {
  booking.span.start < booking.span.end
    and (every second: Int {
      if booking.span.has(second) {
        pairs.any(
          pair => pair.booking == at
            and meetings.get(pair.meeting) is some(it)
            and it.span.has(second)
        )
      }
    })
    and not pairs.any(
      pair => pair.booking == at
        and meetings.get(pair.meeting) is some(it)
        and it.label.is_elsewhere_than(booking.label, rooms)
    )
}

fn booking_problem(
  booking: Occurrence,
  users: [Occurrence],
  rooms: Set<Text>,
  known: Span,
) -> Problem? {
  claim (result is some(:unused)) == (users.is_empty() and known.covers(booking.span))
  claim every second: Int {
    result is some(:elsewhere(_))
      or gives_up(result, booking.span, second)
        == (booking.span.has(second)
          and known.has(second)
          and not users.any(it => it.span.has(second)))
  }

  claim (result is some(:elsewhere(_)))
    == users.any(it => it.label.is_elsewhere_than(booking.label, rooms))
  claim match result {
    some(:elsewhere(label)) =>
      label.is_elsewhere_than(booking.label, rooms) and users.any(it => it.label == label)
    some(:spare(parts)) => are_real(parts)
    some(:no_room | :short(_, _) | :crowded(_, _)) => false
    some(:unused) | none => true
  }

  if users.is_empty() and known.covers(booking.span) { return :unused }
  if users.first_where(user => user.label.is_elsewhere_than(booking.label, rooms)) is some(user) {
    return :elsewhere(user.label)
  }

  spare = booking.span.shared_with(known).without(users.map(user => user.span))
  if spare.is_empty() { none } else { :spare(spare) }
}

// Each booking's problem, if it has one.
pub fn of_bookings(
  meetings: [Occurrence],
  bookings: [Occurrence],
  pairs: [Pair],
  rooms: Set<Text>,
  known: Span,
) -> List<Problem?> {
  claim result.size == bookings.size

  // A booking is released exactly when it's paired with no meeting.
  claim every at in 0..bookings.size {
    (result[at] is some(:unused))
      == (known.covers(bookings[at].span) and not pairs.any(pair => pair.booking == at))
  }

  // No second of a booking is given up, by releasing or shortening it, during a paired meeting.
  claim every pair in pairs {
    every second: Int {
      not (meetings[pair.meeting].span.has(second)
        and gives_up(result[pair.booking], bookings[pair.booking].span, second))
    }
  }

  // If nothing is said of a booking, a paired meeting is on at each known second of it.
  claim every at in 0..bookings.size {
    every second: Int {
      if result[at] is none and bookings[at].span.has(second) and known.has(second) {
        pairs.any(pair => pair.booking == at and meetings[pair.meeting].span.has(second))
      }
    }
  }

  // A booking is to be checked exactly when a meeting that's paired with it names another room.
  claim every at in 0..bookings.size {
    (result[at] is some(:elsewhere(_))) == pairs.any(pair => {
      pair.booking == at
        and meetings[pair.meeting].label.is_elsewhere_than(bookings[at].label, rooms)
    })
  }

  // The meeting that's then named is such a one. A booking never gets a meeting's problem.
  claim every at in 0..bookings.size {
    match result[at] {
      some(:elsewhere(label)) => label.is_elsewhere_than(bookings[at].label, rooms)
        and pairs.any(pair => pair.booking == at and meetings[pair.meeting].label == label)
      some(:spare(parts)) => are_real(parts)
      some(:no_room | :short(_, _) | :crowded(_, _)) => false
      some(:unused) | none => true
    }
  }

  // The parts to shorten a booking by are exactly its known seconds with no paired meeting.
  claim every at in 0..bookings.size {
    if result[at] is some(:spare(parts)) {
      every second: Int {
        parts.any(part => part.has(second))
          == (bookings[at].span.has(second)
            and known.has(second)
            and not pairs.any(
              pair => pair.booking == at and meetings[pair.meeting].span.has(second)
            ))
      }
    }
  }

  claim every at, booking in bookings {
    if is_filled(at, booking, meetings, pairs, rooms) { result[at] is none }
  }

  var users = List.filled(bookings.size, List<Occurrence>())
  for done, pair in pairs {
    invariant every it in pairs[..done] {
      it.booking < users.size
        and it.meeting < meetings.size
        and users[it.booking].any(user => user == meetings[it.meeting])
    }

    invariant every at in 0..users.size {
      every user in users[at] {
        pairs[..done].any(it => it.booking == at and meetings[it.meeting] == user)
      }
    }

    users[pair.booking].push(meetings[pair.meeting])
  }

  found =
    List.filled_by(bookings.size, at => booking_problem(bookings[at], users[at], rooms, known))
  prove every at, booking in bookings {
    (booking.span.is_empty() or booking.span.has(booking.span.start))
      and if found[at] is some(:spare(parts)) { parts[0].has(parts[0].start) }
  }

  found
}

fn meeting_problem(
  meeting: Occurrence,
  pairs: [Pair],
  bookings: [Occurrence],
  known: Span,
) -> Problem? {
  claim (result is some(:no_room)) == pairs.is_empty()
  claim match result {
    some(:short(parts, booking)) => are_real(parts)
      and match booking {
        some(named) =>
          named.span.adjoins_all(parts) and pairs.any(it => bookings.get(it.booking) == named)
        none =>
          not pairs.any(it => bookings.get(it.booking) is some(own) and own.span.adjoins_all(parts))
      }
      and not pairs.any(
        it => bookings.get(it.booking) is some(own) and own.span.overlaps_any(parts)
      )
    some(:crowded(parts, label)) => are_real(parts) and pairs.any(it => {
      bookings.get(it.booking) is some(own) and own.label == label and own.span.overlaps_any(parts)
    })
    some(:unused | :spare(_) | :elsewhere(_)) => false
    some(:no_room) | none => true
  }

  claim every second: Int {
    pairs.is_empty()
      or (result is some(:short(parts, _) | :crowded(parts, _))
          and parts.any(part => part.has(second)))
        == (meeting.span.has(second)
          and known.has(second)
          and not pairs.any(it => it.holds(second)))
  }

  if pairs.is_empty() { return :no_room }
  missing = meeting.span.shared_with(known).without(pairs.flat_map(pair => pair.spans))
  if pairs.first_where(it => bookings[it.booking].span.overlaps_any(missing)) is some(shared) {
    return :crowded(missing, bookings[shared.booking].label)
  }

  if missing.is_empty() { return none }
  adjoining = pairs.first_where(it => bookings[it.booking].span.adjoins_all(missing))
  :short(missing, adjoining.map(it => bookings[it.booking]))
}

// Each meeting's problem, if it has one.
pub fn of_meetings(
  meetings: [Occurrence],
  bookings: [Occurrence],
  pairs: [Pair],
  known: Span,
) -> List<Problem?> {
  claim result.size == meetings.size

  // A meeting is said to have no room exactly when it's paired with no booking.
  claim every at in 0..meetings.size {
    (result[at] is some(:no_room)) == not pairs.any(pair => pair.meeting == at)
  }

  // If nothing is said of a meeting, it has a room for each known second.
  claim every at in 0..meetings.size {
    every second: Int {
      if result[at] is none and meetings[at].span.has(second) and known.has(second) {
        pairs.any(pair => pair.meeting == at and pair.spans.any(span => span.has(second)))
      }
    }
  }

  // The parts that a meeting is short of are exactly its known seconds with no room.
  claim every at in 0..meetings.size {
    if result[at] is some(:short(parts, _) | :crowded(parts, _)) {
      every second: Int {
        parts.any(part => part.has(second))
          == (meetings[at].span.has(second)
            and known.has(second)
            and not pairs.any(pair => pair.meeting == at and pair.holds(second)))
      }
    }
  }

  // The booking that's named is one of the meeting's own. One is named to extend just if one
  // adjoins all the parts. A meeting never gets a booking's problem.
  claim every at in 0..meetings.size {
    match result[at] {
      some(:short(parts, some(booking))) => are_real(parts)
        and booking.span.adjoins_all(parts)
        and pairs.any(pair => pair.meeting == at and bookings.get(pair.booking) == booking)
      some(:short(parts, none)) => are_real(parts) and not pairs.any(pair => {
        pair.meeting == at
          and bookings.get(pair.booking) is some(own)
          and own.span.adjoins_all(parts)
      })
      some(:crowded(parts, label)) => are_real(parts) and pairs.any(pair => {
        pair.meeting == at
          and bookings.get(pair.booking) is some(own)
          and own.label == label
          and parts.any(part => part.overlaps(own.span))
      })
      some(:unused | :spare(_) | :elsewhere(_)) => false
      some(:no_room) | none => true
    }
  }

  // A meeting is never told to extend a booking over time that one of its bookings has already.
  claim every pair in pairs {
    if result[pair.meeting] is some(:short(parts, _)) {
      not parts.any(part => part.overlaps(bookings[pair.booking].span))
    }
  }

  // A booking can be extended as told, by adding just the time that's listed.
  claim every problem in result {
    if problem is some(:short(parts, some(booking))) and not booking.span.is_empty() {
      are_unbroken(parts + [booking.span])
    }
  }

  claim every at, meeting in meetings {
    if is_housed(at, meeting.span, pairs) { result[at] is none }
  }

  var own = List.filled(meetings.size, List<Pair>())
  for done, pair in pairs {
    invariant every at in 0..own.size {
      every it in own[at] { it.meeting == at and pairs.has(it) }
    }

    invariant every it in pairs[..done] { it.meeting < own.size and own[it.meeting].has(it) }

    own[pair.meeting].push(pair)
  }

  found =
    List.filled_by(meetings.size, at => meeting_problem(meetings[at], own[at], bookings, known))
  prove every at, meeting in meetings {
    if is_housed(at, meeting.span, pairs) { found[at] is none }
  } by {
    prove pairs.any(pair => pair.meeting == at and pair.holds(meeting.span.start))
    if found[at] is some(:short(parts, _) | :crowded(parts, _)) {
      prove own[at].any(it => it.holds(parts[0].start))
    }
  }

  found
}
