// What's wrong with each booking and each meeting, once they're paired. `known` is the time that
// the calendars were expanded over. Nothing is said about time outside it.
import ./labels { Label }
import ./pairing { Pair }
import ./series { Occurrence }
import ./spans { Span }

pub type Problem =
  | unused                                            // No meeting uses this booking.
  | spare(spans: List<Span>)                          // Its meetings leave these parts unused.
  | elsewhere(meeting: Frozen<Label>)                 // Its meeting names another room.
  | no_room                                           // This meeting has no booking.
  | short(spans: List<Span>, booking: Frozen<Label>)  // It has no room for these parts.

fn booking_problem(
  booking: Occurrence,
  users: [Occurrence],
  rooms: Set<Text>,
  known: Span,
) -> Problem? {
  if users.is_empty() and known.covers(booking.span) { return :unused }
  if users.first_where(user => user.label.is_elsewhere_than(booking.label, rooms)) is some(user) {
    return :elsewhere(user.label)
  }

  spare = booking.span.shared_with(known).without(users.map(user => user.span))
  if spare.is_empty() { none } else { :spare(spare) }
}

// Each booking's problem, if it has one.
pub fn of_bookings(
  meetings: [Occurrence],
  bookings: [Occurrence],
  pairs: [Pair],
  rooms: Set<Text>,
  known: Span,
) -> List<Problem?> {
  var users = List.filled(bookings.size, List<Occurrence>())
  for pair in pairs { users[pair.booking].push(meetings[pair.meeting]) }
  List.filled_by(bookings.size, at => booking_problem(bookings[at], users[at], rooms, known))
}

fn meeting_problem(
  meeting: Occurrence,
  pairs: [Pair],
  bookings: [Occurrence],
  known: Span,
) -> Problem? {
  first = pairs.first() else return :no_room
  missing = meeting.span.shared_with(known).without(pairs.flat_map(pair => pair.spans))
  if missing.is_empty() { none } else { :short(missing, bookings[first.booking].label) }
}

// Each meeting's problem, if it has one.
pub fn of_meetings(
  meetings: [Occurrence],
  bookings: [Occurrence],
  pairs: [Pair],
  known: Span,
) -> List<Problem?> {
  var own = List.filled(meetings.size, List<Pair>())
  for pair in pairs { own[pair.meeting].push(pair) }
  List.filled_by(meetings.size, at => meeting_problem(meetings[at], own[at], bookings, known))
}
