// Cancels the bookings that their rooms declined.
import ./attendees { Attendee }
import ./calendars { Calendar }
import ./events { Event }
import ./places
import ./versions { tie_between }

// Whether some room has this part in its name, and each that has it declined.
fn is_part_declined(all: [Attendee], part: Str) -> Bool {
  answers = all.filter(it => it.room.has(part))
  not answers.is_empty() and answers.all(it => it.has_declined)
}

// The room that answers for a booking is its calendar's, if that's invited, or else its place.
// Failing those, each part of its place has to be declined.
fn has_room_declined(all: [Attendee], calendar_name: Str, place: Str) -> Bool {
  if not all.any(it => it.has_declined) { return false }
  for name in [calendar_name, place] {
    room = places.parts_in(name)
    answers = all.filter(it => not room.is_empty() and it.room == room)
    if not answers.is_empty() { return answers.any(it => it.has_declined) }
  }

  parts = places.parts_in(places.of_booking(place, calendar_name))
  not parts.is_empty() and parts.all(part => is_part_declined(all, part))
}

// Whether this booking's room declined it. `main` is its series, if it's a change. Tied versions
// that would give different answers are refused.
fn is_declined(event: Event, main: Event?, calendar_name: Str) -> Bool {
  answer = has_room_declined(event.attendees_under(main), calendar_name, event.place_under(main))
  for rival in event.rivals {
    if is_declined(rival, main, calendar_name) != answer { fail tie_between(rival, event) }
  }

  if main is some(whole) {
    for rival in whole.rivals {
      if is_declined(event, rival, calendar_name) != answer { fail tie_between(rival, whole) }
    }
  }

  answer
}

// Stray changes have to be joined first, since a change may have its series' attendees.
pub fn cancel(edit calendar: Calendar) {
  for edit each in calendar.series {
    if edit each.main is some(main) {
      main.is_cancelled = main.is_cancelled or is_declined(main, none, calendar.name)
    }

    for edit change in each.changes {
      change.is_cancelled = change.is_cancelled or is_declined(change, each.main, calendar.name)
    }
  }
}
