// The places that a calendar's bookings are in, at any date. The office's rooms are guessed from
// these.
import ./calendars { Calendar }
import ./events { Event }
import ./places { Place }

fn places_in(calendar: Calendar, counts: fn(Event) -> Bool) -> List<Text> {
  var written = Set<Text>()
  for each in calendar.series {
    if each.main is some(main) and counts(main) { written.add(main.place_under(none)) }
    for change in each.changes {
      if counts(change) { written.add(change.place_under(each.main)) }
    }
  }

  written.map(place => copy places.of_booking(place, calendar.name))
}

// Those of all its bookings, even cancelled ones. The calendar's name is one too, unless it only
// has bookings of other rooms.
pub fn mentioned(calendar: Calendar) -> List<Text> {
  var all = places_in(calendar, _ => true)
  own = Place(calendar.name)
  if all.is_empty() or all.any(place => Place(place).shares_room(own)) { all.push(calendar.name) }
  all
}

// Those of the bookings that stand.
pub fn booked(calendar: Calendar) -> List<Text> {
  places_in(calendar, event => not event.is_cancelled)
}
