// Looks up which of the listed rooms a place or a booking has. It gives their positions, in order.
import ./copies { Key, calendar_key }
import ./office { Diary }
import ./places { Place }
import ./rooms { Room }
import ./series { Occurrence }

pub type Directory {
  pub readonly rooms: List<Room>,
  by_place: Map<Text, List<Size>>,     // By the key of a booking's place, or a calendar's name.
  by_calendars: Map<Key, List<Size>>,  // Those of the calendars that have each booking.
}

fn matching(listed: [Room], place: Place) -> List<Size> {
  List.filled_by(listed.size, at => Size(at)).filter(at => listed[at].name.shares_room(place))
}

// `mentioned` has the bookings' places, and each diary's name.
pub fn Directory.new(listed: [Room], mentioned: [Place], diaries: [Diary]) -> Directory {
  by_place = Map.of(mentioned, it => (copy it.key, matching(listed, it)))
  var by_calendars = Map<Key, List<Size>>()
  for diary in diaries {
    named = by_place[diary.name_key]
    if named.is_empty() { continue }
    for booking in diary.bookings {
      by_calendars.get_or_insert(calendar_key(booking), []).extend(named)
    }
  }

  Directory { rooms: listed, by_place, by_calendars }
}

fn Directory.rooms_at(self, place: Place) -> List<Size> {
  if @by_place.get(place.key) is some(found) { copy found } else { matching(@rooms, place) }
}

// A place that several rooms' names list, such as "London", doesn't say which room it means.
pub fn Directory.rooms_named_by(self, place: Place) -> List<Size> {
  found = @rooms_at(place)
  if found.count(at => @rooms[at].name.lists(place.key)) > 1 { [] } else { found }
}

// One for each UID of a booking that may have been joined.
fn calendar_keys(booking: Occurrence) -> List<Key> {
  first = calendar_key(booking)
  others = booking.label.other_uids.filter(uid => not uid.is_empty())
  others.map(uid => Key { ..first, uid }) + [first]
}

// The rooms that match its place, or the name of any calendar that has it.
pub fn Directory.rooms_of(self, booking: Occurrence) -> List<Size> {
  var found = @rooms_at(booking.label.place)
  for name in booking.label.joined_calendars { found.extend(@by_place[name]) }
  for key in calendar_keys(booking) {
    if @by_calendars.get(key) is some(named) { found.extend(named) }
  }

  found.sort()
  found.dedup()
  found
}
