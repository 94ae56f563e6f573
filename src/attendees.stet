// An event's attendees, which say whether a room turned its booking down, and how many are coming.
import ./ics { Component, Property }
import ./places

// `room` has the parts of a room's or a resource's name, in order. For anyone else, it's empty.
pub data Attendee { room: List<Text>, has_declined: Bool }

fn is_room(property: Property) -> Bool {
  (property.parameters.get("CUTYPE") else "").upper_ascii() is "ROOM" | "RESOURCE"
}

fn has_declined(property: Property) -> Bool {
  (property.parameters.get("PARTSTAT") else "").upper_ascii() == "DECLINED"
}

fn attendee_in(property: Property) -> Attendee {
  if not is_room(property) { return Attendee { room: [], has_declined: false } }
  Attendee {
    room: places.parts_in(property.parameters.get("CN") else ""),
    has_declined: has_declined(property),
  }
}

pub fn read(event: Component) -> List<Attendee> {
  event.every_property("ATTENDEE").map(property => attendee_in(property))
}

// How many of the attendees need a seat.
pub fn headcount(event: Component) -> Size {
  event.properties.count(it => it.name == "ATTENDEE" and not is_room(it) and not has_declined(it))
}

// Whether some room has this part in its name, and each that has it declined.
fn is_part_declined(all: [Attendee], part: Str) -> Bool {
  answers = all.filter(it => it.room.has(part))
  not answers.is_empty() and answers.all(it => it.has_declined)
}

// The room that answers for a booking is its calendar's, if that's invited, or else its place.
// Failing those, each part of its place has to be declined.
pub fn has_room_declined(all: [Attendee], calendar_name: Str, place: Str) -> Bool {
  if not all.any(it => it.has_declined) { return false }
  for name in [calendar_name, place] {
    room = places.parts_in(name)
    answers = all.filter(it => not room.is_empty() and it.room == room)
    if not answers.is_empty() { return answers.any(it => it.has_declined) }
  }

  parts = places.parts_in(places.of_booking(place, calendar_name))
  not parts.is_empty() and parts.all(part => is_part_declined(all, part))
}
