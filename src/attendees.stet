// An event's attendees, which say whether a room turned its booking down, and how many are coming.
import ./ics { Component, Property }
import ./places

// `room` has the parts of a room's or a resource's name, in order. For anyone else, it's empty.
pub data Attendee { room: List<Text>, has_declined: Bool }

fn is_room(property: Property) -> Bool {
  (property.parameters.get("CUTYPE") else "").upper_ascii() is "ROOM" | "RESOURCE"
}

fn has_declined(property: Property) -> Bool {
  (property.parameters.get("PARTSTAT") else "").upper_ascii() == "DECLINED"
}

fn attendee_in(property: Property) -> Attendee {
  if not is_room(property) { return Attendee { room: [], has_declined: false } }
  Attendee {
    room: places.parts_in(property.parameters.get("CN") else ""),
    has_declined: has_declined(property),
  }
}

pub fn read(event: Component) -> List<Attendee> {
  event.every_property("ATTENDEE").map(property => attendee_in(property))
}

// How many of the attendees need a seat.
pub fn headcount(event: Component) -> Size {
  event.properties.count(it => it.name == "ATTENDEE" and not is_room(it) and not has_declined(it))
}
