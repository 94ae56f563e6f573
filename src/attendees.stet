// An event's attendees, which matter only for whether a room turned its booking down.
import ./ics { Component, Property }
import ./labels

// `room` is the place key of a room's or a resource's name. For anyone else, it's empty.
pub data Attendee { room: Text, has_declined: Bool }

fn attendee_in(property: Property) -> Attendee {
  parameters = property.parameters
  is_room = (parameters.get("CUTYPE") else "").upper_ascii() is "ROOM" | "RESOURCE"
  if not is_room { return Attendee { room: "", has_declined: false } }
  Attendee {
    room: labels.place_key_of(parameters.get("CN") else ""),
    has_declined: (parameters.get("PARTSTAT") else "").upper_ascii() == "DECLINED",
  }
}

pub fn read(event: Component) -> List<Attendee> {
  event.every_property("ATTENDEE").map(property => attendee_in(property))
}

// The room that answers for a booking is its calendar's, if that's invited, or else its place.
pub fn has_room_declined(all: [Attendee], calendar_name: Str, place: Str) -> Bool {
  if not all.any(it => it.has_declined) { return false }
  for name in [calendar_name, place] {
    room = labels.place_key_of(name)
    answers = all.filter(it => not room.is_empty() and it.room == room)
    if not answers.is_empty() { return answers.any(it => it.has_declined) }
  }

  false
}
