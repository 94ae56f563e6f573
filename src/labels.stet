// What a calendar says about an occurrence besides its time, and how two such labels compare.
import unicode

// What the calendar doesn't say is empty. The keys are the same names, in a form for comparing.
pub type Label {
  pub readonly uid: Text,
  pub readonly title: Text,
  pub readonly place: Text,
  pub readonly title_key: Text,
  pub readonly place_key: Text,
  place_parts: List<Text>,
}
  // So a place shares a room with itself, and a missing one shares none.
  claim not @place_parts.has("")
  claim if @place_key.is_empty() { @place_parts.is_empty() } else { @place_parts.has(@place_key) }

const separators = ascii_set(";,\n")

pub fn Label.new(uid: Str, title: Str, place: Str) -> Label {
  claim result.uid == uid and result.title == title and result.place == place
  claim result.title_key == unicode.name_key(title) and result.place_key == unicode.name_key(place)

  var place_parts = place.split_in(separators).map(part => unicode.name_key(part))
  place_key = unicode.name_key(place)
  place_parts.push_unique(place_key)
  place_parts.retain(part => not part.is_empty() and not place_key.is_empty())
  Label { uid, title, place, title_key: unicode.name_key(title), place_key, place_parts }
}

pub fn Label.shares_uid(self, other: Label) -> Bool { not @uid.is_empty() and @uid == other.uid }

pub fn Label.shares_title(self, other: Label) -> Bool {
  not @title_key.is_empty() and @title_key == other.title_key
}

// Either place may be a list, such as "Oak; Video call".
pub fn Label.shares_room(self, other: Label) -> Bool {
  @place_parts.has(other.place_key) or other.place_parts.has(@place_key)
}

// Whether the place has one of the office's rooms in it. `rooms` holds place keys. Any other place
// may be a link, or a room that's spelled differently, so it tells nothing.
pub fn Label.names_room(self, rooms: Set<Text>) -> Bool {
  @place_parts.any(part => rooms.has(part))
}

// Whether this meeting names one of the office's rooms, but not the booking's.
pub fn Label.is_elsewhere_than(self, booking: Label, rooms: Set<Text>) -> Bool {
  not booking.place_key.is_empty() and not @shares_room(booking) and @names_room(rooms)
}
