// What a calendar says about an occurrence besides its time, and how two such labels compare.
import unicode
import ./places { Place }

// What the calendar doesn't say is empty. A key is a name in a form for comparing.
pub type Label {
  pub readonly uid: Text,
  // A booking of several rooms may be joined from each room's calendar, with a UID from each.
  pub readonly other_uids: List<Text> = [],
  pub readonly joined_calendars: List<Text> = [],
  pub readonly title: Text,
  pub readonly title_key: Text,
  other_titles: List<Text> = [],  // The keys of its copies' titles, which can pair it too.
  pub readonly place: Place,
}
  // So a label with any UID shares one with itself.
  claim @other_uids.is_empty() or not @uid.is_empty()

// `booked` has the key of each place that's the whole of some booking's.
pub fn Label.new(uid: Str, title: Str, place: Str, booked: Set<Text> = Set()) -> Label {
  claim result.uid == uid and result.title == title and result.place.text == place
  claim result.title_key == unicode.name_key(title) and result.place.key == places.key_of(place)

  Label { uid, title, title_key: unicode.name_key(title), place: Place(place, booked) }
}

pub fn Label.joined(self, uid: Str, take joined_calendars: List<Text>) -> Label {
  if @uid.is_empty() { return Label { ..self, uid, joined_calendars } }
  Label { ..self, other_uids: @other_uids + [copy uid], joined_calendars }
}

// It still shows its own title.
pub fn Label.add_titles_of(edit self, other: Label) {
  claim @looks_like(old self)
  claim every key: Text {
    @goes_by(key) == ((old self).goes_by(key) or other.goes_by(key))
  }

  keys = other.other_titles + [copy other.title_key]
  added = keys.filter(key => key != "" and not @goes_by(key))
  @other_titles.append(added)
}

pub spec fn Label.looks_like(self, other: Label) -> Bool {
  Label { ..self, other_titles: other.other_titles } == other
}

pub fn Label.shares_uid(self, booking: Label) -> Bool {
  not @uid.is_empty() and (@uid == booking.uid or booking.other_uids.has(@uid))
}

// Whether this is a title that can pair it.
pub fn Label.goes_by(self, title_key: Str) -> Bool {
  not title_key.is_empty() and (@title_key == title_key or @other_titles.has(title_key))
}

pub spec fn Label.has_titles_of(self, other: Label) -> Bool {
  every key: Text {
    if other.goes_by(key) { @goes_by(key) }
  }
}

pub fn Label.shares_title(self, other: Label) -> Bool {
  claim every key: Text {
    if @goes_by(key) and other.goes_by(key) { result }
  }

  other.goes_by(@title_key) or @other_titles.any(key => other.goes_by(key))
}

// This goes by the title that it shows.
pub fn Label.has_title_in(self, title_keys: Set<Text>) -> Bool {
  not @title_key.is_empty() and title_keys.has(@title_key)
}

pub fn Label.shares_room(self, other: Label) -> Bool { @place.shares_room(other.place) }

// Whether this meeting names one of the office's rooms, but not the booking's.
pub fn Label.is_elsewhere_than(self, booking: Label, rooms: Set<Text>) -> Bool {
  not booking.place.key.is_empty() and not @shares_room(booking) and @place.names_room(rooms)
}
