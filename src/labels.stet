// What a calendar says about an occurrence besides its time, and how two such labels compare.
import unicode

// What the calendar doesn't say is empty. The keys are the same names, in a form for comparing.
pub type Label {
  pub readonly uid: Text,
  // A booking of several rooms may be joined from each room's calendar, with a UID from each.
  pub readonly other_uids: List<Text> = [],
  pub readonly joined_calendars: List<Text> = [],
  pub readonly title: Text,
  pub readonly place: Text,
  pub readonly title_key: Text,
  other_titles: List<Text> = [],  // The keys of its copies' titles, which can pair it too.
  pub readonly place_key: Text,
  pub readonly place_names: List<Text>,  // What stands between its separators, sorted.
  place_parts: List<Text>,               // The key of each place that this one may list.
  booked_parts: List<Text>,              // The shorter ones that are some booking's whole place.
}
  // So a label with any UID shares one with itself.
  claim @other_uids.is_empty() or not @uid.is_empty()

  // So a place shares a room with itself, and a missing one shares none.
  claim not @place_parts.has("") and every part in @booked_parts { @place_parts.has(part) }
  claim if @place_key.is_empty() { @place_parts.is_empty() } else { @place_parts.has(@place_key) }

const separators = ascii_set(";,\n")

// A room in a list may have this many names, which is enough for a postal address. With no limit, a
// long list would take memory by the cube of its length.
const max_room_names = 8

// People and calendar programs put these in the place of every online meeting, so they tell
// nothing.
const online_names: List<Text> = [
  "microsoft teams meeting",
  "skype meeting",
  "zoom meeting",
  "webex meeting",
  "google meet",
  "zoom",
  "teams",
]

fn names_in(place: Str) -> List<Text> {
  names = place.split_in(separators).map(name => unicode.name_key(name))
  names.filter(name => not name.is_empty() and not online_names.has(name))
}

pub fn place_key_of(place: Str) -> Text { names_in(place).join(",") }

// A room may have several names, as "Oak, Floor 2" does, so any run of names could be one.
fn runs_in(names: [Text]) -> List<Text> {
  var runs = List<Text>()
  for start in 0..names.size {
    for end in start + 1..=min(start + max_room_names, names.size) {
      runs.push(names[start..end].join(","))
    }
  }

  runs
}

// `booked` has the key of each place that's the whole of some booking's.
pub fn Label.new(uid: Str, title: Str, place: Str, booked: Set<Text> = Set()) -> Label {
  claim result.uid == uid and result.title == title and result.place == place
  claim result.title_key == unicode.name_key(title) and result.place_key == place_key_of(place)

  names = names_in(place)
  var place_names = names.sorted(), place_parts = runs_in(names)
  place_names.dedup()
  place_key = place_key_of(place)
  place_parts.push_unique(place_key)
  place_parts.retain(part => not part.is_empty() and not place_key.is_empty())
  Label {
    uid,
    title,
    place,
    title_key: unicode.name_key(title),
    place_key,
    place_names,
    booked_parts: place_parts.filter(part => part != place_key and booked.has(part)),
    place_parts,
  }
}

pub fn Label.joined(self, uid: Str, take joined_calendars: List<Text>) -> Label {
  if @uid.is_empty() { return Label { ..self, uid, joined_calendars } }
  Label { ..self, other_uids: @other_uids + [copy uid], joined_calendars }
}

// It still shows its own title.
pub fn Label.with_titles_of(self, other: Label) -> Label {
  claim result.looks_like(self)
  claim every key: Text { result.goes_by(key) == (@goes_by(key) or other.goes_by(key)) }

  keys = other.other_titles + [copy other.title_key]
  Label {
    ..self,
    other_titles: @other_titles + keys.filter(key => key != "" and not @goes_by(key)),
  }
}

pub spec fn Label.looks_like(self, other: Label) -> Bool {
  Label { ..self, other_titles: other.other_titles } == other
}

pub fn Label.shares_uid(self, booking: Label) -> Bool {
  not @uid.is_empty() and (@uid == booking.uid or booking.other_uids.has(@uid))
}

// Whether this is a title that can pair it.
pub fn Label.goes_by(self, title_key: Str) -> Bool {
  not title_key.is_empty() and (@title_key == title_key or @other_titles.has(title_key))
}

pub spec fn Label.has_titles_of(self, other: Label) -> Bool {
  every key: Text {
    if other.goes_by(key) { @goes_by(key) }
  }
}

pub fn Label.shares_title(self, other: Label) -> Bool {
  claim every key: Text {
    if @goes_by(key) and other.goes_by(key) { result }
  }

  other.goes_by(@title_key) or @other_titles.any(key => other.goes_by(key))
}

// This goes by the title that it shows.
pub fn Label.has_title_in(self, title_keys: Set<Text>) -> Bool {
  not @title_key.is_empty() and title_keys.has(@title_key)
}

// Either place may be a list, such as "Oak; Video call". Two lists match in any order, or by a
// part that's booked by itself. Any other part that they share may only be a floor or a note.
pub fn Label.shares_room(self, other: Label) -> Bool {
  @place_parts.has(other.place_key)
    or other.place_parts.has(@place_key)
    or @booked_parts.any(part => other.booked_parts.has(part))
    or (@place_key != "" and other.place_key != "" and @place_names == other.place_names)
}

// Whether this booking gives the meeting every room that the other one would.
pub fn Label.stands_in_for(self, other: Label, meeting: Label) -> Bool {
  @shares_room(other)
    and other.place_names.all(name => @place_names.has(name) or not meeting.place_names.has(name))
}

// Whether the place has one of the office's rooms in it. `rooms` holds place keys. Any other place
// may be a link, or a room that's spelled differently, so it tells nothing.
pub fn Label.names_room(self, rooms: Set<Text>) -> Bool {
  @place_parts.any(part => rooms.has(part))
}

pub fn Label.lists(self, place_key: Str) -> Bool { @place_parts.has(place_key) }

pub fn Label.lists_several(self, place_keys: Set<Text>) -> Bool {
  @place_parts.size > 1 and @place_parts.count(part => place_keys.has(part)) > 1
}

// Whether this meeting names one of the office's rooms, but not the booking's.
pub fn Label.is_elsewhere_than(self, booking: Label, rooms: Set<Text>) -> Bool {
  not booking.place_key.is_empty() and not @shares_room(booking) and @names_room(rooms)
}
