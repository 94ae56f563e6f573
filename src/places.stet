// Where an event is, and whether two such places share a room.
//
// A place's parts are the names between its commas, semicolons and line breaks, and a run is some
// parts in a row. A place may be a list of rooms, as "Oak; Elm" is, but one room may have several
// parts too, as "Oak, Floor 2" does. Nothing says which, so a place is taken to list all its runs.
import unicode

// A key is some parts in one text, for comparing. It's empty if there are none.
pub type Place {
  pub readonly text: Text,         // As it's written.
  pub readonly key: Text,          // Its parts, in the order that they're written.
  pub readonly parts: List<Text>,  // Sorted, and each only once.
  runs: List<Text>,                // The key of each place that this one lists.
  booked_runs: List<Text>,         // The shorter ones that are some booking's whole place.
}
  // So a place shares a room with itself, and a missing one shares none.
  claim not @runs.has("") and every run in @booked_runs { @runs.has(run) }
  claim if @key.is_empty() { @runs.is_empty() } else { @runs.has(@key) }

const separators = ascii_set(";,\n")

// A room in a list may have this many parts, which is enough for a postal address. With no limit, a
// long list would take memory by the cube of its length.
const max_room_parts = 8

// People and calendar programs put these in the place of every online meeting, so they tell
// nothing.
const online_parts: List<Text> = [
  "microsoft teams meeting",
  "skype meeting",
  "zoom meeting",
  "webex meeting",
  "google meet",
  "zoom",
  "teams",
]

// The parts in the order that they're written, in a form for comparing.
pub fn parts_in(text: Str) -> List<Text> {
  parts = text.split_in(separators).map(part => unicode.name_key(part))
  parts.filter(part => not part.is_empty() and not online_parts.has(part))
}

fn key_from(parts: [Text]) -> Text { parts.join(",") }

pub fn key_of(text: Str) -> Text { key_from(parts_in(text)) }

// Where a booking is. A room's own calendar is named after it, and needn't repeat that in each
// booking, so one that names no place is in its calendar's room.
pub fn of_booking(written: Str, calendar_name: Str) -> Str {
  if not calendar_name.is_empty() and parts_in(written).is_empty() {
    calendar_name
  } else {
    written
  }
}

fn runs_in(parts: [Text]) -> List<Text> {
  var runs = List<Text>()
  for start in 0..parts.size {
    for end in start + 1..=min(start + max_room_parts, parts.size) {
      runs.push(key_from(parts[start..end]))
    }
  }

  runs
}

// `booked` has the key of each place that's the whole of some booking's.
pub fn Place.new(text: Str, booked: Set<Text> = Set()) -> Place {
  claim result.text == text and result.key == key_of(text)

  in_order = parts_in(text)
  key = key_from(in_order)
  var parts = in_order.sorted(), runs = runs_in(in_order)
  parts.dedup()
  runs.push_unique(key)
  runs.retain(run => not run.is_empty() and not key.is_empty())
  Place { text, booked_runs: runs.filter(run => run != key and booked.has(run)), key, parts, runs }
}

pub fn Place.key_in_any_order(self) -> Text { key_from(@parts) }

pub fn Place.lists(self, key: Str) -> Bool { @runs.has(key) }

// Either place may be a list, such as "Oak; Video call". Two lists match in any order, or by a run
// that's booked by itself. Any other run that they share may only be a floor or a note.
pub fn Place.shares_room(self, other: Place) -> Bool {
  @lists(other.key)
    or other.lists(@key)
    or @booked_runs.any(run => other.booked_runs.has(run))
    or (@key != "" and other.key != "" and @parts == other.parts)
}

// Whether it lists one of the office's rooms, which are given by their keys. Any other place may be
// a link, or a room that's spelled differently, so it tells nothing.
pub fn Place.names_room(self, rooms: Set<Text>) -> Bool { @runs.any(run => rooms.has(run)) }

pub fn Place.lists_several(self, keys: Set<Text>) -> Bool {
  @runs.size > 1 and @runs.count(run => keys.has(run)) > 1
}
