// Reads all the exports of an office, and settles which time zone the office is in.
import ./booking_places
import ./calendars { Calendar }
import ./declines
import ./events { Clocks }
import ./ics { Component, Invalid }
import ./places { Place }
import ./series { Gathering, Occurrence }
import ./spans { Span }
import ./strays
import ./zones { Zone }

pub data Export { name: Text, bytes: List<u8> }

pub type Refusal = invalid(export: Text, Invalid) | unknown_zone(Text)

pub data Office {
  zone: Frozen<Zone>,
  meetings: List<Calendar>,
  bookings: List<Calendar>,
  booked: Set<Text>,  // The key of each place that's the whole of some booking's.
}

// The meetings, with their sizes.
pub fn Office.gatherings_in(self, window: Span) -> List<Gathering> {
  @meetings.flat_map(calendar => calendar.gatherings(window, @booked))
}

pub fn meetings_of(all: [Gathering]) -> List<Occurrence> { all.map(it => it.occurrence) }

pub fn Office.meetings_in(self, window: Span) -> List<Occurrence> {
  meetings_of(@gatherings_in(window))
}

// What one calendar of bookings expands to.
pub data Diary { name_key: Text, bookings: List<Occurrence> }

pub fn Office.diaries_in(self, window: Span) -> List<Diary> {
  @bookings.map(it => Diary { name_key: it.name_key(), bookings: it.bookings(window, @booked) })
}

pub fn bookings_of(diaries: [Diary]) -> List<Occurrence> { diaries.flat_map(it => it.bookings) }

pub fn Office.bookings_in(self, window: Span) -> List<Occurrence> {
  bookings_of(@diaries_in(window))
}

// The key of each name that a calendar of bookings has.
pub fn Office.calendar_names(self) -> Set<Text> { Set.of(@bookings.map(it => it.name_key())) }

fn keys_of(all: [Text]) -> Set<Text> { Set.of(all.map(place => places.key_of(place))) }

// The key of each place that the bookings mention, whenever that is.
pub fn Office.rooms(self) -> Set<Text> {
  keys_of(@bookings.flat_map(calendar => booking_places.mentioned(calendar)))
}

// Each place that the bookings mention, whenever that is, and each of their calendars' names.
pub fn Office.booking_places(self) -> List<Place> {
  texts = Set.of(@bookings.flat_map(it => booking_places.mentioned(it) + [copy it.name]))
  texts.map(text => Place(text, @booked))
}

// A VCALENDAR whose events can't be read until the office's zone is known.
data Source { export: Text, block: Component, zones: Map<Text, Frozen<Zone>> }

fn sources_in(export: Export, edit cache: zones.Cache) -> List<Source> {
  var sources = List<Source>()
  {
    for block in take ics.parse(export.bytes) {
      sources.push(Source { export: export.name, zones: cache.zones_in(block), block })
    }
  } catch invalid {
    fail Refusal.invalid(export.name, invalid)
  }

  sources
}

// The zone that most events start in, of those with a table. A tie goes to the first one met.
fn commonest_zone(sources: [Source]) -> Text? {
  var counts = Map<Text, Int>()
  for source in sources {
    for event in source.block.children.filter(child => child.name == "VEVENT") {
      for start in event.every_property("DTSTART") {
        name = start.parameters.get("TZID") else continue
        if source.zones.has(name) { counts.increment(name) }
      }
    }
  }

  counts.entry_list().min_by(entry => -entry.value)?.key
}

fn calendars_of_export(
  sources: [Source],
  home: Frozen<Zone>,
  are_bookings: Bool,
) -> List<Calendar> {
  var all = sources.map(it => calendars.read(it.block, Clocks { by_name: it.zones, home }))
  if all.size > 1 { all = strays.joined(all) }
  for edit calendar in all {
    if are_bookings { declines.cancel(edit calendar) }
    calendar.refuse_own_repeats()
  }

  all
}

fn calendars_in(sources: [Source], home: Frozen<Zone>, are_bookings: Bool) -> List<Calendar> {
  sources.chunks_by(source => source.export[..]).flat_map(export => {
    calendars_of_export(export, home, are_bookings) catch invalid {
      fail Refusal.invalid(export[0].export, invalid)
    }
  })
}

pub fn read(meetings: Export, bookings: [Export], zone_name: Str?) -> Office {
  var cache = zones.Cache(), of_bookings = List<Source>()
  of_meetings = sources_in(meetings, edit cache)
  for export in bookings { of_bookings.append(sources_in(export, edit cache)) }

  // The bookings come first, since meetings are often arranged from elsewhere.
  name = if zone_name is some(given) {
    copy given
  } else {
    commonest_zone(of_bookings) else commonest_zone(of_meetings) else "UTC"
  }

  zone = Frozen.of(cache.combined(name) else fail Refusal.unknown_zone(name))
  meeting_calendars = calendars_in(of_meetings, zone, are_bookings: false)
  booking_calendars = calendars_in(of_bookings, zone, are_bookings: true)
  Office {
    zone,
    booked: keys_of(booking_calendars.flat_map(calendar => booking_places.booked(calendar))),
    meetings: meeting_calendars,
    bookings: booking_calendars,
  }
}
