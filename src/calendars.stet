// One VCALENDAR, with its events gathered into series.
import ./events { Clocks, Event }
import ./ics { Component, Invalid }
import ./places { Place }
import ./series { Gathering, Occurrence, Series }
import ./spans { Span }
import ./versions { replaced_instant, series_of }

pub data Calendar { name: Text, series: List<Series> }

fn may_be_damaged_event(other: Component) -> Bool {
  is_known = other.name is "VTODO" | "VJOURNAL" | "VAVAILABILITY" or other.name.starts_with("X-")
  not is_known and not other.every_property("DTSTART").is_empty()
}

pub fn read(block: Component, clocks: Clocks) -> Calendar {
  var all_series = List<Series>(), by_uid = Map<Text, List<Event>>()
  for child in block.children {
    if child.name == "VFREEBUSY" {
      fail Invalid { line: child.line, reason: "this holds free and busy times, and not events" }
    }

    if child.name != "VEVENT" {
      if not may_be_damaged_event(child) { continue }
      fail Invalid { line: child.line, reason: "this has a DTSTART, but isn't a VEVENT" }
    }

    event = events.read_event(child, clocks)
    if event.uid is some(uid) and not uid.is_empty() {
      by_uid.get_or_insert(uid, []).push(event)
    } else {
      all_series.push(series_of([event]))
    }
  }

  for _, members in by_uid { all_series.push(series_of(members)) }
  Calendar { name: events.text_in(block, "X-WR-CALNAME") else "", series: all_series }
}

// Whether this is a whole series that has no change of its own for the same occurrence.
fn can_adopt(whole: Series, change: Event) -> Bool {
  instant = replaced_instant(change, whole.main)
  whole.main is not none
    and not whole.changes.any(own => replaced_instant(own, whole.main) == instant)
}

// Some exports have a VCALENDAR for each event, which parts a change from its series. This gives
// such a change to the series with its UID, in those of one export's calendars that have its name.
pub fn with_changes_joined(all: [Calendar]) -> List<Calendar> {
  var homes = Map<Text, List<(Size, Size)>>()
  for at, calendar in all {
    for index, each in calendar.series {
      if each.main?.uid is some(uid) and not uid.is_empty() {
        homes.get_or_insert(uid, []).push((at, index))
      }
    }
  }

  var joined = copy all
  for at, calendar in all {
    for index, each in calendar.series {
      if each.main is not none { continue }
      joined[at].series[index].changes.clear()
      for stray in each.changes {
        // A repeat is a mere copy if the series has it anywhere in the export.
        anywhere = homes.get(stray.uid else "") else []
        var change = copy stray
        for (c, s) in anywhere {
          if all[c].series[s].main is some(whole) { change.drop_copied_repeats(whole) }
        }

        possible = anywhere.filter(((c, _)) => all[c].name == calendar.name)
        takers = possible.filter(((c, s)) => can_adopt(all[c].series[s], change))
        for (c, s) in takers { joined[c].series[s].changes.push(change) }
        if not takers.is_empty() { continue }

        // It stands alone, but has its series' attendees, so a room that declined still has.
        for (c, s) in possible {
          if all[c].series[s].main is some(whole) {
            change.headcount = change.headcount_under(whole)
          }
        }

        main = possible.first().map(((c, s)) => all[c].series[s].main) else none
        alone = Event { ..change, attendees: change.attendees_under(main) }
        joined[at].series[index].changes.push(alone)
      }
    }
  }

  joined
}

// A change is one occurrence, so any repeats of its own would be lost. This comes last, when it's
// known which changes stand.
pub fn Calendar.refuse_own_repeats(self) {
  for each in @series {
    for change in each.changes {
      if not change.is_cancelled and change.own_repeats?.properties.first() is some(own) {
        fail own.invalid("repeats a changed occurrence, and isn't its series' own")
      }
    }
  }
}

pub fn Calendar.name_key(self) -> Text { places.key_of(@name) }

pub fn Calendar.meetings(self, window: Span, booked: Set<Text>) -> List<Occurrence> {
  @series.flat_map(each => each.occurrences(window, "", booked))
}

pub fn Calendar.gatherings(self, window: Span, booked: Set<Text>) -> List<Gathering> {
  @series.flat_map(each => each.gatherings(window, "", booked))
}

// Whether a booking with this place is in the room that the calendar is named after.
fn Calendar.is_named_after(self, written: Str) -> Bool {
  Place(places.of_booking(written, @name)).shares_room(Place(@name))
}

// Every place that the calendar's bookings are in, whenever that is. Its name is one too, unless it
// only has bookings of other rooms.
pub fn Calendar.places(self) -> List<Text> {
  var written = Set<Text>()
  for each in @series {
    if each.main is some(main) { written.add(main.place else "") }
    for change in each.changes { written.add(change.place else each.main?.place else "") }
  }

  if written.is_empty() or written.any(place => @is_named_after(place)) { written.add(@name) }
  written.keys()
}

// The key of the whole place of each booking that stands, whenever that is.
pub fn Calendar.booked_places(self) -> List<Text> {
  var written = Set<Text>()
  for each in @series {
    if each.main is some(main) and not main.is_cancelled { written.add(main.place else "") }
    for change in each.changes {
      if not change.is_cancelled { written.add(change.place else each.main?.place else "") }
    }
  }

  written.map(place => places.key_of(places.of_booking(place, @name)))
}

pub fn Calendar.bookings(self, window: Span, booked: Set<Text>) -> List<Occurrence> {
  @series.flat_map(each => each.occurrences(window, @name, booked))
}
