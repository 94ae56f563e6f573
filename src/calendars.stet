// One VCALENDAR, with its events gathered into series.
import ./events { Clocks, Event }
import ./ics { Component, Invalid }
import ./places
import ./series { Gathering, Occurrence, Series }
import ./spans { Span }
import ./versions { series_of }

pub data Calendar { name: Text, series: List<Series> }

fn may_be_damaged_event(other: Component) -> Bool {
  is_known = other.name is "VTODO" | "VJOURNAL" | "VAVAILABILITY" or other.name.starts_with("X-")
  not is_known and not other.every_property("DTSTART").is_empty()
}

pub fn read(block: Component, clocks: Clocks) -> Calendar {
  var all_series = List<Series>(), by_uid = Map<Text, List<Event>>()
  for child in block.children {
    if child.name == "VFREEBUSY" {
      fail Invalid { line: child.line, reason: "this holds free and busy times, and not events" }
    }

    if child.name != "VEVENT" {
      if not may_be_damaged_event(child) { continue }
      fail Invalid { line: child.line, reason: "this has a DTSTART, but isn't a VEVENT" }
    }

    event = events.read_event(child, clocks)
    if event.uid is some(uid) and not uid.is_empty() {
      by_uid.get_or_insert(uid, []).push(event)
    } else {
      all_series.push(series_of([event]))
    }
  }

  for _, members in by_uid { all_series.push(series_of(members)) }
  Calendar { name: events.text_in(block, "X-WR-CALNAME") else "", series: all_series }
}

// A change is one occurrence, so any repeats of its own would be lost. This comes last, when it's
// known which changes stand.
pub fn Calendar.refuse_own_repeats(self) {
  for each in @series {
    for change in each.changes {
      if not change.is_cancelled and change.own_repeats?.properties.first() is some(own) {
        fail own.invalid("repeats a changed occurrence, and isn't its series' own")
      }
    }
  }
}

pub fn Calendar.name_key(self) -> Text { places.key_of(@name) }

pub fn Calendar.gatherings(self, window: Span, booked: Set<Text>) -> List<Gathering> {
  @series.flat_map(each => each.gatherings(window, "", booked))
}

pub fn Calendar.bookings(self, window: Span, booked: Set<Text>) -> List<Occurrence> {
  @series.flat_map(each => each.gatherings(window, @name, booked).map(it => it.occurrence))
}
