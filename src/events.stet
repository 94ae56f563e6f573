// One VEVENT, with its times tied to their zones.
import unicode
import ./attendees { Attendee }
import ./days { day_of, day_seconds, midnight }
import ./ics { Component, Invalid, Property }
import ./recurrence { Rule }
import ./spans { Span }
import ./values { Anchor, Length }
import ./zones { Zone }

pub data Time { wall: Int, anchor: Anchor, zone: Frozen<Zone> }

pub fn Time.instant(self) -> Int { @zone.instant_of(@wall) }

pub fn Time.lasting(self, length: Length) -> Span {
  end = @zone.instant_of(@wall + length.days * day_seconds) + length.seconds
  Span { start: @instant(), end }
}

// Reads a time that refers to the series which starts at self, such as one of its exceptions.
// Exports often write those differently from the start.
pub fn Time.in_series(self, other: Time) -> Time {
  if @anchor is :date {
    local = @zone.wall_of(other.instant())
    wall = if local == midnight(day_of(local)) { local } else { midnight(day_of(other.wall)) }
    return Time { ..self, wall }
  }

  match other.anchor {
    :date => Time { ..self, wall: other.wall + @wall.floor_mod(day_seconds) }
    :floating => Time { ..self, wall: other.wall }
    :utc | :zoned(_) => other
  }
}

// A calendar's zones. `home` is for dates and for times that have no zone.
pub data Clocks { by_name: Map<Text, Frozen<Zone>>, home: Frozen<Zone> }

fn Clocks.time_in(self, property: Property, text: Str) -> Time {
  stamp = values.stamp_in(property, text)
  zone = match stamp.anchor {
    :date | :floating => @home
    :utc => Frozen.of(zones.utc())
    :zoned(name) => @by_name.get(name)
      else fail property.invalid("is in the time zone \"{name}\", which has no VTIMEZONE")
  }

  Time { wall: stamp.wall, anchor: stamp.anchor, zone }
}

fn Clocks.time_of(self, property: Property) -> Time { @time_in(property, property.value) }

// An occurrence that's listed, and not made by a rule. It may have its own length.
pub data Extra { start: Time, length: Length? }

// The occurrence that an event stands in for, by its original start.
pub data Replaced { start: Time, and_later: Bool }

// A changed occurrence's RRULE and RDATE lines, and the zones to read them by.
pub data Repeats { properties: List<Property>, clocks: Clocks }

pub data Event {
  line: Int,
  uid: Text?,
  revision: Int,
  replaces: Replaced?,
  title: Text?,
  place: Text?,
  is_cancelled: Bool,
  start: Time,
  has_own_start: Bool,  // If not, `start` is that of the occurrence that it replaces.
  length: Length?,
  rules: List<Rule>,
  extras: List<Extra>,
  exceptions: List<Time>,
  own_repeats: Box<Repeats>?,  // For a change, those that aren't known to be its series' too.
  attendees: List<Attendee>,
  headcount: Size,           // The largest of its own and its rivals'.
  rivals: List<Event> = [],  // Versions with the same SEQUENCE that differ only in their attendees.
}

// `main` is its series, if it's a change. That has its series' place, unless it gives one itself.
pub fn Event.place_under(self, main: Event?) -> Str { @place else main?.place else "" }

// A change has its series' attendees, unless it lists any itself.
pub fn Event.attendees_under(self, main: Event?) -> List<Attendee> {
  if @attendees.is_empty() { main?.attendees else [] } else { @attendees }
}

// The headcount of a change to `main`. Any version that lists no attendees has the series'.
pub fn Event.headcount_under(self, main: Event) -> Size {
  inherits = @attendees.is_empty() or @rivals.any(rival => rival.attendees.is_empty())
  if inherits { max(@headcount, main.headcount) } else { @headcount }
}

fn length_until(start: Time, end: Time, property: Property) -> Length {
  if start.anchor is :date and end.anchor is :date and end.wall >= start.wall {
    // Some programs end an all-day event on the day that it starts.
    return Length { days: max(day_of(end.wall - start.wall), 1) }
  }

  end_instant = if end.anchor is :floating {
    start.zone.instant_of(end.wall)
  } else {
    end.instant()
  }

  if end_instant < start.instant() { fail property.invalid("ends the event before it starts") }
  Length { seconds: end_instant - start.instant() }
}

fn duration_in(property: Property, text: Str) -> Length {
  values.parse_length(text) else fail property.invalid("has \"{text}\", which isn't a duration")
}

fn read_length(block: Component, start: Time, clocks: Clocks) -> Length? {
  if block.optional("DTEND") is some(end) { return length_until(start, clocks.time_of(end), end) }
  duration = try block.optional("DURATION")
  duration_in(duration, duration.value)
}

// Reads START, START/END or START/DURATION.
fn read_extra(property: Property, text: Str, first: Time, clocks: Clocks) -> Extra {
  (start_text, rest) = text.cut('/')
  written = clocks.time_in(property, start_text)
  end = rest else return Extra { start: first.in_series(written), length: none }

  // A period keeps its time of day, even in an all-day series.
  start = if first.anchor is :date { written } else { first.in_series(written) }
  if end.contains("P") { return Extra { start, length: duration_in(property, end) } }
  Extra { start, length: length_until(start, clocks.time_in(property, end), property) }
}

// Leaves a change with the repeats that `main` doesn't have. Its dates are read as they would be in
// `main`, so that a copy is the same though the occurrence has moved.
pub fn Event.drop_copied_repeats(edit self, main: Event) {
  edit repeats = @own_repeats else return
  listed = Set.of(main.extras.map(extra => (extra.start.instant(), extra.length)))
  repeats.properties = repeats.properties.filter(property => {
    if property.name == "RRULE" {
      rule = recurrence.parse(property)
      return not main.rules.any(it => it.is_same_as(rule))
    }

    property.value.split(',').any(text => {
      extra = read_extra(property, text, main.start, repeats.clocks)
      not listed.has((extra.start.instant(), extra.length))
    })
  })
}

fn read_repeats(block: Component, clocks: Clocks) -> Box<Repeats>? {
  properties = block.properties.filter(property => property.name is "RRULE" | "RDATE")
  if properties.is_empty() { none } else { Box.of(Repeats { properties, clocks }) }
}

// The trimmed text of a property that may be missing.
pub fn text_in(block: Component, name: Str) -> Text? {
  proved require ics.is_read(name)

  text = (try block.optional(name)).text()
  copy unicode.trim(text)
}

fn read_revision(block: Component) -> Int {
  property = block.optional("SEQUENCE") else return 0
  property.value.to_int() else fail property.invalid("isn't a number")
}

fn read_replaced(block: Component, clocks: Clocks) -> Replaced? {
  property = try block.optional("RECURRENCE-ID")
  start = clocks.time_of(property)
  range = property.parameters.get("RANGE") else return Replaced { start, and_later: false }
  if range.upper_ascii() != "THISANDFUTURE" {
    fail property.invalid("may only have RANGE=THISANDFUTURE, and then no RRULE")
  }

  if block.optional("RRULE") is some(rule) {
    fail property.invalid(
      "has RANGE=THISANDFUTURE, which can't go with the RRULE at line {rule.line}"
    )
  }

  Replaced { start, and_later: true }
}

pub fn read_event(block: Component, clocks: Clocks) -> Event {
  if block.optional("EXRULE") is some(rule) { fail rule.invalid("isn't supported") }
  replaces = read_replaced(block, clocks)
  has_own_start = block.optional("DTSTART") is not none
  start = if replaces is some(original) and not has_own_start {
    original.start
  } else {
    clocks.time_of(block.required("DTSTART"))
  }

  var extras = List<Extra>(), exceptions = List<Time>()
  for property in block.every_property("RDATE") {
    for text in property.value.split(',') { extras.push(read_extra(property, text, start, clocks)) }
  }

  for property in block.every_property("EXDATE") {
    for text in property.value.split(',') { exceptions.push(clocks.time_in(property, text)) }
  }

  Event {
    line: block.line,
    uid: text_in(block, "UID"),
    revision: read_revision(block),
    replaces,
    title: text_in(block, "SUMMARY"),
    place: text_in(block, "LOCATION"),
    is_cancelled: (text_in(block, "STATUS") else "").upper_ascii() == "CANCELLED",
    start,
    has_own_start,
    length: read_length(block, start, clocks),
    rules: block.every_property("RRULE").map(recurrence.parse),
    extras,
    exceptions,
    own_repeats: if replaces is none { none } else { read_repeats(block, clocks) },
    attendees: attendees.read(block),
    headcount: attendees.headcount(block),
  }
}
