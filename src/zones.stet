// Time zones, made from the offset tables (VTIMEZONE) in the exports. The machine's own time zone
// data is never used, so a report is the same wherever it's made.
import ./days
import ./ics { Component, Invalid, Property }
import ./recurrence
import ./spans { Span }
import ./values

// At the instant `at`, clocks go from `before` to `after` seconds ahead of UTC.
data Change { at: Int, before: Int, after: Int }

// The changes are in order.
pub type Zone { pub readonly name: Text, changes: List<Change> }

// These need no table.
const utc_names: List<Text> = ["UTC", "Etc/UTC", "GMT"]

pub fn utc() -> Zone { Zone { name: "UTC", changes: [] } }

fn Zone.offset_after(self, change_count: Int) -> Int {
  if @changes.is_empty() { return 0 }
  if change_count == 0 { @changes[0].before } else { @changes[change_count - 1].after }
}

pub fn Zone.wall_of(self, instant: Int) -> Int {
  instant + @offset_after(@changes.partition_point(change => change.at <= instant))
}

// A time that a clock change skips or repeats is read with the offset from before that change
// (RFC 5545, section 3.3.5).
pub fn Zone.instant_of(self, wall: Int) -> Int {
  passed = @changes.partition_point(change => change.at + max(change.before, change.after) <= wall)
  wall - @offset_after(passed)
}

fn offset_in(property: Property) -> Int {
  values.parse_offset(property.value) else fail property.invalid("isn't an offset, such as +0100")
}

// The changes that a STANDARD or DAYLIGHT block describes, up to the end of the calendar.
fn changes_in(block: Component) -> List<Change> {
  before = offset_in(block.required("TZOFFSETFROM"))
  after = offset_in(block.required("TZOFFSETTO"))
  first = values.stamp_of(block.required("DTSTART"))

  var stamps: List<values.Stamp> = [first]
  for property in block.every_property("RDATE") {
    for text in property.value.split(',') { stamps.push(values.stamp_in(property, text)) }
  }

  var instants = stamps.map(stamp => stamp.wall - if stamp.anchor is :utc { 0 } else { before })
  for property in block.every_property("RRULE") {
    rule = recurrence.parse(property)
    if rule.frequency is not :yearly { fail property.invalid("of a time zone has to be yearly") }
    rest = Span { start: first.wall, end: days.midnight(days.last_day + 1) }
    for wall in rule.repeats(first, rest, wall => wall - before) { instants.push(wall - before) }
  }

  instants.map(at => Change { at, before, after })
}

fn read_table(name: Str, table: Component) -> Zone {
  blocks = table.children.filter(block => block.name is "STANDARD" | "DAYLIGHT")
  if blocks.is_empty() {
    fail Invalid { line: table.line, reason: "VTIMEZONE has no offsets" }
  }

  Zone { name, changes: blocks.flat_map(changes_in).sorted_by(change => change.at) }
}

// Equal for two tables that say the same, wherever they stand in a file.
fn contents(component: Component) -> Text {
  lines = component.properties.map(property => "{property.name}:{property.value}")
  (lines + component.children.map(contents)).join("\n")
}

// Some exports have a VCALENDAR for each event, each with its own copy of the same table. This
// expands such a table once.
pub type Cache { by_contents: Map<Text, Frozen<Zone>> = Map() }

pub fn Cache.new() -> Cache { Cache {} }

// The zones that a calendar has tables for, and UTC, by name.
pub fn Cache.zones_in(edit self, calendar: Component) -> Map<Text, Frozen<Zone>> {
  var zones = Map<Text, Frozen<Zone>>()
  for table in calendar.children {
    if table.name != "VTIMEZONE" { continue }
    name = table.required("TZID").text()
    key = contents(table)
    if not @by_contents.has(key) { @by_contents[key] = Frozen.of(read_table(name, table)) }
    zone = @by_contents[key]
    if zones.get(name) is some(earlier) and earlier.changes != zone.changes {
      fail Invalid { line: table.line, reason: "there are two different tables for {name}" }
    }

    zones[name] = zone
  }

  for name in utc_names {
    if not zones.has(name) { zones[name] = Frozen.of(utc()) }
  }

  zones
}

// The zone with the changes of all the tables of this name, since each may cover only a few years.
pub fn Cache.combined(self, name: Str) -> Zone? {
  var changes = Set<Change>()
  for _, zone in @by_contents {
    if zone.name == name { changes.extend(zone.changes) }
  }

  if changes.is_empty() {
    return if utc_names.has(name) { utc() } else { none }
  }

  Zone { name, changes: changes.keys().sorted_by(it => (it.at, it.before, it.after)) }
}
