// Pieces of exports, for the tests of several modules. An event is written as its lines, with " | "
// between them.
import ./values

// The seconds since 1970 of a time such as 20270105T100000.
pub fn at(text: Str) -> Int { (values.parse_stamp(text) else panic("that's a time")).wall }

pub fn day(text: Str) -> Int { at(text) / 86_400 }

// From this day and time of March 2027, as in "02T1030", and for this long.
pub fn from(start: Str, length: Str = "1H") -> Text {
  "DTSTART:202703{start}00Z | DURATION:PT{length}"
}

// From 10:00 to 11:00 on this day of March 2027.
pub fn on(date: Int) -> Text { from("{date.zero_pad(2)}T1000") }

pub fn weekly(count: Int) -> Text { "RRULE:FREQ=WEEKLY;COUNT={count}" }

// Every second Tuesday on London's clock, and a series of them in Oak.
pub const tuesdays =
  "DTSTART;TZID=London:20270112T100000 | DURATION:PT1H | RRULE:FREQ=WEEKLY;INTERVAL=2"

pub const oak_review = "SUMMARY:Review | LOCATION:Oak | {tuesdays}"

pub const plan_in_oak = "SUMMARY:Plan | LOCATION:Oak"

// A series on the first five days of March, and the head of a change to one of them.
pub const daily = "UID:p | {on(1)} | RRULE:FREQ=DAILY;COUNT=5"

pub fn change_of(date: Int) -> Text { "UID:p | RECURRENCE-ID:2027030{date}T100000Z" }

// A booking that only shows that the office has this room.
pub fn long_ago(place: Str) -> Text {
  "SUMMARY:Old | LOCATION:{place} | DTSTART:20260601T100000Z | DURATION:PT1H"
}

// An attendee's line. Its answer is a PARTSTAT.
pub fn attendee(kind: Str, name: Str, answer: Str) -> Text {
  "ATTENDEE;CUTYPE={kind};CN=\"{name}\";PARTSTAT={answer}:mailto:someone@example.com"
}

// The lines of this many people who haven't answered, to add to an event's.
pub fn people(count: Int) -> Text {
  List.filled_by(count, at => " | ATTENDEE:mailto:p{at}@example.com").join("")
}

fn block(name: Str, lines: Str) -> Text {
  "BEGIN:{name}\n{lines.replace(" | ", "\n")}\nEND:{name}\n"
}

fn observance(kind: Str, start: Str, from: Str, to: Str, rule: Str) -> Text {
  block(kind, "DTSTART:{start} | TZOFFSETFROM:{from} | TZOFFSETTO:{to} | RRULE:FREQ=YEARLY;{rule}")
}

// As Outlook writes a table, with rules that start in 1601.
pub fn london() -> Text {
  summer = observance("DAYLIGHT", "16010101T010000", "+0000", "+0100", "BYMONTH=3;BYDAY=-1SU")
  winter = observance("STANDARD", "16010101T020000", "+0100", "+0000", "BYMONTH=10;BYDAY=-1SU")
  block("VTIMEZONE", "TZID:London\n{summer}{winter}")
}

pub fn new_york() -> Text {
  summer = observance("DAYLIGHT", "20070311T020000", "-0500", "-0400", "BYMONTH=3;BYDAY=2SU")
  winter = observance("STANDARD", "20071104T020000", "-0400", "-0500", "BYMONTH=11;BYDAY=1SU")
  block("VTIMEZONE", "TZID:New York\n{summer}{winter}")
}

pub fn event(lines: Str) -> Text { block("VEVENT", lines) }

pub fn export(blocks: [Text]) -> Text { block("VCALENDAR", blocks.join("")) }

fn calendar(name: Str, events: [Text], tables: [Text]) -> Text {
  heading = if name.is_empty() { "" } else { "X-WR-CALNAME:{name}\n" }
  export([heading] + events.map(lines => event(lines)) + tables)
}

// A VCALENDAR of these events. An export is one of those, or several joined together.
pub fn named(name: Str, events: [Text]) -> Text { calendar(name, events, []) }

pub fn unnamed(events: [Text]) -> Text { named("", events) }

// The same with the tables for London and New York, which take much longer to read.
pub fn zoned(events: [Text], name: Str = "") -> Text {
  calendar(name, events, [london(), new_york()])
}

// A VCALENDAR for each event, as some programs write an export.
pub fn one_by_one(events: [Text], name: Str = "") -> Text {
  events.map(lines => named(name, [lines])).join("")
}

pub fn empty_rooms(names: [Str]) -> List<Text> { names.map(name => named(name, [])) }
