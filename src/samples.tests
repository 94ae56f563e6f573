// Pieces of exports, for the tests of several modules.
import ./values

fn block(name: Str, lines: Str) -> Text {
  "BEGIN:{name}\n{lines.replace(" | ", "\n")}\nEND:{name}\n"
}

fn observance(kind: Str, start: Str, from: Str, to: Str, rule: Str) -> Text {
  block(kind, "DTSTART:{start} | TZOFFSETFROM:{from} | TZOFFSETTO:{to} | RRULE:FREQ=YEARLY;{rule}")
}

// As Outlook writes a table, with rules that start in 1601.
pub fn london() -> Text {
  summer = observance("DAYLIGHT", "16010101T010000", "+0000", "+0100", "BYMONTH=3;BYDAY=-1SU")
  winter = observance("STANDARD", "16010101T020000", "+0100", "+0000", "BYMONTH=10;BYDAY=-1SU")
  block("VTIMEZONE", "TZID:London\n{summer}{winter}")
}

pub fn new_york() -> Text {
  summer = observance("DAYLIGHT", "20070311T020000", "-0500", "-0400", "BYMONTH=3;BYDAY=2SU")
  winter = observance("STANDARD", "20071104T020000", "-0400", "-0500", "BYMONTH=11;BYDAY=1SU")
  block("VTIMEZONE", "TZID:New York\n{summer}{winter}")
}

pub fn export(blocks: [Text]) -> Text { block("VCALENDAR", blocks.join("")) }

// The seconds since 1970 of a time such as 20270105T100000.
pub fn at(text: Str) -> Int { (values.parse_stamp(text) else panic("that's a time")).wall }

// An event's lines may be separated by " | ".
pub fn event(lines: Str) -> Text { block("VEVENT", lines) }

fn name_line(name: Str) -> Text {
  if name.is_empty() { "" } else { "X-WR-CALNAME:{name}\n" }
}

// An export of these events, with the tables for London and New York.
pub fn zoned(events: [Text], name: Str = "") -> Text {
  export([name_line(name)] + events.map(lines => event(lines)) + [london(), new_york()])
}

pub fn day(text: Str) -> Int { at(text) / 86_400 }

// An export of these events with no tables, which is much quicker to read. It may have a name.
pub fn named(name: Str, events: [Text]) -> Text {
  export([name_line(name)] + events.map(lines => event(lines)))
}

pub fn unnamed(events: [Text]) -> Text { named("", events) }

// An attendee's line. Its answer is a PARTSTAT.
pub fn attendee(kind: Str, name: Str, answer: Str) -> Text {
  "ATTENDEE;CUTYPE={kind};CN=\"{name}\";PARTSTAT={answer}:mailto:someone@example.com"
}

// The lines of this many people who haven't answered, to add to an event's.
pub fn people(count: Int) -> Text {
  List.filled_by(count, at => " | ATTENDEE:mailto:p{at}@example.com").join("")
}
