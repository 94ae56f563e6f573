import ./offices { office_of }
import ./samples

const in_london = ";TZID=London:20270105T090000"
const in_new_york = ";TZID=New York:20270105T090000"
const in_utc = ":20270105T090000Z"

fn starting(starts: [Str]) -> Text { samples.zoned(starts.map(start => "DTSTART{start}")) }

fn zone_for(meetings: [Str], bookings: [Str], given: Str? = none) -> Text {
  office_of(starting(meetings), [starting(bookings)], given).zone.name
}

test "the office is where most bookings are, or else most meetings, or else in UTC" {
  expect zone_for([in_new_york], [in_new_york, in_london, in_london]) == "London"
  expect zone_for([in_new_york], [in_utc]) == "New York"
  expect zone_for([in_utc], []) == "UTC"
}

test "a zone that's asked for needs a table" {
  expect zone_for([], [in_london], "New York") == "New York"
  expect zone_for([], [in_london], "Paris") fails Refusal.unknown_zone("Paris")
}

test "a refusal names the export" {
  expect zone_for([in_utc], [":soon"]) fails Refusal.invalid("b0", Invalid { line: 3, .. })
}

test "an export of free and busy times isn't taken for an empty calendar" {
  export = samples.export(["BEGIN:VFREEBUSY\nEND:VFREEBUSY\n"])
  expect office_of(export) fails Refusal.invalid("m", Invalid { line: 2, .. })
}

// London's table for one year, as programs write it that only cover their own events.
fn london_in(year: Int) -> Text {
  table = samples.london().replace("1601", "{year}").replace("YEARLY", "YEARLY;UNTIL={year}1231")
  samples.export([table])
}

fn summer_offset(office: Office, year: Int) -> Int {
  noon = samples.at("{year}0701T120000")
  office.zone.wall_of(noon) - noon
}

test "the office's clocks still change if the first export's table ended years ago" {
  whole = starting([in_london])
  expect summer_offset(office_of(whole, [london_in(2020), whole]), 2027) == 3600
}

type Year = Int where 2020 <= it <= 2030
type Years = List<Year> where it.size <= 6

test "the office's clock is right in each year that any export has a table for" (
  of_meetings: Year,
  of_bookings: Years,
) {
  office = office_of(london_in(of_meetings), of_bookings.map(year => london_in(year)), "London")
  for year in of_bookings + [of_meetings] { expect summer_offset(office, year) == 3600 }
}

fn read_block(name: Str) -> Office {
  block = samples.event("DTSTART{in_utc}").replace("VEVENT", name)
  office_of(samples.export([block]))
}

test "an event whose block has a damaged name is refused, and isn't skipped" {
  expect read_block("VEVENT\u{a0}") fails Refusal.invalid("m", Invalid { line: 2, .. })
}

test "no stray character in VEVENT loses the event" (stray: Char) {
  at = each(0..=6)
  office = read_block("{"VEVENT"[..at]}{stray}{"VEVENT"[at..]}") catch _ { return }
  expect office.meetings_in(Span { start: 0, end: samples.at("20280101") }).size == 1
}

test "a block that's known not to be an event is skipped" {
  office = read_block(each("VTODO", "VJOURNAL", "VAVAILABILITY", "X-NOTE"))
  expect office.meetings_in(Span { start: 0, end: samples.at("20280101") }).is_empty()
}
