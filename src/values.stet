// Dates, times, durations and UTC offsets, as iCalendar writes them.
import time { Date }
import ./days { day_seconds, midnight }
import ./ics { Property }

// How a stamp is tied to a clock. A floating time means the same wall time in every zone.
pub type Anchor = date | floating | utc | zoned(Text)

pub data Stamp { wall: Int, anchor: Anchor }

// Days follow the wall clock over a clock change, and seconds don't.
pub data Length { days: Int = 0, seconds: Int = 0 }

// No event between the years 1 and 9999 is longer.
const max_length_seconds = 10_000 * 366 * day_seconds

fn number_at(text: [u8], start: Int, end: Int) -> Int? {
  (try text.slice(start, end)).parse_digits(10)
}

// Reads 20270105, 20270105T100000 or 20270105T100000Z.
pub fn parse_stamp(text: Str, zone_name: Str? = none) -> Stamp? {
  year = try number_at(text, 0, 4)
  if year == 0 { return none }
  date = try Date.of(year, try number_at(text, 4, 6), try number_at(text, 6, 8))
  if text.size == 8 {
    return Stamp { wall: midnight(date.day_number()), anchor: :date }
  }

  hour = try number_at(text, 9, 11)
  minute = try number_at(text, 11, 13)
  second = try number_at(text, 13, 15)
  if text[8] != 'T' or hour > 23 or minute > 59 or second > 59 { return none }
  wall = midnight(date.day_number()) + hour * 3600 + minute * 60 + second
  if text[15..] == "Z" { return Stamp { wall, anchor: :utc } }
  if text.size > 15 { return none }
  Stamp { wall, anchor: if zone_name is some(name) { :zoned(name) } else { :floating } }
}

// Reads `text`, which is the property's value or a part of it, in the property's time zone.
pub fn stamp_in(property: Property, text: Str) -> Stamp {
  parse_stamp(text, property.parameters.get("TZID"))
    else fail property.invalid("has \"{text}\", which isn't a date or a time")
}

pub fn stamp_of(property: Property) -> Stamp { stamp_in(property, property.value) }

// Reads amounts such as 1H30M, whose units have to come in the given order, and adds them up.
fn parse_amounts(text: Str, units: [(u8, Int)]) -> i128? {
  var rest = text.bytes, total: i128 = 0
  for (unit, size) in units {
    if rest.cut(unit) is (digits, some(after)) {
      total += i128(try digits.parse_digits(10)) * size
      rest = after
    }
  }

  if rest.is_empty() { total } else { none }
}

// Reads a duration that isn't negative, such as P1DT2H30M.
pub fn parse_length(text: Str) -> Length? {
  (day_part, time_part) = (try text.trim_prefix("+").strip_prefix("P")).cut('T')
  if (time_part else day_part).is_empty() { return none }
  whole_days = try parse_amounts(day_part, [('W', 7), ('D', 1)])
  seconds = try parse_amounts(time_part else "", [('H', 3600), ('M', 60), ('S', 1)])
  if whole_days * day_seconds + seconds > max_length_seconds { return none }
  Length { days: Int(whole_days), seconds: Int(seconds) }
}

// Reads +0100 or -033015, as seconds ahead of UTC.
pub fn parse_offset(text: Str) -> Int? {
  if text.size is not (5 | 7) or text[0] is not ('+' | '-') { return none }
  hours = try number_at(text, 1, 3)
  minutes = try number_at(text, 3, 5)
  seconds = if text.size == 7 { try number_at(text, 5, 7) } else { 0 }
  if hours > 23 or minutes > 59 or seconds > 59 { return none }
  size = hours * 3600 + minutes * 60 + seconds
  if text[0] == '-' { -size } else { size }
}
