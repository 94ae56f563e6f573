// Reads exports into an office, and compares its calendars, without running the command.
import ./comparison { Comparison }
import ./expansions { Period }
import ./office { Export, Office }
import ./samples { at, day }
import ./series { Occurrence }
import ./sketches { Sketch, export_of }
import ./spans { Span }

pub const march = Period { first: day("20270301"), last: day("20270331") }
pub const march_9 = Period { first: day("20270309"), last: day("20270309") }

// A refusal calls the exports "m", "b0", "b1" and so on.
pub fn office_of(meetings: [u8], bookings: [Text] = [], zone: Str? = none) -> Office {
  exports = List.filled_by(bookings.size, index => exported("b{index}", bookings[index]))
  office.read(exported("m", meetings), exports, zone)
}

fn exported(name: Str, bytes: [u8]) -> Export { Export { name, bytes } }

pub fn compared(
  meetings: Str,
  bookings: [Text],
  period: Period = march,
  is_strict: Bool = false,
  skip: [Text] = [],
) -> Comparison {
  comparison.compare(office_of(meetings, bookings), period, not is_strict, skip: skip)
}

const march_in_utc = Span { start: at("20270301"), end: at("20270401") }

// What an export expands to in March, if it's read as meetings.
pub fn meetings_in(export: Str) -> List<Occurrence> { office_of(export).meetings_in(march_in_utc) }

// The same, if it's read as bookings.
pub fn bookings_in(export: Str) -> List<Occurrence> {
  office_of(samples.unnamed([]), [export]).bookings_in(march_in_utc)
}

// Compares sketches, on the day that they're all on.
pub fn sketched(meetings: [Sketch], bookings: [Sketch], skip: [Text] = []) -> Comparison {
  compared(export_of(meetings), [export_of(bookings)], march_9, skip: skip)
}
