// Reads exports into an office, and compares its calendars, without running the command.
import ./comparison { Comparison }
import ./expansions { Period }
import ./office { Export, Office }
import ./samples { day }

pub const march = Period { first: day("20270301"), last: day("20270331") }
pub const march_9 = Period { first: day("20270309"), last: day("20270309") }

// A refusal calls the exports "m", "b0", "b1" and so on.
pub fn office_of(meetings: [u8], bookings: [Text] = [], zone: Str? = none) -> Office {
  exports = List.filled_by(bookings.size, at => exported("b{at}", bookings[at]))
  office.read(exported("m", meetings), exports, zone)
}

fn exported(name: Str, bytes: [u8]) -> Export { Export { name, bytes } }

pub fn compared(
  meetings: Str,
  bookings: [Text],
  period: Period = march,
  is_strict: Bool = false,
  skip: [Text] = [],
) -> Comparison {
  comparison.compare(office_of(meetings, bookings), period, not is_strict, skip: skip)
}
