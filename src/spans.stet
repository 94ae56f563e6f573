// The seconds from `start` up to, but not including, `end`.
pub data Span { start: Int, end: Int }

pub fn Span.has(self, second: Int) -> Bool { @start <= second < @end }

pub fn Span.overlaps(self, other: Span) -> Bool { @start < other.end and other.start < @end }

pub fn Span.shifted(self, by_seconds: Int) -> Span {
  Span { start: @start + by_seconds, end: @end + by_seconds }
}
