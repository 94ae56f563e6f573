// The seconds from `start` up to, but not including, `end`.
pub data Span { start: Int, end: Int }

pub fn Span.has(self, second: Int) -> Bool { @start <= second < @end }

pub fn Span.overlaps(self, other: Span) -> Bool { @start < other.end and other.start < @end }

pub fn Span.shifted(self, by_seconds: Int) -> Span {
  Span { start: @start + by_seconds, end: @end + by_seconds }
}

pub fn Span.is_empty(self) -> Bool { @end <= @start }

pub fn Span.covers(self, other: Span) -> Bool { @start <= other.start and other.end <= @end }

pub fn Span.shared_with(self, other: Span) -> Span {
  Span { start: max(@start, other.start), end: min(@end, other.end) }
}

// The parts of this span that are in none of the others, in order.
pub fn Span.without(self, others: [Span]) -> List<Span> {
  var parts = List<Span>(), from = @start
  for other in others.sorted_by(other => other.start) {
    if other.is_empty() { continue }
    gap = Span { start: from, end: min(other.start, @end) }
    if not gap.is_empty() { parts.push(gap) }
    from = max(from, other.end)
  }

  if from < @end { parts.push(Span { start: from, end: @end }) }
  parts
}
