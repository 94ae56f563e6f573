// The seconds from `start` up to, but not including, `end`.
pub data Span { start: Int, end: Int }

pub fn Span.has(self, second: Int) -> Bool { @start <= second < @end }

pub fn Span.overlaps(self, other: Span) -> Bool { @start < other.end and other.start < @end }

pub fn Span.overlaps_any(self, others: [Span]) -> Bool { others.any(other => other.overlaps(self)) }

pub fn Span.adjoins_all(self, others: [Span]) -> Bool {
  others.all(other => other.end == @start or other.start == @end)
}

pub fn Span.shifted(self, by_seconds: Int) -> Span {
  Span { start: @start + by_seconds, end: @end + by_seconds }
}

pub fn Span.is_empty(self) -> Bool { @end <= @start }

pub fn Span.covers(self, other: Span) -> Bool { @start <= other.start and other.end <= @end }

pub fn Span.shared_with(self, other: Span) -> Span {
  Span { start: max(@start, other.start), end: min(@end, other.end) }
}

// The parts of this span that are in none of the others, in order.
pub fn Span.without(self, others: [Span]) -> List<Span> {
  claim every second: Int {
    result.any(part => part.has(second)) == (@has(second) and not others.any(it => it.has(second)))
  }

  claim every part in result { part.start < part.end }

  sorted = others.sorted_by(other => other.start)
  var parts = List<Span>(), from = @start
  for at, other in sorted {
    invariant from >= @start and every part in parts { part.start < part.end }
    invariant every i in 0..at { sorted[i].is_empty() or sorted[i].end <= from }
    invariant every second: Int {
      parts.any(part => part.has(second))
        == (@has(second) and second < from and not sorted.any(it => it.has(second)))
    }

    if other.is_empty() { continue }
    gap = Span { start: from, end: min(other.start, @end) }
    if not gap.is_empty() { parts.push(gap) }
    from = max(from, other.end)
  }

  if from < @end { parts.push(Span { start: from, end: @end }) }
  parts
}

// The parts of these spans that are in none of the others.
pub fn difference(all: [Span], others: [Span]) -> List<Span> {
  claim every second: Int {
    result.any(part => part.has(second))
      == (all.any(it => it.has(second)) and not others.any(it => it.has(second)))
  }

  var parts = List<Span>()
  for span in all { parts.extend(span.without(others)) }
  parts
}
