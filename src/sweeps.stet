// Finds the bookings that overlap each meeting, without looking at every booking for each.
import ./series { Occurrence }
import ./spans { Span }

// A walk through bookings that are sorted by start. Those before `next` have started, and `running`
// has the ones among them that may not have ended.
pub type Sweep { running: List<Size> = [], next: Size = 0 }

pub fn Sweep.new() -> Sweep { Sweep {} }

pub spec fn is_rising(positions: [Size], limit: Int) -> Bool {
  every a in 0..positions.size {
    positions[a] < limit and every b in 0..a { positions[b] < positions[a] }
  }
}

// Whether it still has every booking that a span from `start` could overlap.
pub spec fn Sweep.can_serve(self, start: Int, bookings: [Occurrence]) -> Bool {
  @next <= bookings.size
    and is_rising(@running, @next)
    and every at in 0..@next { bookings[at].span.end <= start or @running.has(at) }
}

// The positions of the bookings that overlap the span. Spans have to come in order of their starts.
pub fn Sweep.overlapping(edit self, span: Span, bookings: [Occurrence]) -> List<Size> {
  proved require bookings.is_sorted_by(booking => booking.span.start)
  proved require @can_serve(span.start, bookings)
  claim @can_serve(span.start, bookings) and is_rising(result, bookings.size)
  claim every at, booking in bookings {
    if booking.span.overlaps(span) { result.has(at) }
  }

  while @next < bookings.size and bookings[@next].span.start <= span.start {
    @running.push(@next)
    @next += 1
  }

  @running.retain(booking => bookings[booking].span.end > span.start)
  prove @can_serve(span.start, bookings)
  var found = copy @running
  for booking in @next..bookings.size {
    invariant is_rising(found, booking)

    if bookings[booking].span.start >= span.end { break }

    found.push(booking)
  }

  found
}
