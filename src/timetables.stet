// A set of seconds, such as those in which a room is held, that's quick to search.
import ./spans { Span }

pub type Timetable { spans: List<Span> = [] }
  claim every a in 0..@spans.size {
    @spans[a].start < @spans[a].end and every b in 0..a { @spans[b].end < @spans[a].start }
  }

pub fn Timetable.new() -> Timetable { Timetable {} }

pub spec fn Timetable.has(self, second: Int) -> Bool { @spans.any(span => span.has(second)) }

pub fn Timetable.overlaps(self, span: Span) -> Bool {
  claim result == any second: Int { span.has(second) and @has(second) }

  next = @spans.get(@spans.partition_point(it => it.end <= span.start)) else return false
  spec first = max(span.start, next.start)
  prove if not span.is_empty() and next.start < span.end { span.has(first) and @has(first) }
  not span.is_empty() and next.start < span.end
}

pub fn Timetable.add(edit self, span: Span) {
  claim every second: Int { @has(second) == ((old self).has(second) or span.has(second)) }

  if span.is_empty() { return }

  // Those from `from` up to `to` touch the span, and become one with it.
  from = @spans.partition_point(it => it.end < span.start)
  to = @spans.partition_point(it => it.start <= span.end)
  if from == to {
    @spans.insert(from, span)
    return
  }

  @spans[from] = Span {
    start: min(span.start, @spans[from].start),
    end: max(span.end, @spans[to - 1].end),
  }

  @spans.remove_range(from + 1, to)
}

pub fn Timetable.add_all(edit self, spans: [Span]) {
  claim every second: Int {
    @has(second) == ((old self).has(second) or spans.any(it => it.has(second)))
  }

  for span in spans { @add(span) }
}
