type Second = Int where 0 <= it <= 12

test "a timetable overlaps just the spans that share a second with one that was added" (
  added: List<(Second, Second)>,
) {
  var timetable = Timetable()
  for (start, end) in added { timetable.add(Span { start, end }) }
  for start in 0..=12 {
    for end in 0..=12 {
      expect timetable.overlaps(Span { start, end })
        == added.any(((from, to)) => max(from, start) < min(to, end))
    }
  }
}
