// Expands a series into its occurrences. Nothing after this step can tell how a series was written.
import ./days { day_of, day_seconds }
import ./events { Event, Extra, Time }
import ./labels { Label }
import ./places
import ./spans { Span }
import ./values { Length, Stamp }

pub data Occurrence { span: Span, label: Frozen<Label> }

// An occurrence and its size, which has no part in pairing.
pub data Gathering { occurrence: Occurrence, headcount: Size }

// The events that share a UID. Each change replaces one of the main event's occurrences, and may
// apply to the later ones too. An export may have the changes alone.
pub data Series { main: Event?, changes: List<Event> }

fn label_of(event: Event, calendar_name: Str, booked: Set<Text>) -> Frozen<Label> {
  place = places.of_booking(event.place else "", calendar_name)
  Frozen.of(Label(event.uid else "", event.title else "", place, booked))
}

fn length_of(event: Event) -> Length {
  event.length else Length { days: if event.start.anchor is :date { 1 } else { 0 } }
}

// The wall times at which an event of this length could start and still reach into `window`. A wall
// time is less than a day from its instant.
fn possible_starts(window: Span, length: Length) -> Span {
  longest = length.days * day_seconds + length.seconds
  Span { start: window.start - longest - day_seconds, end: window.end + day_seconds }
}

// The starts that the event lists, and those that its rules make among `walls`, less the
// exceptions. A start that's given twice counts once.
fn starts_of(event: Event, exceptions: [Time], walls: Span) -> List<Extra> {
  first = event.start
  var starts = event.extras + [Extra { start: first, length: none }]
  for rule in event.rules {
    stamp = Stamp { wall: first.wall, anchor: first.anchor }
    for wall in rule.repeats(stamp, walls, wall => first.zone.instant_of(wall)) {
      starts.push(Extra { start: Time { ..first, wall }, length: none })
    }
  }

  var taken = Set<Int>(), days_off = Set<Int>()
  for time in exceptions {
    taken.add(first.in_series(time).instant())
    if time.anchor is :date { days_off.add(day_of(time.wall)) }
  }

  starts.retain(extra => {
    instant = extra.start.instant()
    not days_off.has(day_of(first.zone.wall_of(instant))) and taken.add(instant)
  })

  starts
}

// A change keeps what it doesn't restate.
fn Series.completed(self, change: Event) -> Event {
  main = @main else return change
  start = if change.has_own_start { change.start } else { main.start.in_series(change.start) }
  becomes_all_day = start.anchor is :date and main.start.anchor is not :date
  Event {
    ..change,
    start,
    title: change.title else main.title,
    place: change.place else main.place,
    length: change.length else if becomes_all_day { none } else { main.length },
    headcount: change.headcount_under(main),
  }
}

// From the instant `from` on, the main event's occurrences look like `model`, and start `shift`
// seconds later by the wall clock.
data Stretch { from: Int, model: Event, shift: Int = 0 }

fn Series.stretches(self, main: Event) -> List<Stretch> {
  var stretches: List<Stretch> = [Stretch { from: Int.min_value(), model: main }]
  for change in @changes {
    if change.replaces is some(replaced) and replaced.and_later {
      from = main.start.in_series(replaced.start).instant()
      model = @completed(change)
      shift = main.start.zone.wall_of(model.start.instant()) - main.start.zone.wall_of(from)
      stretches.push(Stretch { from, model, shift })
    }
  }

  stretches.sorted_by(stretch => stretch.from)
}

// The main event's occurrences near `window`, apart from those that were replaced.
fn Series.regular(
  self,
  main: Event,
  window: Span,
  calendar_name: Str,
  booked: Set<Text>,
) -> List<Gathering> {
  exceptions = main.exceptions + @changes.filter_map(change => change.replaces?.start)
  stretches = @stretches(main)
  var found = List<Gathering>()
  for index, stretch in stretches {
    if stretch.model.is_cancelled { continue }
    until = stretches.get(index + 1)?.from else Int.max_value()
    label = label_of(stretch.model, calendar_name, booked)
    length = length_of(stretch.model)
    walls = possible_starts(window, length).shifted(-stretch.shift)
    for extra in starts_of(main, exceptions, walls) {
      if not (stretch.from <= extra.start.instant() < until) { continue }
      start = Time { ..extra.start, wall: extra.start.wall + stretch.shift }
      occurrence = Occurrence { span: start.lasting(extra.length else length), label }
      found.push(Gathering { occurrence, headcount: stretch.model.headcount })
    }
  }

  found
}

// The occurrences that reach into `window`. `calendar_name` is empty for meetings, since only a
// booking is in its calendar's room.
pub fn Series.gatherings(
  self,
  window: Span,
  calendar_name: Str,
  booked: Set<Text>,
) -> List<Gathering> {
  var found = List<Gathering>()
  if @main is some(main) { found = @regular(main, window, calendar_name, booked) }
  for change in @changes {
    if change.is_cancelled { continue }
    event = @completed(change)
    span = event.start.lasting(length_of(event))
    occurrence = Occurrence { span, label: label_of(event, calendar_name, booked) }
    found.push(Gathering { occurrence, headcount: event.headcount })
  }

  found.retain(it => it.occurrence.span.overlaps(window))
  found
}
