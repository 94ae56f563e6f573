// Expands a series into its occurrences. Nothing after this step can tell how a series was written.
import ./days { day_of, day_seconds }
import ./events { Event, Extra }
import ./spans { Span }
import ./values { Length, Stamp }

// What a calendar says about an occurrence, besides its time. What it doesn't say is empty.
pub data Label { uid: Text, title: Text, place: Text }

pub data Occurrence { span: Span, label: Frozen<Label> }

fn label_of(event: Event) -> Frozen<Label> {
  Frozen.of(Label {
    uid: event.uid else "",
    title: event.title else "",
    place: event.place else "",
  })
}

fn length_of(event: Event) -> Length {
  event.length else Length { days: if event.start.anchor is :date { 1 } else { 0 } }
}

// The wall times at which an event of this length could start and still reach into `window`. A wall
// time is less than a day from its instant.
fn possible_starts(window: Span, length: Length) -> Span {
  longest = length.days * day_seconds + length.seconds
  Span { start: window.start - longest - day_seconds, end: window.end + day_seconds }
}

// The starts that the event lists, and those that its rules make among `walls`, less its
// exceptions. A start that's given twice counts once.
fn starts_of(event: Event, walls: Span) -> List<Extra> {
  first = event.start
  var starts = event.extras + [Extra { start: first, length: none }]
  for rule in event.rules {
    stamp = Stamp { wall: first.wall, anchor: first.anchor }
    for wall in rule.repeats(stamp, walls, wall => first.zone.instant_of(wall)) {
      starts.push(Extra { start: events.Time { ..first, wall }, length: none })
    }
  }

  var taken = Set<Int>(), days_off = Set<Int>()
  for time in event.exceptions {
    taken.add(first.in_series(time).instant())
    if time.anchor is :date { days_off.add(day_of(time.wall)) }
  }

  starts.retain(extra => {
    instant = extra.start.instant()
    not days_off.has(day_of(first.zone.wall_of(instant))) and taken.add(instant)
  })

  starts
}

// The occurrences that reach into `window`.
pub fn occurrences(event: Event, window: Span) -> List<Occurrence> {
  if event.is_cancelled { return [] }
  label = label_of(event)
  length = length_of(event)
  starts_of(event, possible_starts(window, length))
    .map(extra => Occurrence { span: extra.start.lasting(extra.length else length), label })
    .filter(occurrence => occurrence.span.overlaps(window))
}
