// Makes a series of the events that share a UID, choosing the latest version of each.
import ./events { Event }
import ./ics { Invalid }
import ./series { Series }

// An answer doesn't raise the SEQUENCE, so the attendees are left to declines.stet. The repeats
// have their lines, so they're compared as rules and extras.
fn says_the_same(a: Event, b: Event) -> Bool {
  a.line == b.line
    or Event {
      ..a,
      line: b.line,
      own_repeats: b.own_repeats,
      attendees: b.attendees,
      headcount: b.headcount,
    } == b
}

// The refusal for two versions that differ, though neither is later.
pub fn tie_between(a: Event, b: Event) -> Invalid {
  Invalid {
    line: max(a.line, b.line),
    reason: "the event at line {min(a.line, b.line)} has the same UID and SEQUENCE",
  }
}

// An export may hold several versions of one event.
fn latest(versions: [Event]) -> Event {
  newest = versions.max_by(event => event.revision) else panic("there's at least one version")
  var rivals = List<Event>(), headcount = newest.headcount
  for other in versions {
    if other.revision != newest.revision { continue }
    if not says_the_same(other, newest) { fail tie_between(other, newest) }
    if other.attendees != newest.attendees { rivals.push(other) }
    headcount = max(headcount, other.headcount)
  }

  Event { ..newest, rivals, headcount }
}

// The instant of the occurrence that `change` replaces, or none if it's not a change.
pub fn replaced_instant(change: Event, main: Event?) -> Int? {
  start = try change.replaces?.start
  if main is some(event) { event.start.in_series(start).instant() } else { start.instant() }
}

pub fn series_of(members: [Event]) -> Series {
  mains = members.filter(event => event.replaces is none)
  main: Event? = if mains.is_empty() { none } else { latest(mains) }
  changes = members.filter(event => event.replaces is not none)
  by_instant = changes.group_by(change => replaced_instant(change, main))
  var newest = by_instant.values().map(each => latest(each))
  if main is some(whole) {
    for edit change in newest { change.drop_copied_repeats(whole) }
  }

  Series { main, changes: newest }
}
