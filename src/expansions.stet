// An office's meetings and bookings around a period, as two plain lists.
import unicode
import ./days { Day, day_seconds, midnight }
import ./joints
import ./office { Office, bookings_of }
import ./series { Occurrence }
import ./spans { Span }

// Both days are included. They're days in the office's time zone.
pub data Period { first: Day, last: Day } where first <= last

// `known` is the time that the lists cover, and `rooms` has the place key of each of the office's.
pub data Expansion {
  period: Span,
  known: Span,
  meetings: List<Occurrence>,
  bookings: List<Occurrence>,
  rooms: Set<Text>,
  skipped: Set<Text>,  // The key of each title to skip. Those meetings are still in the list.
  left_out: Size,      // Those in the period that take no time, such as reminders.
}

// The calendars are expanded this far around the period, since an occurrence that crosses its edge
// may be paired with one outside it.
const margin = 31 * day_seconds

// Copies of one invitation, as in two people's calendars, count once.
pub spec fn are_copies(a: Occurrence, b: Occurrence) -> Bool {
  a.label.uid != ""
    and a.label.uid == b.label.uid
    and a.span == b.span
    and a.label.place.key == b.label.place.key
}

// Whether it's one of `all`, apart from any titles that it has from its copies there.
pub spec fn is_among(it: Occurrence, all: [Occurrence]) -> Bool {
  all.has(it)
    or (all.any(other => are_copies(it, other) and it.label.looks_like(other.label))
      and every key: Text {
        if it.label.goes_by(key) {
          all.any(other => are_copies(it, other) and other.label.goes_by(key))
        }
      })
}

// `kept` has each of `all` that takes any time, in some order, but only one of a set of copies.
// That one goes by the titles of them all.
pub spec fn stands_for(kept: [Occurrence], all: [Occurrence]) -> Bool {
  (every it in kept { is_among(it, all) and not it.span.is_empty() })
    and (every it in all {
      it.span.is_empty()
        or if it.label.uid.is_empty() {
          kept.count_of(it) == all.count_of(it)
        } else {
          kept.any(other => are_copies(it, other) and other.label.has_titles_of(it.label))
        }
    })
    and every a in 0..kept.size {
      every b in 0..a { not are_copies(kept[a], kept[b]) }
    }
}

fn copy_key(it: Occurrence) -> (Span, Text, Text) { (it.span, it.label.uid, it.label.place.key) }

fn with_titles_of(it: Occurrence, other: Occurrence) -> Occurrence {
  if it.label == other.label { return it }
  Occurrence { ..it, label: Frozen.of(it.label.with_titles_of(other.label)) }
}

fn without_copies(all: [Occurrence]) -> List<Occurrence> {
  claim stands_for(result, all)

  var kept = List<Occurrence>(), seen = Map<(Span, Text, Text), Size>()
  for at, it in all {
    invariant stands_for(kept, all[..at])
    invariant every other in kept { other.label.uid.is_empty() or seen.has(copy_key(other)) }
    invariant every key, first in seen { first < kept.size and copy_key(kept[first]) == key }

    if it.span.is_empty() { continue }
    first = if it.label.uid.is_empty() {
      kept.size
    } else {
      seen.get_or_insert(copy_key(it), kept.size)
    }

    if first == kept.size { kept.push(it) } else { kept[first] = with_titles_of(kept[first], it) }
  }

  kept
}

// Sorts by what the occurrences are, so that ties don't depend on how the exports were written.
//
// Those that name a room come first. Otherwise a meeting that could have any booking might take the
// one with no room, which is the only one that suits a meeting that names a room.
fn arranged(take all: List<Occurrence>, rooms: Set<Text>) -> List<Occurrence> {
  claim stands_for(result, old all)

  all.sort_by(
    it => (
      it.span.start,
      it.span.end,
      not it.label.place.names_room(rooms),
      it.label.place.text[..],
      it.label.title[..],
      it.label.uid[..],
    )
  )

  without_copies(all)
}

// None of `kept` that's skipped stands for a copy that isn't.
pub spec fn hides_none(kept: [Occurrence], all: [Occurrence], skipped: Set<Text>) -> Bool {
  every it in kept {
    every other in all {
      if are_copies(it, other) and it.label.has_title_in(skipped) {
        other.label.has_title_in(skipped)
      }
    }
  }
}

// Copies of an invitation may have different titles. One that isn't skipped takes the place of one
// that is, so that skipping "Busy" can't hide a real meeting. Both titles can still pair it.
fn with_wanted_copies(
  take kept: List<Occurrence>,
  all: [Occurrence],
  skipped: Set<Text>,
  rooms: Set<Text>,
) -> List<Occurrence> {
  proved require stands_for(kept, all)
  claim stands_for(result, all) and hides_none(result, all, skipped)
  claim if are_skipped_alike(all, skipped) { result == old kept }

  if skipped.is_empty() { return kept }

  invitations = all.filter(it => it.label.uid != "" and not it.label.has_title_in(skipped))
  wanted = Map.of(arranged(invitations, rooms), it => (copy_key(it), copy it))
  found = kept.map(it => {
    if it.label.has_title_in(skipped) and wanted.get(copy_key(it)) is some(other) {
      with_titles_of(other, it)
    } else {
      it
    }
  })

  prove every _, it in wanted {
    is_among(it, all) and it.label.uid != "" and not it.label.has_title_in(skipped)
  }

  prove every at, it in kept { can_replace(found[at], it, all) }
  proof replacements_stand_for(found, kept, all)
  found
}

spec fn can_replace(it: Occurrence, kept: Occurrence, all: [Occurrence]) -> Bool {
  it == kept or (are_copies(it, kept) and it.label.has_titles_of(kept.label) and is_among(it, all))
}

proof fn replacements_stand_for(found: [Occurrence], kept: [Occurrence], all: [Occurrence]) {
  require stands_for(kept, all), found.size == kept.size
  require every at, it in kept { can_replace(found[at], it, all) }
  claim stands_for(found, all)
}

// Whether the copies of each invitation are all skipped, or none is.
pub spec fn are_skipped_alike(all: [Occurrence], skipped: Set<Text>) -> Bool {
  every a in all {
    every b in all {
      if are_copies(a, b) {
        a.label.has_title_in(skipped) == b.label.has_title_in(skipped)
      }
    }
  }
}

pub fn expand(office: Office, period: Period, skip: [Text] = []) -> Expansion {
  claim result.period.start == office.zone.instant_of(period.first * 86_400)
  claim result.period.end == office.zone.instant_of((period.last + 1) * 86_400)
  claim result.known.start == result.period.start - 31 * 86_400
  claim result.known.end == result.period.end + 31 * 86_400

  claim every key: Text {
    result.skipped.has(key) == skip.any(title => unicode.name_key(title) == key)
  }

  // A meeting keeps a title to skip only if all its copies have one.
  claim hides_none(result.meetings, office.meetings_in(result.known), result.skipped)

  // No occurrence of the calendars' series is lost, and none is added.
  claim stands_for(result.meetings, office.meetings_in(result.known))
  claim if arranged(office.bookings_in(result.known), result.rooms) returns apart {
    stands_for(apart, office.bookings_in(result.known))
      and joints.stands_for(result.bookings, apart, office.calendar_names())
  }

  claim if office.bookings_in(result.known) returns all {
    if office.meetings_in(result.known) == all
        and joints.are_absent(all, office.calendar_names())
        and are_skipped_alike(all, result.skipped) {
      result.meetings == result.bookings
    }
  }

  span = Span {
    start: office.zone.instant_of(midnight(period.first)),
    end: office.zone.instant_of(midnight(period.last + 1)),
  }

  known = Span { start: span.start - margin, end: span.end + margin }
  meetings = office.meetings_in(known)
  diaries = office.diaries_in(known)
  bookings = bookings_of(diaries)
  left_out = meetings.count(it => it.span.is_empty() and span.has(it.span.start))
    + bookings.count(it => it.span.is_empty() and span.has(it.span.start))

  rooms = office.rooms()
  skipped = Set.of(skip.map(title => unicode.name_key(title)))
  in_order = with_wanted_copies(arranged(meetings, rooms), meetings, skipped, rooms)
  Expansion {
    period: span,
    known,
    bookings: joints.joined(arranged(bookings, rooms), diaries, office.calendar_names(), in_order),
    meetings: in_order,
    rooms,
    skipped,
    left_out,
  }
}
