// An office's meetings and bookings around a period, as two plain lists to compare.
import unicode
import ./copies
import ./days { Day, day_seconds, midnight }
import ./joints
import ./office { Diary, Office, bookings_of, meetings_of }
import ./series { Gathering, Occurrence }
import ./spans { Span }

// Both days are included. They're days in the office's time zone.
pub data Period { first: Day, last: Day } where first <= last

// `known` is the time that the lists cover, and `rooms` has the place key of each of the office's.
pub data Expansion {
  period: Span,
  known: Span,
  meetings: List<Occurrence>,
  bookings: List<Occurrence>,
  rooms: Set<Text>,
  skipped: Set<Text>,  // The key of each title to skip. Those meetings are still in the list.
  left_out: Size,      // Those in the period that take no time, such as reminders.

  // What the two lists were made from, with every copy. Offers need each meeting's size and each
  // booking's calendar, which are kept out of an Occurrence so that they can't affect pairing.
  gatherings: List<Gathering>,
  diaries: List<Diary>,
}

// The calendars are expanded this far around the period, since an occurrence that crosses its edge
// may be paired with one outside it.
const margin = 31 * day_seconds

// Sorts by what the occurrences are, so that ties don't depend on how the exports were written.
//
// Those that name a room come first. Otherwise a meeting that could have any booking might take the
// one with no room, which is the only one that suits a meeting that names a room.
fn in_order(take all: List<Occurrence>, rooms: Set<Text>) -> List<Occurrence> {
  claim is_permutation(result, old all)

  all.sort_by(
    it => (
      it.span.start,
      it.span.end,
      not it.label.place.names_room(rooms),
      it.label.place.text[..],
      it.label.title[..],
      it.label.uid[..],
    )
  )

  all
}

// In order, and with each invitation's copies counted once.
fn arranged(take all: List<Occurrence>, rooms: Set<Text>, skipped: Set<Text>) -> List<Occurrence> {
  claim copies.stands_for(result, old all) and copies.hides_none(result, old all, skipped)
  claim if copies.merged(in_order(old all, rooms), Set()) returns unskipped {
    if copies.are_skipped_alike(old all, skipped) { result == unskipped }
  }

  copies.merged(in_order(all, rooms), skipped)
}

pub fn expand(office: Office, period: Period, skip: [Text] = []) -> Expansion {
  claim result.period.start == office.zone.instant_of(period.first * 86_400)
  claim result.period.end == office.zone.instant_of((period.last + 1) * 86_400)
  claim result.known.start == result.period.start - 31 * 86_400
  claim result.known.end == result.period.end + 31 * 86_400

  claim every key: Text {
    result.skipped.has(key) == skip.any(title => unicode.name_key(title) == key)
  }

  // A meeting keeps a title to skip only if all its copies have one.
  claim copies.hides_none(result.meetings, office.meetings_in(result.known), result.skipped)

  // No occurrence of the calendars' series is lost, and none is added.
  claim copies.stands_for(result.meetings, office.meetings_in(result.known))
  claim if arranged(office.bookings_in(result.known), result.rooms, Set()) returns apart {
    copies.stands_for(apart, office.bookings_in(result.known))
      and joints.stands_for(result.bookings, apart, office.calendar_names())
  }

  claim if office.bookings_in(result.known) returns all {
    if office.meetings_in(result.known) == all
        and joints.are_absent(all, office.calendar_names())
        and copies.are_skipped_alike(all, result.skipped) {
      result.meetings == result.bookings
    }
  }

  span = Span {
    start: office.zone.instant_of(midnight(period.first)),
    end: office.zone.instant_of(midnight(period.last + 1)),
  }

  known = Span { start: span.start - margin, end: span.end + margin }
  gatherings = office.gatherings_in(known)
  diaries = office.diaries_in(known)
  meetings = meetings_of(gatherings)
  bookings = bookings_of(diaries)
  left_out = meetings.count(it => it.span.is_empty() and span.has(it.span.start))
    + bookings.count(it => it.span.is_empty() and span.has(it.span.start))

  rooms = office.rooms()
  skipped = Set.of(skip.map(title => unicode.name_key(title)))
  distinct = arranged(meetings, rooms, skipped)
  unjoined = arranged(bookings, rooms, skipped: Set())
  Expansion {
    period: span,
    known,
    bookings: joints.joined(unjoined, diaries, office.calendar_names(), distinct),
    meetings: distinct,
    rooms,
    skipped,
    left_out,
    gatherings,
    diaries,
  }
}
