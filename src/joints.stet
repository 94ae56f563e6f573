// One booking of several rooms may be in each room's calendar, under a different UID in each. This
// joins such bookings into one, which has all their UIDs and titles.
import ./copies { Key, calendar_key }
import ./office { Diary }
import ./series { Occurrence }
import ./spans { Span }

// A calendar that has a booking and that its place lists, with the booking's title there. Both are
// keys.
data Entry { calendar: Text, title: Text }

// The entries of the bookings that list several calendars' names, in an order of their own.
fn entries_in(diaries: [Diary], names: Set<Text>) -> Map<Key, List<Entry>> {
  var entries = Map<Key, List<Entry>>()
  for diary in diaries {
    for it in diary.bookings {
      if it.label.place.lists_several(names) and it.label.place.lists(diary.name_key) {
        entry = Entry { calendar: diary.name_key, title: it.label.title_key }
        entries.get_or_insert(calendar_key(it), []).push(entry)
      }
    }
  }

  for _, edit all in entries { all.sort_by(it => it.calendar[..]) }
  entries
}

// The first of an invitation's copies takes the entries of all. A booking with no UID takes one.
fn take_entries(edit entries: Map<Key, List<Entry>>, booking: Occurrence) -> List<Entry> {
  edit all = entries.get(calendar_key(booking)) else return []
  all.split_off(if booking.label.uid.is_empty() { max(all.size - 1, 0) } else { 0 })
}

// The bookings that count as the one at `position`. They have their own meeting if one has just
// their times and one of their UIDs.
data Joint { position: Size, entries: List<Entry>, has_own_meeting: Bool }

// Two meetings with the same times, and each with a booking of its own, have to go on agreeing.
fn Joint.can_take(self, other: Joint) -> Bool {
  @entries.any(a => other.entries.any(b => a.title == b.title))
    and not @entries.any(a => other.entries.any(b => a.calendar == b.calendar))
    and not (@has_own_meeting and other.has_own_meeting)
}

// Whether no booking's place lists several of the calendars' names, so that none can be joined.
pub spec fn are_absent(bookings: [Occurrence], names: Set<Text>) -> Bool {
  every it in bookings { not it.label.place.lists_several(names) }
}

// Whether `kept` has the booking's times, its rooms, its titles and its UID.
pub spec fn includes(kept: Occurrence, booking: Occurrence) -> Bool {
  kept.span == booking.span
    and kept.label.place.parts == booking.label.place.parts
    and kept.label.has_titles_of(booking.label)
    and (booking.label.uid.is_empty() or booking.label.shares_uid(kept.label))
}

// No booking is lost or made up, and one that doesn't list several of `names` stays as it is.
pub spec fn stands_for(kept: [Occurrence], all: [Occurrence], names: Set<Text>) -> Bool {
  kept.size <= all.size
    and (every it in all { kept.any(other => includes(other, it)) })
    and (every it in kept { all.any(other => includes(it, other)) })
    and every it: Occurrence {
      it.label.place.lists_several(names) or kept.count_of(it) == all.count_of(it)
    }
}

// `bookings` are those of the diaries, less copies. `names` has the key of each calendar's name.
pub fn joined(
  bookings: [Occurrence],
  diaries: [Diary],
  names: Set<Text>,
  meetings: [Occurrence],
) -> List<Occurrence> {
  claim stands_for(result, bookings, names)
  claim if are_absent(bookings, names) { result == bookings }

  if not bookings.any(it => it.label.place.lists_several(names)) { return copy bookings }

  var entries = entries_in(diaries, names)
  invited = Set.of(meetings.map(it => (it.span, copy it.label.uid)))
  var kept = List<Occurrence>(), joints = Map<(Span, List<Text>), List<Joint>>()
  for at, booking in bookings {
    invariant stands_for(kept, bookings[..at], names)
    invariant every (span, place), alike in joints {
      every it in alike {
        kept.get(it.position) is some(first)
          and first.span == span
          and first.label.place.parts == place
          and first.label.place.lists_several(names)
      }
    }

    if not booking.label.place.lists_several(names) {
      kept.push(booking)
      continue
    }

    uid = booking.label.uid
    own = Joint {
      position: kept.size,
      entries: take_entries(edit entries, booking),
      has_own_meeting: uid != "" and invited.has((booking.span, uid)),
    }

    edit alike = joints.get_or_insert((booking.span, booking.label.place.parts), [])
    found = alike.find_where(it => {
      it.can_take(own) or booking.label.shares_uid(kept[it.position].label)
    })

    if found is some(index) {
      edit joint = alike[index]
      joint.entries.extend(own.entries)
      joint.has_own_meeting = joint.has_own_meeting or own.has_own_meeting
      calendars = joint.entries.map(it => it.calendar)
      var label = kept[joint.position].label.joined(uid, calendars)
      label.add_titles_of(booking.label)
      kept[joint.position].label = Frozen.of(label)
    } else {
      alike.push(own)
      kept.push(booking)
    }
  }

  kept
}
