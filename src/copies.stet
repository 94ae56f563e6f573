// One invitation may be in several calendars, under a different title in each. The program asks
// three questions about such copies, and has a key for each, since they draw the line differently:
//
//                  With a UID: the same times, UID and   With no UID: the same times and
//   count_key      parts of the place, in order          (never counts as a copy)
//   size_key       parts of the place, in order          place and title, exactly as written
//   calendar_key   parts of the place, in any order      parts in any order, and title in any case
import ./series { Occurrence }
import ./spans { Span }

// What a key leaves out is empty.
pub data Key { span: Span, uid: Text = "", place: Text, title: Text = "" }

// Which occurrences count as one? The place is in the key since a room's calendar may have the
// invitation with just that room as its place, and each room is then a booking. That the order of
// the parts matters is one of the known bugs in README.md.
fn count_key(it: Occurrence) -> Key {
  Key { span: it.span, uid: it.label.uid, place: it.label.place.key }
}

// Which meetings' sizes go together? A meeting has the sizes of just the copies that it stands for.
// With no UID it stands for no other, but can't be told from one that's written the same.
pub fn size_key(it: Occurrence) -> Key {
  if not it.label.uid.is_empty() { return count_key(it) }
  Key { span: it.span, place: it.label.place.text, title: it.label.title }
}

// Which calendars have this booking? This key is the widest, since each room's calendar may list
// the rooms in its own order, and to miss a calendar would make its room look free.
pub fn calendar_key(it: Occurrence) -> Key {
  place = it.label.place.key_in_any_order()
  if not it.label.uid.is_empty() { return Key { span: it.span, uid: it.label.uid, place } }
  Key { span: it.span, place, title: it.label.title_key }
}

// Copies of one invitation, as in two people's calendars, count once.
pub spec fn are_copies(a: Occurrence, b: Occurrence) -> Bool {
  a.label.uid != ""
    and a.label.uid == b.label.uid
    and a.span == b.span
    and a.label.place.key == b.label.place.key
}

// Whether it's one of `all`, apart from any titles that it has from its copies there.
pub spec fn is_among(it: Occurrence, all: [Occurrence]) -> Bool {
  all.has(it)
    or (all.any(other => are_copies(it, other) and it.label.looks_like(other.label))
      and every key: Text {
        if it.label.goes_by(key) {
          all.any(other => are_copies(it, other) and other.label.goes_by(key))
        }
      })
}

// `kept` has each of `all` that takes any time, in some order, but only one of a set of copies.
// That one goes by the titles of them all.
pub spec fn stands_for(kept: [Occurrence], all: [Occurrence]) -> Bool {
  (every it in kept { is_among(it, all) and not it.span.is_empty() })
    and (every it in all {
      it.span.is_empty()
        or if it.label.uid.is_empty() {
          kept.count_of(it) == all.count_of(it)
        } else {
          kept.any(other => are_copies(it, other) and other.label.has_titles_of(it.label))
        }
    })
    and every a in 0..kept.size {
      every b in 0..a { not are_copies(kept[a], kept[b]) }
    }
}

// None of `kept` that's skipped stands for a copy that isn't.
pub spec fn hides_none(kept: [Occurrence], all: [Occurrence], skipped: Set<Text>) -> Bool {
  every it in kept {
    every other in all {
      if are_copies(it, other) and it.label.has_title_in(skipped) {
        other.label.has_title_in(skipped)
      }
    }
  }
}

// Whether the copies of each invitation are all skipped, or none is.
pub spec fn are_skipped_alike(all: [Occurrence], skipped: Set<Text>) -> Bool {
  every a in all {
    every b in all {
      if are_copies(a, b) {
        a.label.has_title_in(skipped) == b.label.has_title_in(skipped)
      }
    }
  }
}

fn with_titles_of(it: Occurrence, other: Occurrence) -> Occurrence {
  if it.label == other.label { return it }
  Occurrence { ..it, label: Frozen.of(it.label.with_titles_of(other.label)) }
}

fn without_copies(all: [Occurrence]) -> List<Occurrence> {
  claim stands_for(result, all)

  var kept = List<Occurrence>(), seen = Map<Key, Size>()
  for at, it in all {
    invariant stands_for(kept, all[..at])
    invariant every other in kept { other.label.uid.is_empty() or seen.has(count_key(other)) }
    invariant every key, first in seen { first < kept.size and count_key(kept[first]) == key }

    if it.span.is_empty() { continue }
    first = if it.label.uid.is_empty() {
      kept.size
    } else {
      seen.get_or_insert(count_key(it), kept.size)
    }

    if first == kept.size { kept.push(it) } else { kept[first] = with_titles_of(kept[first], it) }
  }

  kept
}

// Sorts by what the occurrences are, so that ties don't depend on how the exports were written.
//
// Those that name a room come first. Otherwise a meeting that could have any booking might take the
// one with no room, which is the only one that suits a meeting that names a room.
pub fn arranged(take all: List<Occurrence>, rooms: Set<Text>) -> List<Occurrence> {
  claim stands_for(result, old all)

  all.sort_by(
    it => (
      it.span.start,
      it.span.end,
      not it.label.place.names_room(rooms),
      it.label.place.text[..],
      it.label.title[..],
      it.label.uid[..],
    )
  )

  without_copies(all)
}

// Copies of an invitation may have different titles. One that isn't skipped takes the place of one
// that is, so that skipping "Busy" can't hide a real meeting. Both titles can still pair it.
pub fn with_wanted_copies(
  take kept: List<Occurrence>,
  all: [Occurrence],
  skipped: Set<Text>,
  rooms: Set<Text>,
) -> List<Occurrence> {
  proved require stands_for(kept, all)
  claim stands_for(result, all) and hides_none(result, all, skipped)
  claim if are_skipped_alike(all, skipped) { result == old kept }

  if skipped.is_empty() { return kept }

  invitations = all.filter(it => it.label.uid != "" and not it.label.has_title_in(skipped))
  wanted = Map.of(arranged(invitations, rooms), it => (count_key(it), copy it))
  found = kept.map(it => {
    if it.label.has_title_in(skipped) and wanted.get(count_key(it)) is some(other) {
      with_titles_of(other, it)
    } else {
      it
    }
  })

  prove every _, it in wanted {
    is_among(it, all) and it.label.uid != "" and not it.label.has_title_in(skipped)
  }

  prove every at, it in kept { can_replace(found[at], it, all) }
  proof replacements_stand_for(found, kept, all)
  found
}

spec fn can_replace(it: Occurrence, kept: Occurrence, all: [Occurrence]) -> Bool {
  it == kept or (are_copies(it, kept) and it.label.has_titles_of(kept.label) and is_among(it, all))
}

proof fn replacements_stand_for(found: [Occurrence], kept: [Occurrence], all: [Occurrence]) {
  require stands_for(kept, all), found.size == kept.size
  require every at, it in kept { can_replace(found[at], it, all) }
  claim stands_for(found, all)
}
