// One invitation may be in several calendars, under a different title in each. The program asks
// three questions about such copies, and has a key for each, since they draw the line differently:
//
//                  With a UID: the same times, UID and   With no UID: the same times and
//   count_key      parts of the place, in order          (never counts as a copy)
//   size_key       parts of the place, in order          place and title, exactly as written
//   calendar_key   parts of the place, in any order      parts in any order, and title in any case
import ./series { Occurrence }
import ./spans { Span }

part proofs/copies

// What a key leaves out is empty.
pub data Key { span: Span, uid: Text = "", place: Text, title: Text = "" }

// Which occurrences count as one? The place is in the key since a room's calendar may have the
// invitation with just that room as its place, and each room is then a booking. That the order of
// the parts matters is one of the known bugs in README.md.
fn count_key(it: Occurrence) -> Key {
  Key { span: it.span, uid: it.label.uid, place: it.label.place.key }
}

// Which meetings' sizes go together? A meeting has the sizes of just the copies that it stands for.
// With no UID it stands for no other, but can't be told from one that's written the same.
pub fn size_key(it: Occurrence) -> Key {
  if not it.label.uid.is_empty() { return count_key(it) }
  Key { span: it.span, place: it.label.place.text, title: it.label.title }
}

// Which calendars have this booking? This key is the widest, since each room's calendar may list
// the rooms in its own order, and to miss a calendar would make its room look free.
pub fn calendar_key(it: Occurrence) -> Key {
  place = it.label.place.key_in_any_order()
  if not it.label.uid.is_empty() { return Key { span: it.span, uid: it.label.uid, place } }
  Key { span: it.span, place, title: it.label.title_key }
}

// Copies of one invitation, as in two people's calendars, count once.
pub spec fn are_copies(a: Occurrence, b: Occurrence) -> Bool {
  a.label.uid != ""
    and a.label.uid == b.label.uid
    and a.span == b.span
    and a.label.place.key == b.label.place.key
}

// Whether it's one of `all`, apart from any titles that it has from its copies there.
pub spec fn is_among(it: Occurrence, all: [Occurrence]) -> Bool {
  all.has(it)
    or (all.any(other => are_copies(it, other) and it.label.looks_like(other.label))
      and every key: Text {
        if it.label.goes_by(key) {
          all.any(other => are_copies(it, other) and other.label.goes_by(key))
        }
      })
}

// `kept` has each of `all` that takes any time, in some order, but only one of a set of copies.
// That one goes by the titles of them all.
pub spec fn stands_for(kept: [Occurrence], all: [Occurrence]) -> Bool {
  (every it in kept { is_among(it, all) and not it.span.is_empty() })
    and (every it in all {
      it.span.is_empty()
        or if it.label.uid.is_empty() {
          kept.count_of(it) == all.count_of(it)
        } else {
          kept.any(other => are_copies(it, other) and other.label.has_titles_of(it.label))
        }
    })
    and every a in 0..kept.size {
      every b in 0..a { not are_copies(kept[a], kept[b]) }
    }
}

// None of `kept` that's skipped stands for a copy that isn't.
pub spec fn hides_none(kept: [Occurrence], all: [Occurrence], skipped: Set<Text>) -> Bool {
  every it in kept {
    every other in all {
      if are_copies(it, other) and it.label.has_title_in(skipped) {
        other.label.has_title_in(skipped)
      }
    }
  }
}

// Whether the copies of each invitation are all skipped, or none is.
pub spec fn are_skipped_alike(all: [Occurrence], skipped: Set<Text>) -> Bool {
  every a in all {
    every b in all {
      if are_copies(a, b) {
        a.label.has_title_in(skipped) == b.label.has_title_in(skipped)
      }
    }
  }
}

// Those that take any time, with each invitation's copies together where the first of them was.
fn grouped(all: [Occurrence]) -> List<List<Occurrence>> {
  proved require all.is_sorted_by(it => it.span.start)
  claim are_groups_of(result, all)

  var groups = List<List<Occurrence>>(), seen = Map<Key, Size>()
  for at, it in all {
    invariant are_groups_of(groups, all[..at])
    invariant every key, position in seen {
      position < groups.size and count_key(groups[position][0]) == key and key.uid != ""
    }

    invariant every group in groups {
      at > 0
        and group[0].span.start <= all[at - 1].span.start
        and (group[0].label.uid.is_empty()
          or group[0].span.start < all[at - 1].span.start
          or seen.has(count_key(group[0])))
    }

    // Copies start together, so there's no need to remember the earlier ones.
    if at > 0 and all[at - 1].span.start != it.span.start { seen.clear() }
    if it.span.is_empty() { continue }
    position = if it.label.uid.is_empty() {
      groups.size
    } else {
      seen.get_or_insert(count_key(it), groups.size)
    }

    if position == groups.size { groups.push([it]) } else { groups[position].push(it) }
  }

  groups
}

// The copy that's shown is the first that isn't skipped, if there is one, so that skipping "Busy"
// can't hide a real meeting.
fn shown_of(group: [Occurrence], skipped: Set<Text>) -> Occurrence {
  group.first_where(it => not it.label.has_title_in(skipped)) else group[0]
}

// Any copy's title can pair the one that's shown.
fn with_titles_of(group: [Occurrence], shown: Occurrence) -> Occurrence {
  claim if group.has(shown) { represents(result, group) }
  claim result.label.title_key == shown.label.title_key

  if group.size == 1 or group.all(it => it.label == shown.label) { return shown }

  var label = copy shown.label.value
  for at, it in group {
    invariant every key: Text {
      label.goes_by(key)
        == (shown.label.goes_by(key) or group[..at].any(other => other.label.goes_by(key)))
    }

    label.add_titles_of(it.label)
  }

  Occurrence { ..shown, label: Frozen.of(label) }
}

// Those that take any time, in the same order, with one in place of each invitation's copies.
// `skipped` has the key of each title to skip.
pub fn merged(all: [Occurrence], skipped: Set<Text>) -> List<Occurrence> {
  require all.is_sorted_by(it => it.span.start)
  claim stands_for(result, all) and hides_none(result, all, skipped)

  // The titles to skip only matter if some copies have one and others don't.
  claim if are_skipped_alike(all, skipped) {
    result == grouped(all).map(group => with_titles_of(group, group[0]))
  }

  groups = grouped(all)
  kept = groups.map(group => with_titles_of(group, shown_of(group, skipped)))
  proof representatives_stand_for(kept, groups, all)
  prove if are_skipped_alike(all, skipped) {
    every group in groups { shown_of(group, skipped) == group[0] }
  }

  kept
}
