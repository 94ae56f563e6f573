// The sizes of the meetings that were compared, each of which may stand for several copies.
import ./series { Gathering, Occurrence }
import ./spans { Span }

// Meetings with the same key are copies of one invitation, or else have no UID and look alike.
data Key { span: Span, uid: Text, place: Text, title: Text }

fn key_of(meeting: Occurrence) -> Key {
  (span, label) = (meeting.span, meeting.label)
  if label.uid.is_empty() {
    return Key { span, uid: "", place: label.place.text, title: label.title }
  }

  Key { span, uid: label.uid, place: label.place.key, title: "" }
}

// The headcount of each of the meetings, which are some of `all`. Of copies, the largest counts.
// Those that only look alike take the largest first, since nothing says which of them was paired.
pub fn of(meetings: [Occurrence], all: [Gathering]) -> List<Size> {
  claim result.size == meetings.size

  var by_key = Map.of(meetings, meeting => (key_of(meeting), List<Size>()))
  for it in all {
    if edit by_key.get(key_of(it.occurrence)) is some(counts) { counts.push(it.headcount) }
  }

  for _, edit counts in by_key { counts.sort() }
  meetings.map(meeting => by_key[key_of(meeting)].pop() else panic("each meeting is in `all`"))
}
