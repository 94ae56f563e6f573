// The sizes of the meetings that were compared, each of which may stand for several copies.
import ./copies { size_key }
import ./series { Gathering, Occurrence }

// The headcount of each of the meetings, which are some of `all`. Of copies, the largest counts.
// Those that only look alike take the largest first, since nothing says which of them was paired.
pub fn of(meetings: [Occurrence], all: [Gathering]) -> List<Size> {
  claim result.size == meetings.size

  var by_key = Map.of(meetings, meeting => (size_key(meeting), List<Size>()))
  for it in all {
    if edit by_key.get(size_key(it.occurrence)) is some(counts) { counts.push(it.headcount) }
  }

  for _, edit counts in by_key { counts.sort() }
  meetings.map(meeting => by_key[size_key(meeting)].pop() else panic("each meeting is in `all`"))
}
