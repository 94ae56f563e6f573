type Hour = Int where 0 <= it <= 5
type Hours = List<Hour> where 1 <= it.size <= 2
type Room = Int where 0 <= it <= 3
type Rooms = List<Room> where it.size <= 2
type Few = Int where 1 <= it <= 3

data Wish { hours: Hours, headcount: Few, own: Rooms, has_own: Bool, is_alone: Bool }

type Wishes = List<Wish> where it.size <= 10
type Holds = List<(Room, Hour)> where it.size <= 10

fn Wish.own_rooms(self) -> List<Size> {
  if @has_own { @own.map(room => Size(room)) } else { [] }
}

fn hour(start: Int) -> Span { Span { start, end: start + 1 } }

// The two rounds of offers as NOTES.md gives them, with a list of the hours that are taken.
fn plainly(wishes: [Wish], findings: [List<Size>], seats: [Few], holds: Holds) -> List<Grant> {
  var taken = holds.map(((room, start)) => (Int(room), Int(start)))
  var grants = List.filled(wishes.size, Grant {})
  for at in findings.flat_map(finding => finding) {
    own = wishes[at].own_rooms()
    wanted = own.flat_map(room => wishes[at].hours.map(start => (Int(room), Int(start))))
    if own.is_empty() or wanted.any(it => taken.has(it)) { continue }
    taken.extend(wanted)
    grants[at] = Grant { rooms: own, is_own: true }
  }

  for finding in findings {
    loop {
      remaining = finding.filter(at => grants[at].rooms.is_empty())
      counts =
        List.filled_by(4, room => remaining.count(at => suits(room, wishes[at], seats, taken)))
      most = counts.max() else 0
      if most == 0 { break }
      tied = List.filled_by(4, room => Size(room)).filter(room => counts[room] == most)
      best = tied.sorted_by(room => (seats[room], room))[0]
      for at in remaining {
        if not suits(best, wishes[at], seats, taken) { continue }
        taken.extend(wishes[at].hours.map(start => (Int(best), Int(start))))
        grants[at] = Grant { rooms: [best] }
      }
    }
  }

  grants
}

fn suits(room: Int, wish: Wish, seats: [Few], taken: [(Int, Int)]) -> Bool {
  seats[room] >= wish.headcount and not wish.hours.any(start => taken.has((room, Int(start))))
}

test "rooms are shared out as a plain reading of the two rounds has it" (
  wishes: Wishes,
  seats: [Few; 4],
  holds: Holds,
) {
  var held = List.filled(4, Timetable())
  for (room, start) in holds { held[room].add(hour(start)) }
  needs = wishes.map(it => Need {
    spans: it.hours.map(start => hour(start)),
    headcount: it.headcount,
    own_rooms: it.own_rooms(),
  })

  positions = List.filled_by(wishes.size, at => Size(at)).reversed()
  findings = positions.group_by(at => if wishes[at].is_alone { Int(at) } else { -1 }).values()
  expect allot(needs, findings, seats.map(count => Seats(count)), held)
    == plainly(wishes, findings, seats, holds)
}
