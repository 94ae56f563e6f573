// Shares out the rooms' free time among the meetings that lack a room. Rooms and needs are known by
// their positions in their lists.
import ./rooms { Seats }
import ./spans { Span }
import ./timetables { Timetable }

// A meeting needs all of `spans`, without changing rooms.
pub data Need { spans: List<Span>, headcount: Size, own_rooms: List<Size> }

// It has no rooms if none is free.
pub data Grant { rooms: List<Size> = [], is_own: Bool = false }

// The time that's taken in each room, and what each need has been granted so far.
data Ledger { taken: List<Timetable>, grants: List<Grant> }

fn Ledger.is_free(self, room: Size, need: Need) -> Bool {
  not need.spans.any(span => @taken[room].overlaps(span))
}

// Makes the grant, if all its rooms are free.
fn Ledger.try_grant(edit self, at: Size, take grant: Grant, needs: [Need]) {
  if not grant.rooms.all(room => @is_free(room, needs[at])) { return }
  for room in grant.rooms {
    for span in needs[at].spans { @taken[room].add(span) }
  }

  @grants[at] = grant
}

// A need that has no room yet, and the rooms that are free and big enough for it.
data Waiting { at: Size, rooms: List<Size> }

fn Ledger.waiting_in(self, finding: [Size], needs: [Need], seats: [Seats]) -> List<Waiting> {
  var waiting = List<Waiting>()
  for at in finding {
    if not @grants[at].rooms.is_empty() { continue }
    var suitable = List<Size>()
    for room, count in seats {
      if count >= needs[at].headcount and @is_free(room, needs[at]) { suitable.push(room) }
    }

    if not suitable.is_empty() { waiting.push(Waiting { at, rooms: suitable }) }
  }

  waiting
}

// The room that suits the most of them. A tie goes to fewer seats, and then to the earlier room.
fn best_room(waiting: [Waiting], seats: [Seats]) -> Size {
  var counts = List.filled(seats.size, 0)
  for it in waiting {
    for room in it.rooms { counts[room] += 1 }
  }

  List.filled_by(seats.size, room => (-counts[room], Int(seats[room]))).find_min_by(rank => rank)
    else panic("some room suits each that's waiting")
}

// The second round, for one finding. Only the chosen room gets any busier, and it's never worth
// choosing twice, so what suits each need is worked out just once.
fn Ledger.keep_together(edit self, finding: [Size], needs: [Need], seats: [Seats]) {
  var waiting = @waiting_in(finding, needs, seats)
  while not waiting.is_empty() {
    best = best_room(waiting, seats)
    for it in waiting {
      if it.rooms.has(best) { @try_grant(it.at, Grant { rooms: [best] }, needs) }
    }

    for edit it in waiting { it.rooms.retain(room => room != best) }
    waiting.retain(it => @grants[it.at].rooms.is_empty() and not it.rooms.is_empty())
  }
}

// What each need is granted. The findings, and the needs in each, are in the order to serve them.
// `held` has the time in which each room isn't free.
pub fn allot(
  needs: [Need],
  findings: [List<Size>],
  seats: [Seats],
  held: [Timetable],
) -> List<Grant> {
  var ledger = Ledger { taken: copy held, grants: List.filled(needs.size, Grant {}) }
  for finding in findings {
    for at in finding {
      own = needs[at].own_rooms
      if not own.is_empty() {
        ledger.try_grant(at, Grant { rooms: own, is_own: true }, needs)
      }
    }
  }

  for finding in findings { ledger.keep_together(finding, needs, seats) }
  take ledger.grants
}
