// Shares out the rooms' free time among the meetings that lack a room. Rooms and needs are known by
// their positions in their lists.
import ./rooms { Seats }
import ./spans { Span }
import ./timetables { Timetable }

part proofs/allotment

// A meeting needs all of `spans`, without changing rooms.
pub data Need { spans: List<Span>, headcount: Size, own_rooms: List<Size> }

pub spec fn Need.has(self, second: Int) -> Bool { @spans.any(span => span.has(second)) }

// It has no rooms if none is free.
pub data Grant { rooms: List<Size> = [], is_own: Bool = false }

// Whether the need at `at` is granted this second of the room.
pub spec fn gives(grants: [Grant], needs: [Need], at: Int, room: Size, second: Int) -> Bool {
  grants.get(at) is some(grant)
    and needs.get(at) is some(need)
    and grant.rooms.has(room)
    and need.has(second)
}

// No second of a room is granted twice, or while it's held.
pub spec fn are_exclusive(grants: [Grant], needs: [Need], held: [Timetable]) -> Bool {
  every at in 0..grants.size {
    every room: Size {
      every second: Int {
        if gives(grants, needs, at, room, second) {
          room < held.size and not held[room].has(second) and every other in 0..grants.size {
            other == at or not gives(grants, needs, other, room, second)
          }
        }
      }
    }
  }
}

// A grant is of the need's own rooms, or of one that's big enough, or of none.
pub spec fn Grant.suits(self, need: Need, seats: [Seats]) -> Bool {
  if @is_own { return @rooms == need.own_rooms and @rooms.size > 0 }
  @rooms.size <= 1 and every room in @rooms { room < seats.size and seats[room] >= need.headcount }
}

// What's to be shared out, and among whom. `held` has the time in which each room isn't free.
data Demand { needs: [Need], seats: [Seats], held: [Timetable] }

// The time that's taken in each room, and what each need has been granted so far.
data Ledger { taken: List<Timetable>, grants: List<Grant> }

fn Ledger.is_free(self, room: Size, need: Need) -> Bool {
  claim result != @blocks(room, need)

  not need.spans.any(span => @taken[room].overlaps(span))
}

fn Ledger.occupy(edit self, rooms: [Size], need: Need) {
  claim @grants == old @grants and @taken.size == old @taken.size
  claim every room in 0..@taken.size {
    every second: Int {
      @taken[room].has(second)
        == ((old @taken)[room].has(second) or (rooms.has(room) and need.has(second)))
    }
  }

  for room in rooms { @taken[room].add_all(need.spans) }
}

// Makes the grant, if the need has none yet and all its rooms are free.
fn Ledger.try_grant(edit self, at: Size, take grant: Grant, demand: Demand) {
  proved require @is_sound(demand)
    and at < demand.needs.size
    and grant.suits(demand.needs[at], demand.seats)
  claim @is_sound(demand) and @follows(old self)
  claim @is_granted(at)
    or (old grant).rooms.is_empty()
    or any room in (old grant).rooms { @blocks(room, demand.needs[at]) }

  need = demand.needs[at]
  if not @grants[at].rooms.is_empty() or not grant.rooms.all(room => @is_free(room, need)) {
    return
  }

  @occupy(grant.rooms, need)
  @grants[at] = grant
}

// A need that has no room yet, and the rooms that are free and big enough for it.
data Waiting { at: Size, rooms: List<Size> }

fn Ledger.rooms_for(self, need: Need, seats: [Seats]) -> List<Size> {
  claim every room in result { room < seats.size and seats[room] >= need.headcount }
  claim every room, count in seats {
    count < need.headcount or @blocks(room, need) or result.has(room)
  }

  var suitable = List<Size>()
  for room, count in seats {
    if count >= need.headcount and @is_free(room, need) { suitable.push(room) }
  }

  suitable
}

fn Ledger.waiting_in(self, finding: [Size], demand: Demand) -> List<Waiting> {
  proved require @is_sound(demand)
  claim demand.admits(result) and every at in finding { @accounts_for(at, result, demand) }

  var waiting = List<Waiting>()
  for at in finding {
    if not @grants[at].rooms.is_empty() { continue }
    suitable = @rooms_for(demand.needs[at], demand.seats)
    if not suitable.is_empty() { waiting.push(Waiting { at, rooms: suitable }) }
  }

  waiting
}

// The room that suits the most of them. A tie goes to fewer seats, and then to the earlier room.
fn best_room(waiting: [Waiting], seats: [Seats]) -> Size {
  var counts = List.filled(seats.size, 0)
  for it in waiting {
    for room in it.rooms { counts[room] += 1 }
  }

  List.filled_by(seats.size, room => (-counts[room], Int(seats[room]))).find_min_by(rank => rank)
    else panic("some room suits each that's waiting")
}

// Offers the room to each that it can still serve, and returns those that may yet get another.
fn Ledger.offer_room(
  edit self,
  room: Size,
  take waiting: List<Waiting>,
  demand: Demand,
) -> List<Waiting> {
  proved require @is_sound(demand) and demand.admits(waiting)
  claim @is_sound(demand) and @follows(old self) and demand.admits(result)
  claim every it in old waiting {
    every other in it.rooms {
      @has_tried(it.at, other, demand) or is_listed(result, it.at, other)
    }
  }

  var left = List<Waiting>()
  for done, it in take waiting {
    invariant every earlier in (old waiting)[..done] {
      every other in earlier.rooms {
        @has_tried(earlier.at, other, demand) or is_listed(left, earlier.at, other)
      }
    }

    var rest = it
    if rest.rooms.find(room) is some(index) {
      @try_grant(rest.at, Grant { rooms: [room] }, demand)
      _ = rest.rooms.swap_remove(index)
    }

    if @grants[rest.at].rooms.is_empty() and not rest.rooms.is_empty() { left.push(rest) }
  }

  left
}

// The second round, for one finding. Only the chosen room gets any busier, and it's never worth
// choosing twice, so what suits each need is worked out just once.
fn Ledger.keep_together(edit self, finding: [Size], demand: Demand) {
  proved require @is_sound(demand)
  claim @is_sound(demand) and @follows(old self)
  claim every at in finding { @accounts_for(at, [], demand) }

  var waiting = @waiting_in(finding, demand)
  while not waiting.is_empty() {
    invariant @is_sound(demand) and @follows(old self) and demand.admits(waiting)
    invariant every at in finding { @accounts_for(at, waiting, demand) }

    waiting = @offer_room(best_room(waiting, demand.seats), waiting, demand)
  }
}

// What each need is granted. The findings, and the needs in each, are in the order to serve them.
// `held` has the time in which each room isn't free.
pub fn allot(
  needs: [Need],
  findings: [List<Size>],
  seats: [Seats],
  held: [Timetable],
) -> List<Grant> {
  require seats.size == held.size
  claim result.size == needs.size and are_exclusive(result, needs, held)
  claim every at, grant in result { grant.suits(needs[at], seats) }

  // A need goes without only if each room that's big enough is held or granted for some of it.
  claim every finding in findings {
    every at in finding {
      every room, count in seats {
        if result[at].rooms.is_empty() and count >= needs[at].headcount {
          any second: Int {
            needs[at].has(second)
              and (held[room].has(second)
                or any other in 0..needs.size { gives(result, needs, other, room, second) })
          }
        }
      }
    }
  }

  demand = Demand { needs, seats, held }
  var ledger = Ledger { taken: copy held, grants: List.filled(needs.size, Grant {}) }
  for finding in findings {
    // In both rounds, what's taken is just what's held or granted.
    invariant ledger.is_sound(demand)

    for at in finding {
      own = needs[at].own_rooms
      if not own.is_empty() {
        ledger.try_grant(at, Grant { rooms: own, is_own: true }, demand)
      }
    }
  }

  for done, finding in findings {
    invariant every earlier in findings[..done] {
      every at in earlier { ledger.accounts_for(at, [], demand) }
    }

    ledger.keep_together(finding, demand)
  }

  take ledger.grants
}
