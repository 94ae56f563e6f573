// What holds of the ledger while rooms are shared out.
part of allotment

spec fn Ledger.is_granted(self, at: Int) -> Bool {
  @grants.get(at) is some(it) and it.rooms.size > 0
}

spec fn Ledger.is_taken(self, room: Int, second: Int) -> Bool {
  @taken.get(room) is some(it) and it.has(second)
}

spec fn Ledger.blocks(self, room: Int, need: Need) -> Bool {
  any second: Int { need.has(second) and @is_taken(room, second) }
}

// What's taken is just what's held or granted, and the grants keep the rules.
spec fn Ledger.is_sound(self, demand: Demand) -> Bool {
  @taken.size == demand.held.size
    and demand.seats.size == demand.held.size
    and @grants.size == demand.needs.size
    and are_exclusive(@grants, demand.needs, demand.held)
    and (every at, grant in @grants { grant.suits(demand.needs[at], demand.seats) })
    and every room, timetable in demand.held {
      every second: Int {
        @is_taken(room, second)
          == (timetable.has(second)
            or any at in 0..@grants.size { gives(@grants, demand.needs, at, room, second) })
      }
    }
}

// Nothing has been taken back.
spec fn Ledger.follows(self, before: Ledger) -> Bool {
  (every at: Int {
    if before.is_granted(at) { @is_granted(at) }
  })
    and every room: Int {
      every second: Int {
        if before.is_taken(room, second) { @is_taken(room, second) }
      }
    }
}

spec fn Demand.admits(self, waiting: [Waiting]) -> Bool {
  every it in waiting {
    it.at < @needs.size and every room in it.rooms {
      room < @seats.size and @seats[room] >= @needs[it.at].headcount
    }
  }
}

spec fn is_listed(waiting: [Waiting], at: Int, room: Size) -> Bool {
  any it in waiting { it.at == at and it.rooms.has(room) }
}

// There's no more use in offering the room to the need at `at`.
spec fn Ledger.has_tried(self, at: Int, room: Int, demand: Demand) -> Bool {
  @is_granted(at) or (demand.needs.get(at) is some(need) and @blocks(room, need))
}

// Each room that's big enough for the need has been tried, or is still to be.
spec fn Ledger.accounts_for(self, at: Int, waiting: [Waiting], demand: Demand) -> Bool {
  demand.needs.get(at) is some(need) and every room, count in demand.seats {
    count < need.headcount or @has_tried(at, room, demand) or is_listed(waiting, at, room)
  }
}
