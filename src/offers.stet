// Offers a free room to each meeting that lacks one.
import ./allotment { Grant, Need }
import ./directories { Directory }
import ./expansions { Expansion }
import ./findings
import ./headcounts
import ./mismatches { Mismatch, Offer }
import ./office { Office }
import ./problems { Problem, gives_up }
import ./rooms { Room }
import ./spans { Span }
import ./timetables { Timetable }
import ./zones { Zone }

// Whether the report says that this meeting has no room for this second.
spec fn lacks(mismatch: Mismatch, second: Int) -> Bool {
  match mismatch.problem {
    :short(parts, _) | :crowded(parts, _) => parts.any(part => part.has(second))
    else => mismatch.occurrence.span.has(second)
  }
}

// The rooms that a meeting is offered first. It has no offer yet.
fn own_rooms(lacking: Mismatch, directory: Directory) -> List<Size> {
  match lacking.booking_to_extend() {
    some(booking) => directory.rooms_of(booking)
    none => directory.rooms_named_by(lacking.occurrence.label.place)
  }
}

fn time_lacked(lacking: Mismatch) -> List<Span> {
  claim every second: Int {
    result.any(span => span.has(second)) == lacks(lacking, second)
  }

  if lacking.problem is :short(parts, _) | :crowded(parts, _) { return parts }
  [lacking.occurrence.span]
}

// The positions of each finding's occurrences, all in the order in which they choose.
//
// A series is kept in one room where it can be, and to the manager a series is what the report
// without offers shows as one finding. That's all the occurrences that are worded the same, so this
// has to word them. The words also break the last tie, so that she can tell who went first.
fn in_turn(lacking: [Mismatch], sizes: [Size], zone: Zone) -> List<List<Size>> {
  claim every at in 0..lacking.size { result.any(finding => finding.has(at)) }

  starts = lacking.map(it => it.occurrence.span.start)
  subjects = lacking.map(it => findings.entry_for(it, zone).subject)
  var positions = List.filled_by(lacking.size, at => Size(at))
  prove every at in 0..lacking.size { positions[at] == at and positions.has(at) }
  positions.sort_by(at => (starts[at], -sizes[at]))
  prove every at in 0..lacking.size { positions.has(at) }
  groups = positions.group_by(at => subjects[at]).values()
  prove every at in positions { groups.any(group => group.has(at)) }

  var ranked = groups.map(group => (largest_of(group, sizes), copy group))
  prove every at in positions { ranked.any(it => it.1.has(at)) }
  ranked.sort_by(((largest, group)) => (-largest, starts[group[0]], subjects[group[0]].text[..]))
  prove every at in positions { ranked.any(it => it.1.has(at)) }
  ranked.map(((_, group)) => group)
}

fn largest_of(finding: [Size], sizes: [Size]) -> Size {
  finding.map(at => sizes[at]).max() else panic("a finding has an occurrence")
}

// A booking, with its rooms and its problem, whether or not that's reported.
data Hold { span: Span, rooms: List<Size>, problem: Problem? }

// The report only has the bookings that reach into the period.
spec fn Hold.frees(self, room: Size, second: Int, period: Span) -> Bool {
  @rooms.has(room) and @span.overlaps(period) and gives_up(@problem, @span, second)
}

spec fn Hold.keeps(self, room: Size, second: Int, period: Span) -> Bool {
  @rooms.has(room) and @span.has(second) and not @frees(room, second, period)
}

// The parts that the report lists to release or shorten.
fn Hold.given_up(self, period: Span) -> List<Span> {
  claim every second: Int {
    result.any(span => span.has(second))
      == (@span.overlaps(period) and gives_up(@problem, @span, second))
  }

  if not @span.overlaps(period) { return [] }
  match @problem {
    some(:unused) => [@span]
    some(:spare(parts)) => parts
    else => []
  }
}

// The time in which a room isn't free, and the time that's listed to release or shorten in it.
data Usage { held: Timetable, released: Timetable }

fn usage_of(room: Size, holds: [Hold], period: Span, known: Span) -> Usage {
  claim every second: Int {
    result.released.has(second) == holds.any(it => it.frees(room, second, period))
      and if second < Int.max_value() {
        result.held.has(second)
          == (not known.has(second) or holds.any(it => it.keeps(room, second, period)))
      }
  }

  // Bookings aren't known beyond the 31 days, so no room is free there.
  var held = Timetable(), released = Timetable()
  held.add(Span { start: Int.min_value(), end: known.start })
  held.add(Span { start: known.end, end: Int.max_value() })
  for hold in holds {
    if not hold.rooms.has(room) { continue }
    parts = hold.given_up(period)
    released.add_all(parts)
    held.add_all(hold.span.without(parts))
  }

  Usage { held, released }
}

fn offer_of(grant: Grant, need: Need, listed: [Room], usages: [Usage]) -> Offer {
  Offer {
    rooms: grant.rooms,
    names: grant.rooms.map(room => listed[room].name.text),
    is_own: grant.is_own,
    awaits_release: grant.rooms.any(
      room => need.spans.any(span => usages[room].released.overlaps(span))
    ),
  }
}

// Whether the meeting at `at` is offered this second of the room.
spec fn uses(offers: [Offer], lacking: [Mismatch], at: Int, room: Size, second: Int) -> Bool {
  offers.get(at) is some(offer)
    and lacking.get(at) is some(mismatch)
    and offer.rooms.has(room)
    and lacks(mismatch, second)
}

// An offer for each of `lacking`, which have these sizes.
fn offers_for(
  lacking: [Mismatch],
  sizes: [Size],
  holds: [Hold],
  directory: Directory,
  all: Expansion,
  zone: Zone,
) -> List<Offer> {
  claim result.size == lacking.size

  // No offer shares a second of a room with another, or with a booking that's kept, or goes beyond
  // the time that's known.
  claim every at in 0..result.size {
    every room: Size {
      every second: Int {
        if uses(result, lacking, at, room, second) {
          all.known.has(second)
            and not holds.any(it => it.keeps(room, second, all.period))
            and every other in 0..result.size {
              other == at or not uses(result, lacking, other, room, second)
            }
        }
      }
    }
  }

  // No room is free only if each that's big enough is kept, offered or unknown for part of the
  // time.
  claim every at, offer in result {
    every room, it in directory.rooms {
      if offer.rooms.is_empty() and it.seats >= sizes[at] {
        any second: Int {
          lacks(lacking[at], second)
            and (not all.known.has(second)
              or holds.any(hold => hold.keeps(room, second, all.period))
              or any other in 0..result.size { uses(result, lacking, other, room, second) })
        }
      }
    }
  }

  // A meeting is offered its own rooms, or else at most one, which is big enough.
  claim every at, offer in result {
    if offer.is_own {
      offer.rooms.size > 0 and offer.rooms == own_rooms(lacking[at], directory)
    } else {
      offer.rooms.size <= 1
        and every room in offer.rooms { directory.rooms[room].seats >= sizes[at] }
    }
  }

  // An offer awaits a release exactly when it uses time that's listed to release or shorten.
  claim every at, offer in result {
    offer.awaits_release == any room in offer.rooms {
      any second: Int {
        lacks(lacking[at], second) and holds.any(it => it.frees(room, second, all.period))
      }
    }
  }

  listed = directory.rooms
  needs = List.filled_by(lacking.size, at => Need {
    spans: time_lacked(lacking[at]),
    headcount: sizes[at],
    own_rooms: own_rooms(lacking[at], directory),
  })

  usages = List.filled_by(listed.size, room => usage_of(room, holds, all.period, all.known))
  turns = in_turn(lacking, sizes, zone)
  grants = allotment.allot(needs, turns, listed.map(it => it.seats), usages.map(it => it.held))
  List.filled_by(lacking.size, at => offer_of(grants[at], needs[at], listed, usages))
}

// The meetings' mismatches, each with its offer. `of_bookings` has each booking's problem.
pub fn added_to(
  lacking: [Mismatch],
  listed: [Room],
  office: Office,
  all: Expansion,
  of_bookings: [Problem?],
) -> List<Mismatch> {
  claim result.size == lacking.size and every at, it in result {
    it.offer is not none and it == Mismatch { ..lacking[at], offer: it.offer }
  }

  directory = Directory(listed, office.booking_places(), all.diaries)
  sizes = headcounts.of(lacking.map(it => it.occurrence), all.gatherings)
  holds = List.filled_by(all.bookings.size, at => Hold {
    span: all.bookings[at].span,
    rooms: directory.rooms_of(all.bookings[at]),
    problem: of_bookings[at],
  })

  found = offers_for(lacking, sizes, holds, directory, all, office.zone)
  List.filled_by(lacking.size, at => Mismatch { ..lacking[at], offer: found[at] })
}
