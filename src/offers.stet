// Offers a free room to each meeting that lacks one.
import ./allotment { Grant, Need }
import ./comparison { Mismatch }
import ./directories { Directory }
import ./expansions { Expansion }
import ./findings
import ./headcounts
import ./office { Office }
import ./problems { Problem }
import ./rooms { Room }
import ./series { Occurrence }
import ./spans { Span }
import ./timetables { Timetable }
import ./zones { Zone }

// `rooms` has the names of those to take, and is empty if none is free.
pub data Offer { rooms: List<Text>, is_own: Bool, awaits_release: Bool }

fn need_of(lacking: Mismatch, headcount: Size, directory: Directory) -> Need {
  meeting = lacking.occurrence
  named: Occurrence? = if lacking.problem is :short(_, booking) {
    booking
  } else if lacking.problem is :no_room {
    lacking.related
  } else {
    none
  }

  Need {
    spans: if lacking.problem is :short(parts, _) | :crowded(parts, _) {
      parts
    } else {
      [meeting.span]
    },
    headcount,
    own_rooms: if named is some(booking) {
      directory.rooms_of(booking)
    } else {
      directory.rooms_at(meeting.label)
    },
  }
}

// The positions of each finding's occurrences, all in the order in which they choose.
fn in_turn(lacking: [Mismatch], needs: [Need], zone: Zone) -> List<List<Size>> {
  positions = List
    .filled_by(lacking.size, at => Size(at))
    .sorted_by(at => (lacking[at].occurrence.span.start, -needs[at].headcount))
  by_subject = positions.group_by(at => findings.entry_for(lacking[at], zone).subject)
  ranked = by_subject.map((subject, all) => {
    largest = all.map(at => needs[at].headcount).max() else panic("a finding has an occurrence")
    ((-largest, lacking[all[0]].occurrence.span.start, copy subject.text), copy all)
  })

  ranked.sorted_by(((rank, _)) => (rank.0, rank.1, rank.2[..])).map(((_, all)) => all)
}

// The parts of a booking that the report lists to release or shorten.
fn given_up(booking: Span, problem: Problem?, period: Span) -> List<Span> {
  if not booking.overlaps(period) { return [] }
  match problem {
    some(:unused) => [booking]
    some(:spare(parts)) => parts
    else => []
  }
}

// For each room, the time that isn't free, and the time that's listed to release or shorten.
data Usage { held: List<Timetable>, released: List<Timetable> }

fn usage_of(all: Expansion, of_bookings: [Problem?], directory: Directory) -> Usage {
  // Bookings aren't known beyond the 31 days, so no room is free there.
  var unknown = Timetable()
  unknown.add(Span { start: Int.min_value(), end: all.known.start })
  unknown.add(Span { start: all.known.end, end: Int.max_value() })

  var held = List.filled(directory.rooms.size, unknown)
  var released = List.filled(directory.rooms.size, Timetable())
  for at, booking in all.bookings {
    parts = given_up(booking.span, of_bookings[at], all.period)
    kept = booking.span.without(parts)
    for room in directory.rooms_of(booking) {
      for span in kept { held[room].add(span) }
      for span in parts { released[room].add(span) }
    }
  }

  Usage { held, released }
}

fn offer_of(grant: Grant, need: Need, listed: [Room], released: [Timetable]) -> Offer {
  Offer {
    rooms: grant.rooms.map(room => listed[room].label.place),
    is_own: grant.is_own,
    awaits_release: grant.rooms.any(room => need.spans.any(span => released[room].overlaps(span))),
  }
}

// The meetings' mismatches, each with its offer. `of_bookings` has each booking's problem.
pub fn added_to(
  lacking: [Mismatch],
  listed: [Room],
  office: Office,
  all: Expansion,
  of_bookings: [Problem?],
) -> List<Mismatch> {
  directory = Directory(listed, office, all.known)
  sizes = headcounts.of(lacking.map(it => it.occurrence), office.gatherings_in(all.known))
  needs = List.filled_by(lacking.size, at => need_of(lacking[at], sizes[at], directory))
  usage = usage_of(all, of_bookings, directory)
  turns = in_turn(lacking, needs, office.zone)
  grants = allotment.allot(needs, turns, listed.map(room => room.seats), usage.held)
  List.filled_by(lacking.size, at => Mismatch {
    ..lacking[at],
    offer: offer_of(grants[at], needs[at], listed, usage.released),
  })
}
