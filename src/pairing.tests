import ./sketches { Sketch, drawn, held, hours }

fn office() -> Policy { Policy { rooms: sketches.office_rooms() } }

// The positions of each paired meeting and booking.
fn paired(meetings: [Occurrence], bookings: [Occurrence]) -> List<(Int, Int)> {
  pair_up(meetings, bookings, office()).map(pair => (Int(pair.meeting), Int(pair.booking))).sorted()
}

test "equal times pair, unless the meeting names another room or that's turned off" {
  booking = held(9, 10, "Ann", "Oak")
  expect paired([held(9, 10, "Plan", each("", "Video call"))], [booking]) == [(0, 0)]
  expect paired([held(9, 10, "Plan", "Elm")], [booking]).is_empty()
  strict = Policy { ..office(), allows_time_alone: false }
  expect pair_up([held(9, 10, "Plan")], [booking], strict).is_empty()
}

fn skipping(title_key: Str) -> Policy { Policy { ..office(), skipped: Set.of([copy title_key]) } }

test "a skipped meeting leaves a booking that only has its times to another meeting" {
  (lunch, booking) = (held(12, 13, "Lunch"), held(12, 13, "Ann", "Oak"))
  expect pair_up([lunch], [booking], skipping("lunch")).is_empty()
  pairs = pair_up([lunch, held(12, 13, "Sales")], [booking], skipping("lunch"))
  expect pairs.map(pair => Int(pair.meeting)) == [1]
}

test "skipping changes no pair that shares a name" (wanted: List<Sketch>, booked: List<Sketch>) {
  (meetings, bookings) = (drawn(wanted), drawn(booked))
  (usual, pairs) =
    (pair_up(meetings, bookings, office()), pair_up(meetings, bookings, skipping("a")))
  expect pairs.filter(it => it.tie is not :time_alone)
    == usual.filter(it => it.tie is not :time_alone)
  expect not pairs.any(it => it.tie is :time_alone and meetings[it.meeting].label.title == "a")
}

test "times that only overlap need a shared UID, title or room" {
  booking = held(9, 11, "Ann", "Oak", "1")
  expect paired([held(10, 12)], [booking]).is_empty()
  expect paired([held(10, 12, uid: "1")], [booking]) == [(0, 0)]
  expect paired([held(10, 12, "ANN")], [booking]) == [(0, 0)]
  expect paired([held(10, 12, place: "Video call; oak")], [booking]) == [(0, 0)]
  expect paired([held(11, 12, "Ann", "Oak", "1")], [booking]).is_empty()
}

test "a meeting's own booking beats a stranger's that fits better" {
  expect paired([held(9, 11, "Plan")], [held(9, 10, "Plan", "Oak"), held(9, 11, "Old", "Elm")])
    == [(0, 0)]
}

test "a booking serves meetings in turn, but not at once" {
  morning = held(9, 12, "Plan", "Oak")
  expect paired([held(9, 10, place: "Oak"), held(10, 12, place: "Oak")], [morning])
    == [(0, 0), (1, 0)]
  expect paired([held(9, 12, "Other", "Oak"), held(9, 12, "Plan", "Oak")], [morning]) == [(1, 0)]
}

test "a meeting takes each room that it names, but only one booking of each" {
  bookings = [held(9, 10, "A", "Oak"), held(9, 10, "A", "Oak"), held(9, 10, "A", "Elm")]
  expect paired([held(9, 10, "A", "Oak, Elm")], bookings) == [(0, 0), (0, 2)]
  expect paired([held(9, 10, "A")], bookings) == [(0, 0)]
}

test "a meeting doesn't take a second room from one with an equal claim" {
  twins = [held(9, 10, "A", "Oak", "1"), held(9, 10, "A", "Oak", "1")]
  expect paired(twins, twins) == [(0, 0), (1, 1)]
}

fn Pair.has_hour(self, hour: Int) -> Bool { @spans.any(span => span.has(hour * 3600)) }

test "an hour goes to one meeting, and isn't left over while one wants it" (
  wanted: List<Sketch>,
  booked: List<Sketch>,
) {
  (meetings, bookings) = (drawn(wanted), drawn(booked))
  pairs = pair_up(meetings, bookings, office())
  for hour in 0..7 {
    for b, booking in bookings {
      users = pairs.filter(pair => pair.booking == b and pair.has_hour(hour))
      expect users.size <= if booking.span.has(hour * 3600) { 1 } else { 0 }
      expect users.all(pair => meetings[pair.meeting].span.has(hour * 3600))
      if not users.is_empty() or not booking.span.has(hour * 3600) { continue }

      // The hour is left over, so no meeting that could be the booking's may miss it.
      for m, meeting in meetings {
        if not meeting.span.has(hour * 3600) { continue }
        rooms = pairs
          .filter(pair => pair.meeting == m and pair.has_hour(hour))
          .map(pair => bookings[pair.booking].label.place.text)
        (ours, theirs) = (meeting.label, booking.label)
        expect ours.uid == "" or ours.uid != theirs.uid
        expect ours.place.text == ""
          or ours.place.text != theirs.place.text
          or rooms.has(ours.place.text)
        expect ours.title == "" or ours.title != theirs.title or not rooms.is_empty()
      }
    }
  }
}

test "calendars with the same times pair off exactly" (all: List<Sketch>, keeps_names: Bool) {
  bookings = drawn(all)
  meetings = if keeps_names {
    bookings
  } else {
    drawn(all.reversed()
      .map(it => Sketch { ..it, title: :missing, place: :missing, uid: :missing }))
  }

  pairs = pair_up(meetings, bookings, office())
  for m, meeting in meetings {
    expect pairs.any(pair => pair.meeting == m and pair.spans == [meeting.span])
  }

  for b, booking in bookings {
    expect pairs.any(pair => pair.booking == b and pair.spans == [booking.span])
  }
}

expect hours(1, 9).without([hours(6, 7), hours(0, 2), hours(3, 5), hours(4, 5)])
  == [hours(2, 3), hours(5, 6), hours(7, 9)]

test "a booking goes to the meeting that it covers, and not to an earlier one that it overlaps" {
  interviews = [held(8, 11, "Interview"), held(10, 12, "Interview")]
  expect paired(interviews, [held(10, 13, "Interview", "Oak")]) == [(1, 0)]
}

test "a meeting takes the booking that covers it, and not an earlier one that overlaps it" {
  bookings = [held(8, 11, "Plan", "Oak"), held(9, 13, "Plan", "Elm")]
  expect paired([held(10, 12, "Plan")], bookings) == [(0, 1)]
}

test "a booking that shares only a place is a second room just if it adds a part of that place" {
  (oak, elm) = (held(9, 10, "Old", "Oak, London"), held(9, 10, "Old", "Elm, London"))
  expect paired([held(9, 10, "Visit", "London")], [oak, elm]) == [(0, 0)]

  bookings = ["Oak", "Elm", "Oak; Elm"].map(place => held(9, 10, "Ann", place))
  expect paired([held(9, 10, "Visit", "Oak; Elm")], bookings) == [(0, 0), (0, 1)]
}

test "a meeting that moves to an overlapping booking has one at a time" {
  bookings = [held(9, 12, "Alice", "Oak, London"), held(10, 14, "Bob", "Elm, London")]
  expect pair_up([held(9, 13, "Visit", "London")], bookings, office()).map(pair => pair.spans)
    == [[hours(9, 12)], [hours(12, 13)]]
}
