import ./expansions
import ./offices { march, office_of }
import ./samples

// The rooms of each booking in March 2027, in order. Each calendar has a name and one booking.
fn rooms_among(calendars: [(Str, Text)], file: Str = "4 Oak\n4 Elm\n4 Ash") -> List<Text> {
  text = calendars.map(((name, event)) => samples.named(name, [event])).join("")
    + samples.empty_rooms(["Oak", "Elm", "Ash"]).join("")
  both = office_of(samples.unnamed([]), [text])
  all = expansions.expand(both, march)
  listed = rooms.read(file, both)
  directory = Directory(listed, both.booking_places(), all.diaries)
  all.bookings.map(it => directory.rooms_of(it).map(at => listed[at].name.text).join(" + "))
}

fn held(place: Str, uid: Str = "a", title: Str = "Talk") -> Text {
  "UID:{uid} | SUMMARY:{title} | LOCATION:{place} | DTSTART:20270309T100000Z | DURATION:PT1H"
}

test "a booking has the rooms of its place and of its calendar, in the file's order" {
  expect rooms_among([("Elm", held("ash; tea; OAK"))]) == ["Oak + Elm + Ash"]
  expect rooms_among([("Elm, Floor 2", held(each("", "Elm", "Upstairs")))]) == ["Elm"]
  expect rooms_among([("", held(each("", "Upstairs")))]) == [""]
}

test "a name has every room that matches it" {
  file = "4 Yew, Floor 2\n4 Oak\n4 Fir, Floor 2"
  expect rooms_among([("Floor 2", held("Upstairs"))], file) == ["Yew, Floor 2 + Fir, Floor 2"]
}

test "a booking has the room of each calendar with a copy of it, and of no other" {
  calendars: List<(Str, Text)> = [
    ("Oak", held("Upstairs")),
    ("Elm", held("UPSTAIRS", title: "Busy")),
    ("Ash", held("Upstairs", "b")),
  ]
  expect rooms_among(calendars) == ["Oak + Elm", "Ash"]
  expect rooms_among([("Oak", held("")), ("Elm", held(""))]) == ["Elm", "Oak"]
}

test "a calendar whose room declined a booking doesn't have it" {
  declined = "{held("Upstairs")} | {samples.attendee("ROOM", "Elm", "DECLINED")}"
  expect rooms_among([("Oak", declined), ("Elm", declined)]) == ["Oak"]
}

test "a joined booking has the rooms of all its calendars, with or without UIDs" {
  // These rooms match their calendars' names, and not the place.
  file = "4 Oak, Floor 1\n4 Elm, Floor 2\n4 Ash"
  (first, second) = (held("Oak, Elm", each("", "o")), held("Elm; Oak", each("", "e")))
  expect rooms_among([("Oak", first), ("Elm", second)], file) == ["Oak, Floor 1 + Elm, Floor 2"]

  copied = held("Elm; Oak", "e")
  expect rooms_among([("Oak", first), ("Elm", copied), ("Ash", copied)], file)
    == ["Oak, Floor 1 + Elm, Floor 2 + Ash"]
}

test "bookings with no UID that look alike each have all their calendars' rooms" {
  calendars: List<(Str, Text)> = [
    ("Oak", held("Upstairs", "")),
    ("Elm", held("Upstairs", "")),
    ("Ash", held("Upstairs", "", "Party")),
  ]
  expect rooms_among(calendars) == ["Ash", "Oak + Elm", "Oak + Elm"]
}
