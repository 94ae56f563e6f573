import zone as library
import ./samples { at }

fn zone_in(tables: Str, name: Str) -> Frozen<Zone> {
  var cache = Cache()
  cache.zones_in(ics.parse(samples.export([tables]))[0])[name]
}

test "every hour of four years agrees with the library's time zones" {
  (name, posix) =
    each(("London", "GMT0BST,M3.5.0/1,M10.5.0"), ("New York", "EST5EDT,M3.2.0,M11.1.0"))
  ours = zone_in(samples.london() + samples.new_york(), name)
  theirs = library.parse_posix(posix) else panic("that's a zone")
  for instant in at("20260101")..at("20300101") by 3600 {
    expect ours.wall_of(instant) - instant == theirs.offset_at(Moment.from_seconds(instant)).seconds
  }
}

test "a skipped or repeated time takes the offset from before the change" {
  zone = zone_in(samples.new_york(), "New York")
  expect zone.instant_of(at("20270314T023000")) == at("20270314T073000Z")
  expect zone.instant_of(at("20270314T030000")) == at("20270314T070000Z")
  expect zone.instant_of(at("20271107T013000")) == at("20271107T053000Z")
  expect zone.instant_of(at("20271107T020000")) == at("20271107T070000Z")
}

const listed = """
  BEGIN:VTIMEZONE
  TZID:Island
  BEGIN:DAYLIGHT
  DTSTART:20250401T000000
  RDATE:20260410T000000,20270420T000000
  TZOFFSETFROM:+1030
  TZOFFSETTO:+1100
  END:DAYLIGHT
  BEGIN:STANDARD
  DTSTART:20251001T000000
  RRULE:FREQ=YEARLY;UNTIL=20260930T130000Z
  TZOFFSETFROM:+1100
  TZOFFSETTO:+1030
  END:STANDARD
  END:VTIMEZONE

  """

test "a table may list its changes, and its rules may end" {
  zone = zone_in(listed, "Island")
  expect zone.wall_of(at("20200601")) == at("20200601T103000")
  expect zone.wall_of(at("20260405")) == at("20260405T103000")
  expect zone.wall_of(at("20260415")) == at("20260415T110000")
  expect zone.wall_of(at("20261201")) == at("20261201T103000")
  expect zone.wall_of(at("20271201")) == at("20271201T110000")
}

test "a damaged or contradicted table is refused" {
  expect zone_in(listed.replace("+1100", "11"), "Island") fails Invalid { line: 8, .. }
  expect zone_in(listed.replace("YEARLY", "DAILY"), "Island") fails Invalid { line: 12, .. }
  expect zone_in(listed + listed.replace("0420", "0421"), "Island") fails Invalid { line: 17, .. }
  expect zone_in(listed + listed, "Island").name == "Island"
}

test "a table may give a change's time in UTC" {
  zone = zone_in(listed.replace("20270420T000000", "20270420T000000Z"), "Island")
  expect zone.wall_of(at("20270419T235959Z")) == at("20270420T102959")
  expect zone.wall_of(at("20270420T000000Z")) == at("20270420T110000")
}

expect zone_in("BEGIN:VTIMEZONE\nTZID:A\nEND:VTIMEZONE\n", "A") fails Invalid { line: 2, .. }
