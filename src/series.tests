import time
import ./calendars
import ./ics { Invalid }
import ./samples { at }
import ./zones

const year = Span { start: at("20270101"), end: at("20280101") }

// Events are separated by " || ".
fn expand(lines: Str, window: Span = year, home: Str = "London") -> List<Occurrence> {
  blocks = lines.split_text(" || ").map(samples.event) + [samples.london(), samples.new_york()]
  block = ics.parse(samples.export(blocks))[0]
  var cache = zones.Cache()
  by_name = cache.zones_in(block)
  calendar = calendars.read(block, events.Clocks { by_name, home: by_name[home] })
  calendar.gatherings(window, Set()).map(it => it.occurrence).sorted_by(it => it.span.start)
}

// Each occurrence's start in UTC and its minutes, as in "03-26T09:00 60".
fn times(lines: Str, window: Span = year) -> Text {
  found = expand(lines, window)
  found
    .map(occurrence => {
      Span { start, end } = occurrence.span
      "{time.format(Moment.from_seconds(start))[5..16]} {(end - start) / 60}"
    })
    .join(", ")
}

const fridays = "DTSTART;TZID=London:20270319T090000 | DURATION:PT1H | RRULE:FREQ=WEEKLY;COUNT=3"

test "a series keeps its wall time when the clocks change" {
  expect times(fridays) == "03-19T09:00 60, 03-26T09:00 60, 04-02T08:00 60"
}

test "an exception may be written in any zone, in none, or as a date" {
  exception = each(
    ";TZID=London:20270402T090000",
    ";TZID=New York:20270402T040000",
    ":20270402T080000Z",
    ":20270402T090000",
    ";VALUE=DATE:20270402",
  )
  expect times("{fridays} | EXDATE{exception}") == "03-19T09:00 60, 03-26T09:00 60"
}

test "an exception at another time removes nothing" {
  expect times("{fridays} | EXDATE:20270402T090000Z") == times(fridays)
}

test "listed dates join the rule's, and count once" {
  listed = "RDATE:20270326T090000Z | RDATE;VALUE=DATE:20270601"
  periods = "RDATE;VALUE=PERIOD:20270701T100000Z/PT5M,20270702T100000Z/20270702T101000Z"
  expect times("{fridays} | {listed} | {periods}")
    == "{times(fridays)}, 06-01T08:00 60, 07-01T10:00 5, 07-02T10:00 10"
}

test "a day follows the wall clock, and 24 hours don't" {
  expect times("DTSTART;VALUE=DATE:20270328") == "03-28T00:00 1380"
  expect times("DTSTART:20270327T120000 | DURATION:P1D") == "03-27T12:00 1380"
  expect times("DTSTART:20270327T120000 | DURATION:PT24H") == "03-27T12:00 1440"
}

test "an all-day series may have exceptions at midnight" {
  exception = each(":20270602", ":20270601T230000Z", ":20270602T000000Z")
  expect times("DTSTART:20270601 | RRULE:FREQ=DAILY;COUNT=2 | EXDATE{exception}")
    == "05-31T23:00 1440"
}

test "an occurrence that only reaches into the window is included" {
  window = Span { start: at("20270110"), end: at("20270111") }
  expect times("DTSTART:20261228T090000Z | DURATION:P6D | RRULE:FREQ=WEEKLY", window)
    == "01-04T09:00 8640"
}

expect times("{fridays} | STATUS:CANCELLED") == ""

test "an event that can't be understood is refused" {
  expect times("SUMMARY:When?") fails Invalid { line: 2, reason: "VEVENT has no DTSTART" }
  expect times("DTSTART;TZID=Mars:20270101T090000") fails Invalid { line: 3, .. }
  line = each("DTEND:20270101T080000Z", "DTSTART:20270102", "EXRULE:FREQ=DAILY", "EXDATE:soon")
  expect times("DTSTART:20270101T090000Z | {line}") fails Invalid { line: 4, .. }
}

const review = "UID:r | SUMMARY:Review | LOCATION:Oak | {fridays}"
const second_review = "UID:r | RECURRENCE-ID:20270326T090000Z"

test "a moved occurrence keeps what it doesn't restate" {
  moved = "{second_review} | DTSTART:20270325T150000Z | LOCATION:Elm || {review}"
  expect times(moved) == "03-19T09:00 60, 03-25T15:00 60, 04-02T08:00 60"
  expect expand(moved).map(each => "{each.label.title} {each.label.place.text}")
    == ["Review Oak", "Review Elm", "Review Oak"]
}

test "an occurrence may move into the window, or out of it" {
  moved = "{review} || {second_review} | DTSTART:20271201T150000Z"
  expect times(moved, Span { start: at("20271201"), end: at("20271202") }) == "12-01T15:00 60"
  expect times(moved, Span { start: at("20270326"), end: at("20270327") }) == ""
}

test "one occurrence may be cancelled, or all from there on" {
  cancelled = "{review} || {second_review} | STATUS:CANCELLED"
  expect times(cancelled) == "03-19T09:00 60, 04-02T08:00 60"
  expect times(cancelled.replace("-ID", "-ID;RANGE=THISANDFUTURE")) == "03-19T09:00 60"
}

test "a change to this and later occurrences moves them by the wall clock" {
  range = second_review.replace("-ID", "-ID;RANGE=THISANDFUTURE")
  moved = "{review} || {range} | DTSTART;TZID=London:20270330T140000 | DURATION:PT30M"
  expect times(moved) == "03-19T09:00 60, 03-30T13:00 30, 04-06T13:00 30"
  expect times(moved, Span { start: at("20270406"), end: at("20270407") }) == "04-06T13:00 30"
}

expect times("{second_review} | DTSTART:20270325T150000Z | DURATION:PT1H") == "03-25T15:00 60"

test "of an event's versions, the latest counts, and a tie is refused" {
  shorter = review.replace("COUNT=3", "COUNT=1")
  expect times("{shorter} | SEQUENCE:1 || {review}") == "03-19T09:00 60"
  expect times("{review} || {review}") == times(review)
  expect times("{review} || {shorter}") fails Invalid { line: 10, .. }
  expect times("{review} || {shorter} || {review} | SEQUENCE:1") == times(review)
}

expect expand("{fridays} || {fridays}").size == 6

test "an all-day event ends before its DTEND, but lasts at least a day" {
  expect times("DTSTART:20270327 | DTEND:20270330") == "03-27T00:00 4260"
  expect times("DTSTART:20270105 | DTEND:{each("20270105", "20270106")}") == "01-05T00:00 1440"
  expect times("DTSTART:20270105 | DTEND:20270104") fails Invalid { line: 4, .. }
}

test "an end with no zone is in the start's" {
  expect times("DTSTART;TZID=New York:20270105T090000 | DTEND:20270105T100000") == "01-05T14:00 60"
}

test "an occurrence that's changed to a date takes the whole day" {
  expect times("{review} || {second_review} | DTSTART:20270325")
    == "03-19T09:00 60, 03-25T00:00 1440, 04-02T08:00 60"
}

test "a changed occurrence is only one, even if it repeats its series' rule" {
  moved = "{review} || {second_review} | DTSTART:20270325T150000Z"
  expect times("{moved} | RRULE:FREQ=WEEKLY;COUNT=3") == times(moved)
}

test "a length, a version or a range that can't be understood is refused" {
  line = each(
    "DURATION:1H",
    "RDATE:20270102T090000Z/PT",
    "SEQUENCE:two",
    "RECURRENCE-ID;RANGE=THISANDPRIOR:20270101T090000Z",
    "RECURRENCE-ID;RANGE=THISANDFUTURE:20270101T090000Z | RRULE:FREQ=DAILY",
  )
  expect times("DTSTART:20270101T090000Z | {line}") fails Invalid { line: 4, .. }
}

const course = "DTSTART;VALUE=DATE:20270405"

test "an all-day series whose end is written in UTC ends on that day" {
  expect expand("{course} | RRULE:FREQ=DAILY;UNTIL=20270409T000000Z", home: "New York").size == 5
  expect expand("{course} | RRULE:FREQ=DAILY;UNTIL=20270409T235959Z").size == 5
}

test "a period that's added to an all-day series keeps its times" {
  expect times("{course} | RDATE;VALUE=PERIOD:20270409T140000Z/PT2H")
    == "04-04T23:00 1440, 04-09T14:00 120"
}

test "an all-day series has the same days in any zone, however its end is written" {
  time_of_day = each("", "T000000", "T235959", "T000000Z", "T235959Z")

  // There's a series for each last day, whose UID is its number of days.
  var all = List<Text>(), counts = Map<Text, Int>()
  for count in 1..=360 {
    last = "{time.Date.from_day_number(samples.day("20270101") + count)}".replace("-", "")
    all.push("UID:{count} | DTSTART:20270102 | RRULE:FREQ=DAILY;UNTIL={last}{time_of_day}")
  }

  home = each("London", "New York", "UTC")
  for it in expand(all.join(" || "), home: home) { counts.increment(it.label.uid) }
  for count in 1..=360 { expect counts.get("{count}") == count }
}

test "a period has its own times, whatever kind of series it's added to" {
  start =
    each(":20270405", ":20270405T090000", ":20270405T090000Z", ";TZID=New York:20270405T090000")
  from = "20270409T{each("00", "14")}0000Z"
  span = Span { start: at(from), end: at("20270409T160000Z") }
  end = each("20270409T160000Z", "PT{span.end - span.start}S")
  expect expand("DTSTART{start} | RDATE;VALUE=PERIOD:{from}/{end}").last()?.span == span
}

test "a moved occurrence of several days keeps them all" {
  series = "UID:c | {course} | DTEND:20270408"
  expect times("{series} || UID:c | RECURRENCE-ID:20270405 | DTSTART:20270406")
    == "04-05T23:00 4320"
}

test "an occurrence that only changes its room keeps its time" {
  expect times("{review} || UID:r | RECURRENCE-ID:20270326 | LOCATION:Elm") == times(review)
}

test "a change that says nothing new changes nothing" {
  start =
    each(":20270405", ":20270405T090000", ":20270405T090000Z", ";TZID=New York:20270405T090000")
  length = each("PT1H", "P3D")
  series = "UID:c | SUMMARY:Course | LOCATION:Oak | DTSTART{start} | DURATION:{length}"
  change = "UID:c | RECURRENCE-ID{each(start, ":20270405", ":20270405T090000")}"
    + each("", " | DTSTART{start}")
    + each("", " | DURATION:{length}")
  expect expand("{series} || {change}") == expand(series)
}
