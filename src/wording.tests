import ./ics
import ./samples { at }

fn on(text: Str) -> Day { Day(samples.day(text)) }

expect dates([on("20270406"), on("20271201"), on("20280103")])
  == "6 April, 1 December 2027 and 3 January 2028"

expect [1, 2, 3, 4, 11, 12, 13, 21, 31].map(ordinal).join(" ")
  == "1st 2nd 3rd 4th 11th 12th 13th 21st 31st"

test "each kind of cadence has its words" {
  expect cadence(:daily(1)) == "every day"
  expect cadence(:daily(10)) == "every 10th day"
  expect cadence(:weekly(1, cadences.working_days)) == "every weekday"
  expect cadence(:weekly(2, [:tuesday])) == "every second Tuesday"
  expect cadence(:weekly(3, [:monday, :friday])) == "every Monday and Friday of every third week"
  expect cadence(:monthly(1, :weekday(2, :tuesday))) == "the 2nd Tuesday of every month"
  expect cadence(:monthly(3, :date(-1))) == "the last day of every third month"
  expect cadence(:monthly(1, :working_day(1))) == "the 1st weekday of every month"
}

test "a pattern only says since if it lasts to the end of the period" {
  it = Pattern {
    cadence: :weekly(2, [:tuesday]),
    first: on("20270309"),
    last: on("20270420"),
    skipped: [on("20270406")],
  }

  expect pattern(it, on("20270503"))
    == "every second Tuesday since 9 March 2027, except 6 April 2027"
  expect pattern(it, on("20270504"))
    == "every second Tuesday from 9 March 2027 to 20 April 2027, except 6 April 2027"
}

fn in_london(start: Str, end: Str) -> Text {
  var cache = zones.Cache()
  zone = cache.zones_in(ics.parse(samples.export([samples.london()]))[0])["London"]
  times(zone, Span { start: at(start), end: at(end) }, day_of(zone.wall_of(at(start))))
}

test "times name their instants exactly" {
  expect in_london("20270601T090000Z", "20270601T100005Z") == "10:00-11:00:05"
  expect in_london("20270531T230000Z", "20270601T230000Z") == "00:00-24:00"
  expect in_london("20270101T220000Z", "20270103T010000Z") == "22:00-01:00 (+2 days)"
  expect in_london("20270101T220000Z", "20270203T010000Z") == "22:00-01:00 (3 February 2027)"
  expect in_london("20271031T003000Z", "20271031T013000Z")
    == "01:30-01:30 (after the clocks go back)"
}
