import server/scenarios
import ./expansions
import ./command { found, roomcheck, with_tool }
import ./offices { march, office_of }
import ./samples { attendee, empty_rooms, named, on, people }

// The size of each meeting in March 2027, in order. Each list of events is a VCALENDAR.
fn sizes_in(calendars: [List<Text>]) -> List<Int> {
  both = office_of(calendars.map(events => samples.unnamed(events)).join(""))
  all = expansions.expand(both, march)
  of(all.meetings, all.gatherings).map(count => Int(count))
}

const once = "DTSTART:20270301T100000Z | DURATION:PT1H"
const daily = "UID:p | {once} | RRULE:FREQ=DAILY;COUNT=3"
const change = "UID:p | RECURRENCE-ID:20270302T100000Z | DURATION:PT2H"

fn with_people(event: Str, count: Int) -> Text { "{event}{people(count)}" }

test "rooms, resources and those who declined don't count" {
  others = [
    attendee("room", "Oak", "ACCEPTED"),
    attendee("RESOURCE", "", "ACCEPTED"),
    attendee("INDIVIDUAL", "Pat", "Declined"),
    "ORGANIZER:mailto:boss@example.com",
    "BEGIN:VALARM | ATTENDEE:mailto:reminded@example.com | END:VALARM",
  ]

  unsure = attendee("INDIVIDUAL", "Sam", "TENTATIVE")
  expect sizes_in([["{with_people(once, 2)} | {unsure} | {others.join(" | ")}"]]) == [3]
}

test "a change that lists only a room has nobody" {
  only_room = "{change} | {attendee("ROOM", "Oak", "ACCEPTED")}"
  expect sizes_in([[with_people(daily, 4), only_room]]) == [4, 0, 4]
}

test "a change to this and later occurrences changes their sizes" {
  later = change.replace("-ID", "-ID;RANGE=THISANDFUTURE")
  expect sizes_in([[with_people(daily, 4), with_people(later, 2)]]) == [4, 2, 2]
  expect sizes_in([[with_people(daily, 4), later]]) == [4, 4, 4]
}

test "an older version doesn't count" {
  expect sizes_in([[with_people(daily, 4), with_people("{daily} | SEQUENCE:1", 2)]]) == [2, 2, 2]
}

test "the largest copy counts, whatever its title" {
  copies: List<List<Text>> = [[with_people(daily, 2)], [with_people("{daily} | SUMMARY:Busy", 5)]]
  expect sizes_in(each(copies, copies.reversed())) == [5, 5, 5]
}

test "meetings that only look alike each keep their size" {
  expect sizes_in([[with_people(once, 2), with_people(once, 5)]]) == [5, 2]
  expect sizes_in([[with_people("UID:a | {once}", 2), with_people("UID:b | {once}", 5)]]) == [2, 5]
}

type Count = Int where 0 <= it <= 4
type Versions = List<Count> where 1 <= it.size <= 3

// Where a change is. An older one stands beside the series' own, and comes after it.
type Layout = together | apart | older

test "the largest tied version counts, and one with no attendees has the series'" (
  of_series: Versions,
  of_change: Versions,
  layout: Layout,
) {
  wholes = of_series.map(count => with_people(daily, count))
  changes = of_change.map(count => with_people(change, count))
  whole = of_series.max() else 0
  changed = of_change.map(count => if count == 0 { whole } else { count }).max() else 0
  match layout {
    :together => expect sizes_in([wholes + changes]) == [whole, changed, whole]
    :apart => expect sizes_in([changes, wholes]) == [whole, changed, whole]
    :older => expect sizes_in([wholes + [change.replace("PT2H", "PT1H")], changes])
      == [whole, whole, changed, whole]
  }
}

test "an offer goes by the largest copy, even a skipped one, and by each look-alike"
    with scenarios {
  with_tool(() => {
    meetings = named("Bob", ["UID:s | SUMMARY:Busy | {on(2)}{people(6)}"]) + named("Alice", [
      "UID:s | SUMMARY:Sales | {on(2)}{people(2)}",
      "SUMMARY:Interview | {on(3)}{people(2)}",
      "SUMMARY:Interview | {on(3)}{people(9)}",
    ])
    exports = empty_rooms(["Oak", "Elm"])
    expect roomcheck(meetings, exports, "--skip Busy --list", rooms: "4 Elm\n8 Oak\n") == found([
      `2027-03-02 book "Sales", 10:00-11:00; take Oak`,
      `2027-03-03 book "Interview", 10:00-11:00; no room is free`,
      `2027-03-03 book "Interview", 10:00-11:00; take Elm`,
    ])
  })
}
