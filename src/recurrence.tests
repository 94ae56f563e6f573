import time { Date }

fn rule_of(text: Str) -> Rule {
  parse(Property { line: 7, name: "RRULE", parameters: Map(), value: text })
}

fn stamp(text: Str) -> Stamp { values.parse_stamp(text) else panic("that's a stamp") }

const always = Span { start: -1 << 40, end: 1 << 40 }

// The days on which a series repeats, in a zone that's four hours behind UTC.
fn dates(first: Str, rule: Str) -> Text {
  walls = rule_of(rule).repeats(stamp(first), always, wall => wall + 4 * 3600)
  walls.map(wall => "{Date.from_day_number(day_of(wall))}").join(" ")
}

test "examples from RFC 5545" {
  expect dates("19970902T090000", "FREQ=DAILY;INTERVAL=10;COUNT=3") == "1997-09-12 1997-09-22"
  expect dates("19970805T090000", "FREQ=WEEKLY;INTERVAL=2;COUNT=4;BYDAY=TU,SU;WKST=MO")
    == "1997-08-10 1997-08-19 1997-08-24"
  expect dates("19970805T090000", "FREQ=WEEKLY;INTERVAL=2;COUNT=4;BYDAY=TU,SU;WKST=SU")
    == "1997-08-17 1997-08-19 1997-08-31"
  expect dates("19970907T090000", "FREQ=MONTHLY;INTERVAL=2;COUNT=4;BYDAY=1SU,-1SU")
    == "1997-09-28 1997-11-02 1997-11-30"
  expect dates("19970928T090000", "FREQ=MONTHLY;BYMONTHDAY=-3;COUNT=3") == "1997-10-29 1997-11-28"
  expect dates("19970929T090000", "FREQ=MONTHLY;BYDAY=MO,TU,WE,TH,FR;BYSETPOS=-2;COUNT=3")
    == "1997-10-30 1997-11-27"
  expect dates("19970519T090000", "FREQ=YEARLY;BYDAY=20MO;COUNT=3") == "1998-05-18 1999-05-17"
  expect dates("19970101T090000", "FREQ=YEARLY;INTERVAL=3;COUNT=4;BYYEARDAY=1,100,200")
    == "1997-04-10 1997-07-19 2000-01-01"
  expect dates("19970610T090000", "FREQ=YEARLY;COUNT=3;BYMONTH=6,7") == "1997-07-10 1998-06-10"
}

test "a day that a month lacks is skipped, and isn't counted" {
  expect dates("20270131", "FREQ=MONTHLY;COUNT=3") == "2027-03-31 2027-05-31"
  expect dates("20240229", "FREQ=YEARLY;COUNT=2") == "2028-02-29"
  expect dates("20270101", "FREQ=YEARLY;BYMONTH=2;BYMONTHDAY=30") == ""
}

test "UNTIL is inclusive, as a date, a wall time or an instant" {
  first = "20270104T090000"
  expect dates(first, "FREQ=DAILY;UNTIL={each("20270105", "20270105T090000", "20270105T130000Z")}")
    == "2027-01-05"
  expect dates(first, "FREQ=DAILY;UNTIL=20270105T125959Z") == ""
}

test "a first occurrence that doesn't fit the rule still counts" {
  expect dates("20270104T090000", "FREQ=WEEKLY;BYDAY=WE;COUNT=2") == "2027-01-06"
}

test "a series may repeat within a day" {
  rule = rule_of("FREQ=DAILY;BYHOUR=14,9;BYMINUTE=30;COUNT=3")
  expect rule.repeats(stamp("19700101T093000"), always, wall => wall) == [52_200, 120_600]
}

test "a series stops where the calendar does" {
  expect dates("99991229", "FREQ=WEEKLY;BYDAY=FR,SA") == "9999-12-31"
  expect dates("20270101", "FREQ=WEEKLY;INTERVAL=9223372036854775807") == ""
}

test "a window only leaves out what's outside it" (frequency: Frequency, interval: u8, from: u8) {
  rule = rule_of("FREQ={frequency.name};INTERVAL={interval % 5 + 1};BYDAY=MO,SU;WKST=TH")
  first = stamp("19700107T090000")
  window = Span { start: Int(from) * 500_000, end: 150_000_000 }
  whole = rule.repeats(first, Span { ..window, start: 0 }, wall => wall)
  expect rule.repeats(first, window, wall => wall) == whole.filter(wall => window.has(wall))
}

test "a rule that can't be followed is refused" {
  part = each("INTERVAL=0", "COUNT=0", "BYWEEKNO=2", "BYDAY=1MO", "BYDAY=é", "BYMONTHDAY=0", "FREQ")
  expect rule_of("FREQ=WEEKLY;{part}") fails ics.Invalid { line: 7, .. }
  expect rule_of(each("FREQ=HOURLY", "COUNT=3")) fails ics.Invalid { line: 7, .. }
}

test "seconds may be listed, but a series of dates has no times" {
  rule = rule_of("FREQ=DAILY;BYHOUR=1;BYMINUTE=2;BYSECOND=30,5;COUNT=3")
  expect rule.repeats(stamp("19700101T010205"), always, wall => wall) == [3750, 90_125]
  expect rule.repeats(stamp("19700101"), always, wall => wall) == [86_400, 172_800]
}

expect dates("20270104", "FREQ=DAILY;X-NAME=1;COUNT=2;") == "2027-01-05"
