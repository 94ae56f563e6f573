// Dates, times and patterns in English.
import time { Date }
import ./cadences { Cadence, MonthDay }
import ./days { Day, day_of, day_seconds, midnight }
import ./schedules { Pattern }
import ./spans { Span }
import ./zones { Zone }

const month_names: [Str; 12] = [
  "January", "February", "March", "April", "May", "June",
  "July", "August", "September", "October", "November", "December",
]

// "a", "a and b", or "a, b and c".
pub fn list(items: [Text]) -> Text {
  if items.size < 2 { return items.join("") }
  "{items[..items.size - 1].join(", ")} and {items[items.size - 1]}"
}

// Of the dates in one year, only the last has the year.
pub fn dates(sorted: [Day]) -> Text {
  all = sorted.map(Date.from_day_number)
  var items = List<Text>()
  for at, it in all {
    year = if all.get(at + 1)?.year == it.year { "" } else { " {it.year}" }
    items.push("{it.day} {month_names[it.month - 1]}{year}")
  }

  list(items)
}

pub fn date(day: Day) -> Text { dates([day]) }

fn ordinal(number: Int) -> Text {
  if number == -1 { return "last" }
  suffix = match if number % 100 / 10 == 1 { 0 } else { number % 10 } {
    1 => "st"
    2 => "nd"
    3 => "rd"
    else => "th"
  }

  "{number}{suffix}"
}

fn every_nth(step: Int, unit: Str) -> Text {
  match step {
    1 => "every {unit}"
    2 => "every second {unit}"
    3 => "every third {unit}"
    else => "every {ordinal(step)} {unit}"
  }
}

fn month_day(which: MonthDay) -> Text {
  match which {
    :date(number) => "the {ordinal(number)} day"
    :weekday(nth, weekday) => "the {ordinal(nth)} {weekday.title}"
    :working_day(nth) => "the {ordinal(nth)} weekday"
  }
}

fn cadence(it: Cadence) -> Text {
  match it {
    :daily(step) => every_nth(step, "day")
    :weekly(step, weekdays) => {
      is_workweek = weekdays == cadences.working_days
      names = if is_workweek { "weekday" } else { list(weekdays.map(day => copy day.title)) }
      if step == 1 or weekdays.size == 1 {
        every_nth(step, names)
      } else {
        "every {names} of {every_nth(step, "week")}"
      }
    }
    :monthly(step, which) => "{month_day(which)} of {every_nth(step, "month")}"
  }
}

// Whether the pattern's cadence has no later day in the period.
fn lasts_until(it: Pattern, period_end: Day) -> Bool {
  for day in it.last + 1..=period_end {
    if it.cadence.has(it.first, day) { return false }
  }

  it.last <= period_end
}

// "Since" means up to the end of the period.
pub fn pattern(it: Pattern, period_end: Day) -> Text {
  range = if lasts_until(it, period_end) {
    "since {date(it.first)}"
  } else {
    "from {date(it.first)} to {date(it.last)}"
  }

  exceptions = if it.skipped.is_empty() { "" } else { ", except {dates(it.skipped)}" }
  "{cadence(it.cadence)} {range}{exceptions}"
}

// A near day is told by its distance, which is the same for each occurrence of a series.
fn other_day(other: Int, day: Day) -> Text {
  if other - day > 7 and Day.of(other) is some(far) { return date(far) }
  "{if other > day { "+" } else { "" }}{(other - day).with_noun("day", "days")}"
}

// A time on the clock, as seen from `day`. An end at midnight is 24:00 of the day before.
fn clock(zone: Zone, instant: Int, day: Day, is_end: Bool) -> Text {
  wall = zone.wall_of(instant)
  own_day = day_of(if is_end { wall - 1 } else { wall })
  seconds = wall - midnight(own_day)
  var text = "{(seconds / 3600).zero_pad(2)}:{(seconds / 60 % 60).zero_pad(2)}"
  if seconds % 60 != 0 { text += ":{(seconds % 60).zero_pad(2)}" }
  if own_day != day { text += " ({other_day(own_day, day)})" }
  if zone.instant_of(wall) != instant { text += " (after the clocks go back)" }
  text
}

pub fn times(zone: Zone, span: Span, day: Day) -> Text {
  "{clock(zone, span.start, day, is_end: false)}-{clock(zone, span.end, day, is_end: true)}"
}
