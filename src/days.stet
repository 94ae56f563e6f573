// Arithmetic on days. A day is counted from 1 January 1970, and a time in seconds from its start.
// An *instant* is such a time in UTC, and a *wall* time is one as a local clock shows it.
import time { Date }

pub type Day = time.DayNumber

pub const day_seconds = 86_400

// 31 December 9999, the last day that iCalendar can write.
pub const last_day: Day = 2_932_896

pub table Weekday | code: Str | title: Str {
  monday          | "MO"      | "Monday"
  tuesday         | "TU"      | "Tuesday"
  wednesday       | "WE"      | "Wednesday"
  thursday        | "TH"      | "Thursday"
  friday          | "FR"      | "Friday"
  saturday        | "SA"      | "Saturday"
  sunday          | "SU"      | "Sunday"
}

pub fn day_of(seconds: Int) -> Int { seconds.floor_div(day_seconds) }

pub fn midnight(day: Int) -> Int { day * day_seconds }

pub fn weekday_of(day: Int) -> Weekday { Weekday.all[(day + 3).floor_mod(7)] }

// Consecutive weeks have consecutive numbers.
pub fn week_of(day: Int, starts_on: Weekday = :monday) -> Int {
  (day + 3 - Int(starts_on)).floor_div(7)
}

pub fn first_day_of_week(week: Int, starts_on: Weekday) -> Int { week * 7 - 3 + Int(starts_on) }

// Months are counted from January of the year 0.
pub fn month_of(day: Day) -> Int {
  date = Date.from_day_number(day)
  date.year * 12 + date.month - 1
}

pub fn first_day_of_month(month: Int) -> Day {
  Date { year: month / 12, month: month % 12 + 1, day: 1 }.day_number()
}

pub fn month_length(month: Int) -> Int { time.days_in_month(month / 12, month % 12 + 1) }

// Where something comes in a run, such as a day in its month. The first is 1, and the last is -1.
pub data Position { from_start: Int, from_end: Int }

pub fn Position.new(index: Int, size: Int) -> Position {
  Position { from_start: index + 1, from_end: index - size }
}

pub fn Position.is_at(self, number: Int) -> Bool { number == @from_start or number == @from_end }

// For a day's position, where it comes among the days that have its weekday.
pub fn Position.among_weekdays(self) -> Position {
  Position { from_start: @from_start.ceil_div(7), from_end: @from_end.floor_div(7) }
}

pub fn position_in_month(day: Day) -> Position {
  date = Date.from_day_number(day)
  Position(date.day - 1, time.days_in_month(date.year, date.month))
}

pub fn position_in_year(day: Day) -> Position {
  date = Date.from_day_number(day)
  Position(date.day_of_year() - 1, 337 + time.days_in_month(date.year, 2))
}

test "weekdays, weeks and months agree with the library's dates" (day: Day) {
  date = Date.from_day_number(day)
  expect Int(weekday_of(day)) + 1 == date.weekday()
  expect first_day_of_week(week_of(day), :monday) == day - date.weekday() + 1
  expect first_day_of_month(month_of(day)) == date.with_day(1).day_number()
}

expect Date.from_day_number(last_day) == Date { year: 9999, month: 12, day: 31 }
