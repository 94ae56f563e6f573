// Repeat rules (RRULE, in RFC 5545, section 3.3.10). They work in wall time.
import ./days { Day, Position, Weekday, day_of, day_seconds, midnight }
import ./ics { Property }
import ./spans { Span }
import ./values { Stamp }

pub type Frequency = daily | weekly | monthly | yearly
type Positive = Int where it >= 1

// TU is every Tuesday, and -1TU is the last one of the month or the year.
data NthWeekday { weekday: Weekday, nth: Int? = none }

// An empty list sets no condition.
pub type Rule {
  pub readonly frequency: Frequency,
  interval: Positive = 1,
  count: Positive? = none,
  until: Stamp? = none,
  week_start: Weekday = :monday,
  months: List<Int> = [],
  year_days: List<Int> = [],
  month_days: List<Int> = [],
  weekdays: List<NthWeekday> = [],
  hours: List<Int> = [],
  minutes: List<Int> = [],
  seconds: List<Int> = [],
  positions: List<Int> = [],
}

fn parse_positive(text: Str) -> Positive? { Positive.of(try text.to_int()) }

fn parse_weekday(text: Str) -> Weekday? { Weekday.all.first_where(day => day.code == text) }

// A range with negative numbers counts from either end, so it has no zero.
fn parse_number(text: Str, low: Int, high: Int) -> Int? {
  number = try text.to_int()
  if low <= number <= high and (low >= 0 or number != 0) { number } else { none }
}

fn parse_numbers(text: Str, low: Int, high: Int) -> List<Int>? {
  var numbers = List<Int>()
  for item in text.split(',') {
    numbers.push_unique(try parse_number(item.trim(), low, high))
  }

  numbers.sorted()
}

fn parse_weekdays(text: Str) -> List<NthWeekday>? {
  var weekdays = List<NthWeekday>()
  for item in text.split(',') {
    code = item.trim().last_bytes(2)
    number = item.trim().trim_suffix(code)
    nth: Int? = if number.is_empty() { none } else { try parse_number(number, -53, 53) }
    weekdays.push(NthWeekday { weekday: try parse_weekday(code), nth })
  }

  weekdays
}

// Returns none if the part is malformed or unknown.
fn Rule.with_part(take self, name: Str, value: Str) -> Rule? {
  match name {
    "FREQ" => @frequency = try Frequency.from_name(value.lower_ascii())
    "INTERVAL" => @interval = try parse_positive(value)
    "COUNT" => @count = try parse_positive(value)
    "UNTIL" => @until = try values.parse_stamp(value)
    "WKST" => @week_start = try parse_weekday(value)
    "BYMONTH" => @months = try parse_numbers(value, 1, 12)
    "BYYEARDAY" => @year_days = try parse_numbers(value, -366, 366)
    "BYMONTHDAY" => @month_days = try parse_numbers(value, -31, 31)
    "BYDAY" => @weekdays = try parse_weekdays(value)
    "BYHOUR" => @hours = try parse_numbers(value, 0, 23)
    "BYMINUTE" => @minutes = try parse_numbers(value, 0, 59)
    "BYSECOND" => @seconds = try parse_numbers(value, 0, 59)
    "BYSETPOS" => @positions = try parse_numbers(value, -366, 366)
    else => return none
  }

  self
}

pub fn parse(property: Property) -> Rule {
  var rule = Rule { frequency: :daily }, seen = Set<Text>()
  text = property.value.upper_ascii()
  for part in text.split(';') {
    if part.is_empty() or part.starts_with("X-") { continue }
    (name, value) = part.cut('=')
    if not seen.add(name) { fail property.invalid("has {name} twice") }
    rule = rule.with_part(name, value else "")
      else fail property.invalid("has {part}, which is malformed or not supported")
  }

  if not seen.has("FREQ") { fail property.invalid("has no FREQ") }
  if rule.frequency is :daily | :weekly and rule.weekdays.any(day => day.nth is not none) {
    fail property.invalid("numbers a weekday, which needs FREQ=MONTHLY or FREQ=YEARLY")
  }

  rule
}

// Whether the two have the same parts. Only the weekdays are kept in the order that they're
// written.
pub fn Rule.is_same_as(self, other: Rule) -> Bool {
  Set.of(@weekdays) == Set.of(other.weekdays) and Rule { ..self, weekdays: other.weekdays } == other
}

// Whatever a rule leaves unsaid is taken from the series' first occurrence.
fn Rule.completed(take self, first: Stamp) -> Rule {
  day = day_of(first.wall)
  if @weekdays.is_empty() and @month_days.is_empty() and @year_days.is_empty() {
    if @frequency is :weekly { @weekdays = [NthWeekday { weekday: days.weekday_of(day) }] }
    if @frequency is :monthly | :yearly { @month_days = [days.position_in_month(day).from_start] }
    if @frequency is :yearly and @months.is_empty() { @months = [days.month_of(day) % 12 + 1] }
  }

  time = first.wall - midnight(day)
  if @hours.is_empty() or first.anchor is :date { @hours = [time / 3600] }
  if @minutes.is_empty() or first.anchor is :date { @minutes = [time / 60 % 60] }
  if @seconds.is_empty() or first.anchor is :date { @seconds = [time % 60] }

  // Some programs write an all-day series' last day as its first or last second in UTC.
  if first.anchor is :date and @until is some(until) {
    wall = midnight(day_of(until.wall))
    if until.wall == wall or until.wall == wall + day_seconds - 1 {
      @until = Stamp { wall, anchor: :date }
    }
  }

  self
}

// A cycle is the day, week, month or year that the rule repeats by. They're numbered in order.
fn Rule.cycle_of(self, day: Day) -> Int {
  match @frequency {
    :daily => day
    :weekly => days.week_of(day, @week_start)
    :monthly => days.month_of(day)
    :yearly => days.month_of(day) / 12
  }
}

fn Rule.allows_month(self, month: Int) -> Bool { @months.is_empty() or @months.has(month % 12 + 1) }

fn Rule.allows_weekday(self, day: Day, wanted: NthWeekday) -> Bool {
  if wanted.weekday != days.weekday_of(day) { return false }
  nth = wanted.nth else return true
  is_by_year = @frequency is :yearly and @months.is_empty()
  position = if is_by_year { days.position_in_year(day) } else { days.position_in_month(day) }
  position.among_weekdays().is_at(nth)
}

fn Rule.allows(self, day: Day) -> Bool {
  (@weekdays.is_empty() or @weekdays.any(wanted => @allows_weekday(day, wanted)))
    and (@month_days.is_empty() or @month_days.any(n => days.position_in_month(day).is_at(n)))
    and (@year_days.is_empty() or @year_days.any(n => days.position_in_year(day).is_at(n)))
    and @allows_month(days.month_of(day))
}

// The calendar's last week is cut short, so not every number in a run need be a day.
fn Rule.allowed_among(self, first: Int, size: Int) -> List<Day> {
  var allowed = List<Day>()
  for number in first..first + size {
    if Day.of(number) is some(day) and @allows(day) { allowed.push(day) }
  }

  allowed
}

fn Rule.days_in_month(self, month: Int) -> List<Day> {
  if not @allows_month(month) { return [] }
  @allowed_among(days.first_day_of_month(month), days.month_length(month))
}

fn Rule.starts_in_cycle(self, cycle: Int, times: [Int]) -> List<Int> {
  allowed = match @frequency {
    :daily => @allowed_among(cycle, 1)
    :weekly => @allowed_among(days.first_day_of_week(cycle, @week_start), 7)
    :monthly => @days_in_month(cycle)
    :yearly => List.filled_by(12, month => @days_in_month(cycle * 12 + month)).flatten()
  }

  all = allowed.flat_map(day => times.map(time => midnight(day) + time))
  if @positions.is_empty() { return all }
  var chosen = List<Int>()
  for index, start in all {
    if @positions.any(number => Position(index, all.size).is_at(number)) { chosen.push(start) }
  }

  chosen
}

fn Rule.is_over(self, wall: Int, instant_of: fn(Int) -> Int) -> Bool {
  until = @until else return false
  match until.anchor {
    :date => wall >= until.wall + day_seconds
    :utc => instant_of(wall) > until.wall
    :floating | :zoned(_) => wall > until.wall
  }
}

// The wall times in `window` at which the series repeats, in order. `first` isn't among them, but
// it counts toward COUNT even if it doesn't fit the rule.
pub fn Rule.repeats(self, first: Stamp, window: Span, instant_of: fn(Int) -> Int) -> List<Int> {
  first_day = day_of(first.wall)
  from_day = max(first_day, day_of(window.start))
  to_day = min(days.last_day, day_of(window.end))
  if from_day > to_day { return [] }

  rule = @completed(first)
  times = rule.hours.flat_map(hour => {
    rule.minutes.flat_map(minute => rule.seconds.map(second => hour * 3600 + minute * 60 + second))
  })

  // Only a count depends on the cycles before the window.
  var first_cycle = @cycle_of(first_day)
  if @count is none {
    first_cycle += (@cycle_of(from_day) - first_cycle) / @interval * @interval
  }

  var repeats = List<Int>(), total = 1
  for step in 0..=(@cycle_of(to_day) - first_cycle) / @interval {
    for wall in rule.starts_in_cycle(first_cycle + step * @interval, times) {
      if wall <= first.wall { continue }
      if @count == total or rule.is_over(wall, instant_of) { return repeats }
      total += 1
      if window.has(wall) { repeats.push(wall) }
    }
  }

  repeats
}
