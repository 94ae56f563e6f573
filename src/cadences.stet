// The ways in which a finding can repeat, and a search for the one that fits some days best. The
// search only makes a report shorter or longer. schedules.stet keeps it exact whatever is proposed.
import ./days { Day, Weekday, month_of, position_in_month, week_of, weekday_of }

pub type Step = Int where it >= 1

// A number of -1 means the last.
pub type MonthDay = date(Int) | weekday(Int, Weekday) | working_day(Int)

// Steps are counted from a first day, or from its week or month. Weeks start on Monday.
pub type Cadence = daily(Step) | weekly(Step, List<Weekday>) | monthly(Step, MonthDay)

pub const working_days: List<Weekday> = [:monday, :tuesday, :wednesday, :thursday, :friday]

fn is_working_day(day: Int) -> Bool { working_days.has(weekday_of(day)) }

fn MonthDay.has(self, day: Day) -> Bool {
  position = position_in_month(day)
  match self {
    :date(number) => position.is_at(number)
    :weekday(nth, weekday) => weekday_of(day) == weekday and position.among_weekdays().is_at(nth)
    :working_day(nth) => {
      before = count_working_days(day - position.from_start + 1, day)
      after = count_working_days(day + 1, day - position.from_end)
      is_working_day(day) and days.Position(before, before + 1 + after).is_at(nth)
    }
  }
}

fn count_working_days(from: Int, until: Int) -> Int {
  var count = 0
  for day in from..until {
    if is_working_day(day) { count += 1 }
  }

  count
}

pub fn Cadence.has(self, first: Day, day: Day) -> Bool {
  match self {
    :daily(step) => (day - first) % step == 0
    :weekly(step, weekdays) =>
      (week_of(day) - week_of(first)) % step == 0 and weekdays.has(weekday_of(day))
    :monthly(step, which) => (month_of(day) - month_of(first)) % step == 0 and which.has(day)
  }
}

// The steps that would lead from the first number to one of the next few, up to `longest`.
fn steps_among(numbers: [Int], longest: Int) -> List<Step> {
  var steps: List<Step> = [1]
  for number in numbers {
    if 1 <= number - numbers[0] <= longest and steps.size < 5 {
      steps.push_unique(number - numbers[0])
    }
  }

  steps
}

// Each set of the days' weekdays that has the first day's, smallest first.
fn weekday_sets(upcoming: [Day]) -> List<List<Weekday>> {
  var sets: List<List<Weekday>> = [[]]
  for weekday in Weekday.all {
    if not upcoming.any(day => weekday_of(day) == weekday) { continue }
    with_it = sets.map(set => set + [weekday])
    sets = if weekday == weekday_of(upcoming[0]) { with_it } else { sets + with_it }
  }

  sets.sorted_by(set => set.size)
}

// The cadences worth trying from the first of these days. Of two that fit equally well, the earlier
// one is more likely to be what was meant.
fn candidates(upcoming: [Day]) -> List<Cadence> {
  first = upcoming[0]
  position = position_in_month(first)
  nth = position.among_weekdays().from_start
  month_days: List<MonthDay> = [
    :weekday(if nth == 5 { -1 } else { nth }, weekday_of(first)),  // A fifth is meant as the last.
    :weekday(-1, weekday_of(first)),
    :date(position.from_start),
    :date(-1),
    :working_day(1),
    :working_day(-1),
  ]

  var all: List<Cadence> = [:daily(1)]
  for step in steps_among(upcoming.map(month_of), 24) {
    for which in month_days.filter(which => which.has(first)) { all.push(:monthly(step, which)) }
  }

  same_weekday = upcoming.filter(day => weekday_of(day) == weekday_of(first))
  for step in steps_among(same_weekday.map(day => week_of(day)), 26) {
    for weekdays in weekday_sets(upcoming) { all.push(:weekly(step, weekdays)) }
  }

  for step in steps_among(upcoming.map(day => Int(day)), 45) { all.push_unique(:daily(step)) }
  all
}

// A fit scores these points for each day that it explains, and loses twice that for an exception.
const day_points = 2
const exception_cost = 2 * day_points

// Once the score has dropped this far, what follows reads better as a pattern of its own.
const longest_drop = 5 * exception_cost

// The first pass charges for each wanted day that a cadence steps over. Otherwise a stray day could
// start a sparse pattern that picks holes in a dense one. The second finds those that interleave.
pub table Pass | step_over_cost: Int {
  dense        | 1
  sparse       | 0
}

pub data Fit { cadence: Cadence, last: Day, score: Int }

fn best_fit_of(
  cadence: Cadence,
  first: Day,
  end: Day,
  pass: Pass,
  is_wanted: fn(Day) -> Bool,
) -> Fit {
  var best = Fit { cadence, last: first, score: 0 }, score = 0
  for day in first..=end {
    if cadence.has(first, day) {
      score += if is_wanted(day) { day_points } else { -exception_cost }
    } else if is_wanted(day) {
      score -= pass.step_over_cost
    }

    if score > best.score {
      best.score = score
      best.last = day
    }

    if score < best.score - longest_drop { break }
  }

  best
}

// Fewer days than this are a coincidence, and are better listed.
fn Cadence.fewest_days(self) -> Int {
  match self {
    :daily(step) => if step == 1 { 3 } else { 4 }
    :weekly(_, weekdays) => if weekdays == working_days { 3 } else { max(3, 2 * weekdays.size) }
    :monthly(_, _) => 3
  }
}

// The cadence that best explains the wanted days, from the first of `sorted` on.
pub fn propose(sorted: [Day], pass: Pass, is_wanted: fn(Day) -> Bool) -> Fit? {
  if sorted.size < 3 or not is_wanted(sorted[0]) { return none }
  upcoming = sorted.first_items(30).filter(is_wanted)
  candidates(upcoming)
    .map(cadence => best_fit_of(cadence, sorted[0], sorted[sorted.size - 1], pass, is_wanted))
    .filter(fit => fit.score >= fit.cadence.fewest_days() * day_points)
    .min_by(fit => -fit.score)
}
