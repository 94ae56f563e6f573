// Condenses a list of days into a few patterns that stand for exactly those days.
import ./cadences { Cadence }
import ./days { Day }

// The days of a cadence from `first` to `last`, apart from the skipped ones.
pub data Pattern { cadence: Cadence, first: Day, last: Day, skipped: List<Day> }

// `others` are the days that fit no pattern.
pub data Schedule { patterns: List<Pattern>, others: List<Day> }

spec fn Pattern.has(self, day: Day) -> Bool {
  @first <= day <= @last and @cadence.has(@first, day) and not @skipped.has(day)
}

// How often a day comes up when the schedule is expanded.
pub spec fn Schedule.times(self, day: Day) -> Int {
  @patterns.count(pattern => pattern.has(day)) + @others.count_of(day)
}

// How many times each day still has to be told.
type Tally = Map<Day, Size>

fn times_in(tally: Tally, day: Day) -> Size { tally.get(day) else 0 }

// Returns false if the day isn't there.
fn take_one(edit tally: Tally, day: Day) -> Bool {
  times = times_in(tally, day)
  if times > 0 { tally[day] = times - 1 }
  times > 0
}

// Takes the cadence's days out of the tally, and skips those that aren't in it.
fn take_pattern(edit tally: Tally, cadence: Cadence, first: Day, last: Day) -> Pattern {
  claim every day: Day {
    times_in(tally, day) == times_in(old tally, day) - if result.has(day) { 1 } else { 0 }
  }

  var skipped = List<Day>()
  for day in first..last + 1 {
    invariant every it in skipped { it < day }
    invariant every it: Day {
      times_in(tally, it)
        == times_in(old tally, it)
          - if first <= it < day and cadence.has(first, it) and not skipped.has(it) { 1 } else { 0 }
    }

    if cadence.has(first, day) and not take_one(edit tally, day) { skipped.push(day) }
  }

  Pattern { cadence, first, last, skipped }
}

// A day may be given more than once, as when a room is booked twice over.
pub fn condense(all: [Day]) -> Schedule {
  claim every day: Day { result.times(day) == all.count_of(day) }

  sorted = all.sorted()
  var tally = Tally()
  for at, day in sorted {
    invariant every it: Day { times_in(tally, it) == sorted[..at].count_of(it) }

    tally[day] = times_in(tally, day) + 1
  }

  var patterns = List<Pattern>()
  for pass in cadences.Pass.all {
    invariant every it: Day {
      times_in(tally, it) + patterns.count(pattern => pattern.has(it)) == sorted.count_of(it)
    }

    for at, first in sorted {
      invariant every it: Day {
        times_in(tally, it) + patterns.count(pattern => pattern.has(it)) == sorted.count_of(it)
      }

      fit = cadences.propose(sorted[at..], pass, day => times_in(tally, day) > 0) else continue
      patterns.push(take_pattern(edit tally, fit.cadence, first, fit.last))
    }
  }

  patterns.sort_by(pattern => pattern.first)

  var others = List<Day>()
  for at, day in sorted {
    invariant every it: Day { times_in(tally, it) <= sorted[at..].count_of(it) }
    invariant every it: Day {
      times_in(tally, it) + patterns.count(pattern => pattern.has(it)) + others.count_of(it)
        == sorted.count_of(it)
    }

    if take_one(edit tally, day) { others.push(day) }
  }

  Schedule { patterns, others }
}
