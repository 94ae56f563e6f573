// Condenses a list of days into a few patterns that stand for exactly those days.
import ./cadences { Cadence }
import ./days { Day }

// The days of a cadence from `first` to `last`, apart from the skipped ones.
pub data Pattern { cadence: Cadence, first: Day, last: Day, skipped: List<Day> }

// `others` are the days that fit no pattern.
pub data Schedule { patterns: List<Pattern>, others: List<Day> }

// How many times each day still has to be told.
type Tally = Map<Day, Size>

fn times_in(tally: Tally, day: Day) -> Size { tally.get(day) else 0 }

// Returns false if the day isn't there.
fn take_one(edit tally: Tally, day: Day) -> Bool {
  times = times_in(tally, day)
  if times > 0 { tally[day] = times - 1 }
  times > 0
}

// Takes the cadence's days out of the tally, and skips those that aren't in it.
fn take_pattern(edit tally: Tally, cadence: Cadence, first: Day, last: Day) -> Pattern {
  var skipped = List<Day>()
  for day in first..last + 1 {
    if cadence.has(first, day) and not take_one(edit tally, day) { skipped.push(day) }
  }

  Pattern { cadence, first, last, skipped }
}

// A day may be given more than once, as when a room is booked twice over.
pub fn condense(all: [Day]) -> Schedule {
  sorted = all.sorted()
  var tally = Tally()
  for day in sorted { tally[day] = times_in(tally, day) + 1 }

  var patterns = List<Pattern>()
  for pass in cadences.Pass.all {
    for at, first in sorted {
      fit = cadences.propose(sorted[at..], pass, day => times_in(tally, day) > 0) else continue
      patterns.push(take_pattern(edit tally, fit.cadence, first, fit.last))
    }
  }

  patterns.sort_by(pattern => pattern.first)

  var others = List<Day>()
  for day in sorted {
    if take_one(edit tally, day) { others.push(day) }
  }

  Schedule { patterns, others }
}
