import ./samples { day }

fn every_nth(first: Str, step: Int, count: Int) -> List<Day> {
  List.filled_by(count, index => Day(day(first) + index * step))
}

fn dates(texts: Str) -> List<Day> { texts.words().map(text => Day(day(text))) }

fn cadences_of(all: [Day]) -> List<Cadence> { condense(all).patterns.map(it => it.cadence) }

test "a fortnightly series with a holiday and a stray day is one pattern" {
  (holiday, stray) = (Day(day("20270406")), Day(day("20270305")))
  tuesdays = every_nth("20270309", 14, 10)
  pattern = Pattern {
    cadence: :weekly(2, [:tuesday]),
    first: tuesdays[0],
    last: tuesdays[9],
    skipped: [holiday],
  }

  expect condense(tuesdays.filter(it => it != holiday) + [stray])
    == Schedule { patterns: [pattern], others: [stray] }
}

test "each kind of cadence is recognized" {
  expect cadences_of(every_nth("20270101", 1, 9)) == [:daily(1)]
  expect cadences_of(every_nth("20270101", 10, 9)) == [:daily(10)]
  expect cadences_of(every_nth("20270101", 28, 9)) == [:weekly(4, [:friday])]
  expect cadences_of(every_nth("20270104", 7, 9) + every_nth("20270107", 7, 9))
    == [:weekly(1, [:monday, :thursday])]
  expect cadences_of(dates("20270112 20270209 20270309 20270413"))
    == [:monthly(1, :weekday(2, :tuesday))]
  expect cadences_of(dates("20270129 20270430 20270730 20271029"))
    == [:monthly(3, :weekday(-1, :friday))]
  expect cadences_of(dates("20270115 20280115 20290115")) == [:monthly(12, :date(15))]
  expect cadences_of(dates("20270131 20270228 20270331")) == [:monthly(1, :date(-1))]
  expect cadences_of(dates("20270129 20270226 20270331")) == [:monthly(1, :working_day(-1))]
  expect cadences_of(dates("20270401 20270503 20270601")) == [:monthly(1, :working_day(1))]
}

test "a long break, a change of pace or a double booking makes two patterns" {
  mondays = every_nth("20270104", 7, 10)
  weekly = Cadence.weekly(1, [:monday])
  expect cadences_of(mondays + every_nth("20270906", 7, 10)) == [weekly, weekly]
  expect cadences_of(mondays + every_nth("20270322", 14, 10)) == [weekly, :weekly(2, [:monday])]
  expect cadences_of(mondays + mondays) == [weekly, weekly]
}

test "a stray day doesn't pick holes in a daily pattern" {
  stray = dates("20280311")
  schedule = condense(stray + every_nth("20280411", 1, 80))
  expect schedule.patterns.map(it => it.cadence) == [:daily(1)] and schedule.others == stray
}

test "interleaved series are told apart" {
  expect cadences_of(every_nth("20270104", 7, 30) + every_nth("20270106", 21, 10))
    == [:weekly(1, [:monday]), :weekly(3, [:wednesday])]
}

test "a few days are just listed" {
  all = dates(each("", "20270104", "20270104 20270111", "20270104 20270106 20270108"))
  expect condense(all) == Schedule { patterns: [], others: all }
}

test "patterns stand for exactly the days that were given" (runs: List<(u8, u8, u8)>) {
  all = runs.flat_map(((start, step, count)) => {
    List.filled_by(count % 12, index => Day(20_800 + Int(start) + index * (step % 32)))
  })

  schedule = condense(all)
  var told = copy schedule.others
  for it in schedule.patterns {
    for number in it.first..=it.last {
      if it.cadence.has(it.first, number) and not it.skipped.has(number) { told.push(number) }
    }
  }

  expect told.sorted() == all.sorted()
}
