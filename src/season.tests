import ./machines { Unit }
import ./plan { all_day, no_hours }

fn flat_out(seed: Int) -> Season {
  var season = Season(seed)
  season.plan.is_lit = [all_day; 3]
  season
}

fn finish(edit season: Season) {
  while season.ending() is none { season.play() }
}

test "play stops at midnight, or just after a breakdown" {
  var season = flat_out(each(0..10))
  while season.ending() is none {
    start = season.log.size
    season.play()
    for at in start..season.log.size - 1 {
      expect season.log[at].report.failures.is_empty() and season.log[at].report.hour != 23
    }

    last = season.log[season.log.size - 1].report
    expect last.hour == 23 or not last.failures.is_empty() or season.ending() is not none
  }
}

test "an hour's books" {
  var season = Season(1)
  season.plan.is_lit = [no_hours, all_day, all_day]
  season.plan.repairs[0] = 0
  season.play_hour()
  entry = season.log[0]
  expect entry.books
    == Books { sales: 2 * entry.report.flow.used, fuel: 130 * 2 + 20 * 8, parts: 4000, wages: 1100 }
  expect season.cash == 40_000 + entry.books.sales - 5520
}

test "a station that's left cold loses the town's patience" {
  var season = Season(1)
  season.plan.is_lit = [no_hours; 3]
  finish(edit season)
  expect season.ending() is :out_of_patience(_)
}

test "debt only ends the game at midnight" {
  var season = flat_out(1)
  season.play_hour()
  season.cash = -1_000_000
  expect season.ending() is none
  finish(edit season)
  expect season.ending() == :bankrupt and season.log.size == 24
}

fn repairs_begun(season: Season) -> List<(Int, Unit)> {
  var begun = List<(Int, Unit)>()
  for at, entry in season.log {
    if entry.report.shift is some(shift) and shift.is_first { begun.push((at, shift.unit)) }
  }

  begun
}

test "repairs wait their turn, even past midnight, and are done once" {
  var season = flat_out(1)
  season.plan.repairs = [none, 23, 22]
  for _ in 0..72 { season.play_hour() }
  expect repairs_begun(season) == [(22, :diesel), (24, :bertha)]
}

test "the preview uses the forecast, and the day uses the real weather" (seed: Int) {
  var season = flat_out(seed)
  expect season.preview().map(entry => entry.report.sky) == season.forecast(0)
  season.play()
  for hour, entry in season.log { expect entry.report.sky == season.weather[0].actual[hour] }
}

test "the preview is exact when the forecast is" {
  var season = flat_out(1)
  season.plan.repairs[2] = 3
  season.weather[0].actual = season.weather[0].forecast
  expected = season.preview()
  season.play()
  expect season.log == expected
}
