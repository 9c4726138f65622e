import ./fixtures { all_fired }
import ./plan { Changes, all_day, no_hours }

// Plays on through midnights and breakdowns, and even past the end of the game.
pub fn play_hours(edit season: Season, hours: Size) {
  for _ in 0..hours { season.play_hour() }
}

// The rolls that the next hour will have.
pub fn next_luck(season: Season) -> Luck {
  var dice = copy season.dice, luck = failures.good_luck
  for edit roll in luck { roll = dice.below(failures.roll_count) }
  luck
}

fn finish(edit season: Season) {
  while season.ending() is none { season.play() }
}

test "play stops at midnight, or just after a breakdown" {
  var season = all_fired(each(0..10))
  while season.ending() is none {
    start = season.log.size
    season.play()
    for at in start..season.log.size - 1 {
      expect season.log[at].report.failures.is_empty() and season.log[at].report.hour != 23
    }

    last = season.log[season.log.size - 1].report
    expect last.hour == 23 or not last.failures.is_empty() or season.ending() is not none
  }
}

test "an hour's books" {
  var season = Season(1)
  season.plan.is_lit = [no_hours, all_day, all_day]
  season.plan.repairs[0] = :today(0)
  season.play_hour()
  entry = season.log[0]
  expect entry.books
    == Books { sales: 2 * entry.report.flow.used, fuel: 130 * 2 + 20 * 8, parts: 4000, wages: 1100 }
  expect season.cash == 40_000 + entry.books.sales - 5520
}

test "a station that's left cold loses the town's patience" {
  var season = Season(1)
  season.plan.is_lit = [no_hours; 3]
  finish(edit season)
  expect season.ending() is :out_of_patience(_)
}

test "running out of patience ends the game in that hour" {
  var season = Season(1)
  season.plan.is_lit = [no_hours; 3]
  season.play()
  first_angry =
    season.log.find_where(entry => entry.after.neighborhoods.any(each => each.patience == 0))
  expect first_angry == season.log.size - 1 and season.hour() != 0
}

// Puts the difference in the last hour's books, so that the cash still matches the log.
fn set_cash(edit season: Season, cash: Int) {
  gain = cash - season.cash
  edit books = season.log[season.log.size - 1].books
  if gain > 0 { books.sales += gain } else { books.parts -= gain }
  season.cash = cash
}

test "debt only ends the game at midnight" {
  var season = all_fired(1)
  season.play_hour()
  set_cash(edit season, -1_000_000)
  expect season.ending() is none
  finish(edit season)
  expect season.ending() == :bankrupt and season.log.size == 24
}

test "an empty cash box at midnight isn't debt, but a crown less is" {
  var season = all_fired(1)
  season.play()
  set_cash(edit season, 0)
  expect season.log.size == 24 and season.ending() is none
  set_cash(edit season, -1)
  expect season.ending() == :bankrupt
}

// Returns a mild and windy season, kept with money to spare, that has one hour left to play.
fn before_the_last_hour() -> Season {
  var season = all_fired(1)
  for edit day in season.weather { day.actual = [Sky { wind_speed: 150, temperature: 14 }; 24] }
  for _ in 0..14 * 24 - 1 {
    if season.hour() == 0 { season.plan.repairs[season.day() % 3] = :today(0) }
    season.play_hour()
    set_cash(edit season, 40_000)
    expect season.ending() is none
  }

  season
}

test "the ship comes at the last midnight, but debt then is still a loss" {
  var season = before_the_last_hour()
  season.play()
  set_cash(edit season, 0)
  expect season.ending() == :ship_came
  set_cash(edit season, -1)
  expect season.ending() == :bankrupt
}

test "the preview uses the forecast, and the day uses the real weather" (seed: Int) {
  var season = all_fired(seed)
  expect season.preview().map(entry => entry.report.sky) == season.forecast(0)
  season.play()
  for hour, entry in season.log { expect entry.report.sky == season.weather[0].actual[hour] }
}

test "the preview is exact when the forecast is" {
  var season = all_fired(1)
  season.plan.repairs[2] = :today(3)
  season.weather[0].actual = season.weather[0].forecast
  expected = season.preview()
  season.play()
  expect season.log == expected
}

test "the preview of a part of a day is exact too" {
  var season = all_fired(1)
  season.weather[1].actual = season.weather[1].forecast
  play_hours(edit season, 24 + 7)
  expected = season.preview()
  season.play()
  expect expected.size == 17 and season.log[24 + 7..] == expected
}

test "tomorrow's preview starts where today's ends, and uses tomorrow's forecast" {
  var season = all_fired(1)
  season.plan.repairs = [:today(22), none, :today(23)]
  play_hours(edit season, each(0, 7, 23))
  tomorrow = season.preview_tomorrow() else panic("today isn't lost")
  expect tomorrow[0].before == season.preview().last()?.after
  expect tomorrow.map(entry => entry.report.sky) == season.forecast(1)
  expect tomorrow.find_where(entry => entry.report.shift?.unit == :diesel) == 2
}

type TwoDays = Int where 0 <= it < 48

// Returns a season that's this many hours old, with these orders waiting.
fn planned(seed: Int, hours: TwoDays, tomorrow: Changes, repairs: [TwoDays?; 3]) -> Season {
  var season = all_fired(seed)
  play_hours(edit season, hours)
  season.plan.tomorrow = tomorrow
  for at, from in repairs {
    if from is some(hour) {
      season.plan.repairs[at] = if hour < 24 { :today(hour) } else { :tomorrow(hour - 24) }
    }
  }

  season
}

test "tomorrow goes as previewed if the forecast is right and nothing breaks" (
  seed: Int,
  hours: TwoDays,
  tomorrow: Changes,
  repairs: [TwoDays?; 3],
) {
  var season = planned(seed, hours, tomorrow, repairs)
  if season.ending() is not none { return }
  for edit day in season.weather { day.actual = day.forecast }
  shown = season.preview_tomorrow()
  midnight = (season.day() + 1) * 24
  while season.ending() is none and season.log.size < midnight + 24 { season.play() }

  has_broken = season.log[hours..].any(entry => not entry.report.failures.is_empty())
  if has_broken { return }
  expect (shown is none) == (season.log.size <= midnight)
  if shown is some(entries) {
    expect entries.size == 24
    expect season.log[midnight..] == entries.first_items(season.log.size - midnight)
  }
}

test "the previews give away neither the real weather nor the luck" (
  seed: Int,
  hours: TwoDays,
  tomorrow: Changes,
  repairs: [TwoDays?; 3],
  other_seed: Int,
) {
  season = planned(seed, hours, tomorrow, repairs)
  if season.ending() is not none { return }
  other = Season(other_seed)
  var twin = Season { ..season, dice: other.dice }
  for day in season.day() + 1..days { twin.weather[day].actual = other.weather[day].actual }
  for hour in season.hour()..24 {
    twin.weather[season.day()].actual[hour] = other.weather[0].actual[hour]
  }

  expect twin.preview() == season.preview()
  expect twin.preview_tomorrow() == season.preview_tomorrow()
}

test "a preview that ends with an empty cash box isn't lost, but one that ends in debt is" {
  hours = Season(1).preview().first_items(1)
  expect first_loss(hours, 0) is none
  expect first_loss(hours, -1) == :bankrupt
}

test "there's a tomorrow after an empty cash box, but not after debt" {
  var season = all_fired(1)
  season.play_hour()
  gain = season.preview().sum(entry => entry.books.profit())
  set_cash(edit season, -gain)
  expect season.preview_tomorrow() is not none
  set_cash(edit season, -gain - 1)
  expect season.preview_tomorrow() is none
}

test "there's no tomorrow after patience runs out, even if some would be back by midnight" {
  var found = 0
  for seed in 0..300 {
    var season = Season(seed)
    while season.ending() is none {
      is_angry = season.preview().map(entry => entry.after.neighborhoods.any(n => n.patience == 0))
      if is_angry.has(true) and is_angry.last() == false {
        expect season.preview_tomorrow() is none
        found += 1
      }

      season.play()
    }
  }

  expect found > 0
}

test "there's no tomorrow on the last day" {
  expect before_the_last_hour().preview_tomorrow() is none
}

test "a seed's luck doesn't depend on the plan" (seed: Int) {
  var busy = all_fired(seed), idle = Season(seed)
  idle.plan.is_lit = [no_hours; 3]
  for _ in 0..48 {
    busy.play_hour()
    idle.play_hour()
  }

  expect busy.dice.below(1_000_000_000) == idle.dice.below(1_000_000_000)
}

// Each machine runs until it breaks, which gives about 300 breakdowns. Chance alone would move that
// by about 6%.
test "each machine breaks down as often as its wear says, and by its own roll" {
  var breakdowns = [0; 3], bad_rolls = [0; 3], shared_hours = 0
  for seed in 0..300 {
    var season = all_fired(seed)
    while season.day() < days
        and not season.island.machines.all(each => each.condition == :broken) {
      before = season.island.machines
      season.play_hour()
      var broken = 0
      for at, machine in before {
        if machine.output == 0 { continue }
        bad_rolls[at] += failures.bad_rolls(machine.wear)
        if season.island.machines[at].condition == :broken {
          breakdowns[at] += 1
          broken += 1
        }
      }

      if broken > 1 { shared_hours += 1 }
    }
  }

  for at in 0..3 {
    expect (breakdowns[at] - bad_rolls[at] / failures.roll_count).abs() <= 50
  }

  expect shared_hours <= 15
}
