// Keepers with different habits play whole seasons, to show that the game is neither hopeless nor
// won by one fixed plan. They only see what a player sees.
import ./machines { Unit }
import ./plan { all_day, no_hours }
import ./season { Ending, Season }
import ./grid

type Habit = idle | flat_out | boilers_only | careful

// Mends what has broken, and has the most patient places cut first.
fn do_chores(edit game: Season) {
  for at, machine in game.island.machines {
    if machine.condition == :broken { game.plan.repairs[at] = :today(game.hour()) }
  }

  for each in game.island.neighborhoods.sorted_by(each => each.patience / each.place.anger) {
    game.plan.cut_order = game.plan.cut_order.with_first(each.place)
  }
}

fn book_overhauls(edit game: Season) {
  if game.hour() > 0 or game.day() >= season.days - 2 { return }
  for at, machine in game.island.machines {
    if machine.wear > 450 and game.plan.repairs.all(hour => hour is none) {
      game.plan.repairs[at] = :today(if machine.unit == :bertha { 0 } else { 22 })
    }
  }
}

// Lights a machine early enough for each hour that would be short without it, trusting only part
// of the wind and of the battery.
fn light_where_short(edit game: Season, unit: Unit, battery_share: Size) {
  for entry in game.preview() {
    report = entry.report
    trusted = report.limit
      - report.flow.wind / 4
      - grid.battery_power(entry.before.charge)
      + min(entry.before.charge, battery_share)
    if report.demands.sum() <= trusted { continue }
    for early in 0..=unit.warm_up {
      game.plan.is_lit[Int(unit)][(report.hour - early).floor_mod(24)] = true
    }
  }
}

fn make_plan(edit game: Season, habit: Habit) {
  if habit == :idle { return }
  do_chores(edit game)
  game.plan.is_charging = all_day
  match habit {
    :idle => {}
    :flat_out => game.plan.is_lit = [all_day; 3]
    :boilers_only => game.plan.is_lit = [all_day, all_day, no_hours]
    :careful => {
      book_overhauls(edit game)
      game.plan.is_lit = [all_day, no_hours, no_hours]
      light_where_short(edit game, :bertha, 0)
      light_where_short(edit game, :diesel, 300)
      for hour in 0..24 { game.plan.is_charging[hour] = not game.plan.is_lit[2][hour] }
    }
  }
}

fn play_season(seed: Int, habit: Habit) -> Season {
  var game = Season(seed)
  while game.ending() is none {
    make_plan(edit game, habit)
    game.play()
  }

  game
}

// The endings of the same 50 seasons.
fn endings(habit: Habit) -> List<Ending?> {
  List.filled_by(50, seed => play_season(seed, habit).ending())
}

test "a keeper who changes nothing loses the town" {
  expect endings(:idle).all(ending => ending is some(:out_of_patience(_)))
}

test "a keeper who fires everything goes bankrupt" {
  expect endings(:flat_out).count(ending => ending == :bankrupt) >= 45
}

test "a keeper who never reads the forecast loses at least as often as not" {
  expect endings(:boilers_only).count(ending => ending == :ship_came) <= 25
}

test "a careful keeper usually wins" {
  expect endings(:careful).count(ending => ending == :ship_came) >= 40
}
