// Whole seasons are played, and each hour is checked against the game's rules from the log alone.
import ./failures { Luck }
import ./fixtures { all_fired }
import ./grid { Throttle }
import ./island { Orders, Report }
import ./machines { Unit }
import ./plan { all_day, no_hours }
import ./season { Entry, Season, days, next_luck, play_hours }
import ./town { Hour, Place }

// The warm-up, least, most and ramp of each machine, as README.md gives them.
const ratings = [(5, 450, 1200, 200), (3, 250, 750, 250), (1, 100, 600, 600)]

// The machine was wanted in this hour, and nothing befell it, whatever befell the others.
fn was_left_to_run(entry: Entry, at: Size) -> Bool {
  machine = entry.before.machines[at]
  has_failed = entry.report.failures.any(failure => match failure {
    :broke_down(unit, _) | :tripped(unit, _, _) => unit == machine.unit
  })

  entry.orders.is_lit[at]
    and machine.condition == :sound
    and not has_failed
    and entry.report.shift?.unit != machine.unit
}

// Checks the latest hour from the log alone, as a suspicious player would.
fn audit(log: [Entry], order: [Place]) {
  now = log.size - 1
  entry = log[now]
  report = entry.report
  flow = report.flow
  used = order.sum(place => if report.is_dark[Int(place)] { 0 } else { report.demands[Int(place)] })
  expect flow.supplied() == used + flow.stored + flow.lost()
  expect entry.after.charge
    == 1200 + log.sum(each => each.report.flow.stored - each.report.flow.drawn)

  var possible = flow.wind + min(entry.before.charge, 600)
  for at, (warm_up, least, most, ramp) in ratings {
    output = flow.outputs[at]
    if now >= warm_up and log.last_items(warm_up + 1).all(each => was_left_to_run(each, at)) {
      expect output > 0
    }

    if output == 0 { continue }
    expect at == 0 or now >= warm_up  // Only Agnes is warm when the season opens.
    expect log.last_items(warm_up + 1).all(each => each.report.fuel[at] > 0)
    previous = if now == 0 { least } else { log[now - 1].report.flow.outputs[at] }
    expect least <= output <= most
    expect if previous == 0 {
      output <= max(least, ramp)
    } else {
      (output - previous).abs() <= ramp
    }

    utmost = min(most, max(least, previous + ramp))
    if at < 2 and report.is_dark.has(true) { expect output == utmost }
    possible += utmost
  }

  var dark = 0
  while order[dark..].sum(place => report.demands[Int(place)]) > possible { dark += 1 }
  for rank, place in order {
    expect report.is_dark[Int(place)] == (rank < dark)
    if now > 0 and log[now - 1].report.is_dark[Int(place)] {
      expect report.demands[Int(place)] > place.usual_demand(report.hour, report.sky.temperature)
    }
  }
}

// Runs the hour again with no throttle, and works out from that what the throttle should have done.
fn audit_throttle(entry: Entry, luck: Luck) {
  report = entry.report
  var island = copy entry.before
  free = island.run_hour(report.hour, report.sky, luck, Orders { ..entry.orders, throttle: :off })
  expect report.fuel[2] <= free.fuel[2]
  expect Report { ..report, flow: free.flow, fuel: free.fuel } == free
  expect report.flow.outputs[..2] == free.flow.outputs[..2]

  :at(throttle) = entry.orders.throttle else return
  for_the_town = free.flow.used - free.flow.wind - free.flow.outputs[0] - free.flow.outputs[1]
  var diesel = min(free.flow.outputs[2], throttle)
  while for_the_town - diesel > min(entry.before.charge, 600) { diesel += 1 }
  expect report.flow.outputs[2] == diesel and report.flow.drawn == max(for_the_town - diesel, 0)
}

fn play_audited(edit season: Season, hours: Size) {
  for _ in 0..hours {
    if season.day() == days { return }
    luck = next_luck(season)
    play_hours(edit season, 1)
    audit(season.log, season.plan.cut_order.places)
    audit_throttle(season.log[season.log.size - 1], luck)
  }
}

type Move =
  | fire(Unit, Hour, Hour, Bool)
  | charge(Hour, Bool)
  | cut_first(Place)
  | throttle(Throttle)
  | repair(Unit, Hour)
  | go

// This plays on after a game is lost, to reach worn machines and very hungry neighborhoods.
test "every hour of any season keeps the rules" (seed: Int, moves: List<Move>) {
  var season = all_fired(seed)
  for move in moves {
    match move {
      :fire(unit, a, b, is_on) => for hour in min(a, b)..=max(a, b) {
        season.plan.is_lit[Int(unit)][hour] = is_on
      }
      :charge(hour, is_on) => season.plan.is_charging[hour] = is_on
      :cut_first(place) => season.plan.cut_order = season.plan.cut_order.with_first(place)
      :throttle(throttle) => season.plan.throttle = throttle
      :repair(unit, hour) => season.plan.repairs[Int(unit)] = :today(hour)
      :go => play_audited(edit season, 17)
    }
  }

  play_audited(edit season, days * 24)
}

test "a season that leans on a throttled diesel keeps the rules" {
  var season = Season(each(0..5))
  season.plan.is_lit[2] = all_day
  season.plan.is_charging = each(no_hours, all_day)
  season.plan.throttle = :at(each(100, 250))
  play_audited(edit season, days * 24)
}
