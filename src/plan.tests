// How bookings and orders for tomorrow are carried out as the hours pass.
import ./fixtures { all_fired }
import ./season { Season, play_hours }

fn repairs_begun(season: Season) -> List<(Int, Unit)> {
  var begun = List<(Int, Unit)>()
  for at, entry in season.log {
    if entry.report.shift is some(shift) and shift.is_first { begun.push((at, shift.unit)) }
  }

  begun
}

test "repairs wait their turn, even past midnight, and are done once" {
  var season = all_fired(1)
  season.plan.repairs = [none, :today(23), :today(22)]
  play_hours(edit season, 72)
  expect repairs_begun(season) == [(22, :diesel), (24, :bertha)]
}

test "bookings that wait past midnight keep their order, ahead of the new day's" {
  var season = all_fired(1)
  season.plan.repairs = [:today(21), :today(23), :today(22)]
  play_hours(edit season, 25)
  season.plan.repairs[0] = :today(1)
  play_hours(edit season, 10)
  expect repairs_begun(season) == [(21, :agnes), (25, :diesel), (27, :bertha), (30, :agnes)]
}

test "a booking for tomorrow waits for its hour and for today's leftovers, and is done once" {
  var season = all_fired(1)
  season.plan.repairs = [:tomorrow(0), :today(22), :today(23)]
  play_hours(edit season, 24)
  season.plan.repairs[1] = :tomorrow(23)
  play_hours(edit season, 72)
  expect repairs_begun(season) == [(22, :bertha), (25, :diesel), (27, :agnes), (71, :bertha)]
}

test "bookings for the same hour go to the cheapest machine first" {
  var season = all_fired(1)
  season.plan.repairs = [:today(2), :today(2), :today(2)]
  play_hours(edit season, 12)
  expect repairs_begun(season) == [(2, :agnes), (6, :bertha), (9, :diesel)]
}

test "an order for tomorrow begins at midnight, and then stands from day to day" {
  var season = all_fired(1)
  season.plan.tomorrow.is_lit[2] = no_hours
  season.plan.tomorrow.is_charging = all_day
  season.plan.tomorrow.cut_order = season.plan.cut_order.with_first(:harbor)
  play_hours(edit season, 72)
  for at, entry in season.log {
    expect entry.orders.is_lit == [true, true, at < 24] and entry.orders.is_charging == (at >= 24)
    expect (entry.orders.cut_order.places[0] == :harbor) == (at >= 24)
  }
}

test "an order for tomorrow is used up at midnight, so it doesn't undo a later one" {
  var season = all_fired(1)
  season.plan.tomorrow.is_charging = all_day
  play_hours(edit season, 24)
  season.plan.is_charging = no_hours
  play_hours(edit season, 48)
  expect season.log.all(entry => not entry.orders.is_charging)
}

test "the throttle begins off, stands from day to day, and can be changed from midnight" {
  var season = all_fired(1)
  season.plan.tomorrow.throttle = :at(200)
  play_hours(edit season, 48)
  season.plan.tomorrow.throttle = :off
  play_hours(edit season, 48)
  for at, entry in season.log {
    expect entry.orders.throttle == (if 24 <= at < 72 { :at(200) } else { :off })
  }
}
