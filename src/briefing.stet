// What the player is told before and after a day: the state of things, the forecast and the
// verdict.
import unicode
import ./crew
import ./failures
import ./grid
import ./journal
import ./machines { Machine }
import ./season { Ending, Entry, Loss, Outlook, Season }
import ./town { Neighborhood }
import ./weather { Sky }
import ./wording { booking_text, clock, timetable_text }

fn machine_state(game: Season, machine: Machine) -> Text {
  match machine.condition {
    :in_repair => {
      shift = game.island.shift else panic("the crew is at work on her")
      "in repair for {shift.hours_left} h"
    }
    :broken => "BROKEN"
    :sound if machine.output > 0 => "making {machine.output} kW"
    :sound if not machine.is_lit => "cold"
    :sound if machine.is_warm() => "warm"
    :sound => "warm in {machine.unit.warm_up - machine.warmth} h"
  }
}

// The chance of a breakdown in 24 hours of running, at today's wear.
fn daily_risk(machine: Machine) -> Text {
  hourly = F64(failures.bad_rolls(machine.wear)) / F64(failures.roll_count)
  "{(100.0 * (1.0 - (1.0 - hourly).powi(24))).to_fixed(0)}%"
}

fn repair_cell(game: Season, machine: Machine) -> Text {
  if machine.condition == :in_repair { return "under way" }
  job = crew.estimate(machine)
  booked = if game.plan.repairs[Int(machine.unit)] is some(booking) {
    ", booked at {booking_text(booking)}"
  } else {
    ""
  }

  "{job.hours} h, {job.parts.with_commas()}{booked}"
}

fn station(game: Season) -> Text {
  var rows: List<List<Text>> = [["Machine", "state", "wear", "risk/day", "fire", "repair"]]
  for at, machine in game.island.machines {
    rows.push([
      machine.unit.title,
      machine_state(game, machine),
      "{machine.wear / 10}%",
      daily_risk(machine),
      timetable_text(game.plan.is_lit[at]),
      repair_cell(game, machine),
    ])
  }

  throttle = if game.plan.throttle is :at(output) { ", diesel throttle {output}" } else { "" }
  unicode.format_table(rows, [:left, :left, :right, :right])
    + "Battery  {game.island.charge} of {grid.battery_capacity} kWh, "
    + "charge {timetable_text(game.plan.is_charging)}{throttle}\n"
    + game.plan.tomorrow.list().map(order => "{wording.from_midnight(order)}\n").join("")
}

fn appetite(neighborhood: Neighborhood) -> Text {
  if neighborhood.hours_behind == 0 { return "" }
  "+{neighborhood.hunger()}% for {neighborhood.hours_behind} h"
}

fn neighborhoods(game: Season) -> Text {
  var rows: List<List<Text>> = [["Cut order", "patience", "", "busy", "blackouts", "catching up"]]
  for rank, place in game.plan.cut_order.places {
    neighborhood = game.island.neighborhoods[Int(place)]
    rows.push([
      "{rank + 1} {place.title}",
      "#".repeat(neighborhood.patience.ceil_div(10)).pad_end(10, '.'),
      "{neighborhood.patience}",
      "{place.opens}-{place.closes}",
      "{neighborhood.blackouts}",
      appetite(neighborhood),
    ])
  }

  unicode.format_table(rows, [:left, :left, :right, :right, :right])
}

// A column has the wind of its first hour, unless there's a gale in any of them.
fn wind_cell(skies: [Sky]) -> Text {
  journal.wind_text(skies.first_where(sky => sky.is_stormy()) else skies[0])
}

// Today and tomorrow, in steps of three hours.
fn forecast(game: Season) -> Text {
  hours = List.filled_by(8, step => step * 3)
  var rows: List<List<Text>> = [["Forecast", ""] + hours.map(hour => hour.zero_pad(2))]
  for day in game.day()..min(game.day() + 2, season.days) {
    skies = game.forecast(day)
    rows.push(["Day {day + 1}", "wind kW"] + hours.map(hour => wind_cell(skies[hour..hour + 3])))
    rows.push(["", "°C"] + hours.map(hour => "{skies[hour].temperature}"))
  }

  unicode.format_table(rows, List.filled_by(10, at => if at < 2 { :left } else { :right }))
}

// Each run of hours with cuts, earliest first. Unlike a timetable's, none wraps past midnight.
fn outages(entries: [Entry]) -> List<Text> {
  entries
    .chunks_by(entry => entry.report.has_cuts())
    .filter(run => run[0].report.has_cuts())
    .map(run => "{run[0].report.hour}-{run[0].report.hour + run.size}")
}

// How the plan would do over the rest of today, and then tomorrow if the game would last.
pub fn outlook(game: Season) -> Text {
  Outlook { today, tomorrow } = game.outlook()
  text = "If the forecast holds: {summary(today.entries)}{warning(today.loss)}"
  next = tomorrow else return text
  "{text}\nTomorrow: {summary(next.entries)}{warning(next.loss, suffix: " tomorrow")}"
}

fn summary(entries: [Entry]) -> Text {
  dark_hours = entries.count(entry => entry.report.has_cuts())
  tightest = entries.min_by(entry => entry.report.spare()) else panic("a day has an hour left")
  supply = if dark_hours == 0 {
    "no cuts, {tightest.report.spare()} kW to spare at {clock(tightest.report.hour)}"
  } else if dark_hours == 24 {
    "CUTS all day"
  } else {
    "CUTS at {outages(entries).join(" ")}"
  }

  "{supply}; {journal.signed(season.profit(entries))} crowns."
}

fn warning(loss: Loss?, suffix: Str = "") -> Text {
  match loss {
    some(:out_of_patience(place, hour)) =>
      "\nThe {place.title} would run OUT OF PATIENCE at {clock(hour)}{suffix}."
    some(:bankrupt) => "\nYou would be BANKRUPT at midnight{suffix}."
    none => ""
  }
}

pub fn status(game: Season) -> Text {
  title = "=== Day {game.day() + 1} of {season.days}, {clock(game.hour())}. "
    + "Cash: {game.cash.with_commas()} crowns ==="
  [title, station(game), neighborhoods(game), forecast(game), outlook(game)].join("\n")
}

// What the island makes of a keeper, by the neighborhoods' average patience.
table reputation(patience: Int) -> Str {
  70..=100 => "They name the new boiler after you."
  55..=69  => "They stand you a drink, and ask you to stay on."
  35..=54  => "They grumble, but nobody else wants the job."
  else     => "They help you carry your bags aboard."
}

pub fn verdict(game: Season, ending: Ending) -> Text {
  patience = game.island.neighborhoods.sum(each => each.patience) / town.place_count
  story = match ending {
    :ship_came => "YOU WIN. The supply ship rounds the point, and the island is still lit.\n"
      + reputation(patience)
    :bankrupt => "YOU LOSE. The cash box is empty, and the stokers walk out."
    :out_of_patience(place) =>
      "YOU LOSE. The {place.title} ran out of patience, and the council takes your keys."
  }

  dark_hours = game.log.count(entry => entry.report.has_cuts())
  "{story}\nCuts in {dark_hours} of {game.log.size} hours. "
    + "Average patience: {patience}. Cash: {game.cash.with_commas()} crowns."
}
