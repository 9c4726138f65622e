// The game's own instructions. Their numbers come from the rules, so that they can't go stale.
import unicode
import ./books
import ./grid
import ./machines { Fuel, Unit }
import ./season
import ./town { Place }

pub fn welcome(seed: Int) -> Text {
  """
    KEEPING THE ISLAND LIT (seed {seed})

    The last keeper left you two old boilers, a diesel, some wind turbines, a
    battery and a plan that won't do. The supply ship is {season.days} days away, and it's
    getting colder. You lose if you're in debt at midnight, or if any neighborhood
    runs out of patience.

    Try 'fire bertha 2-22' and 'plan', then 'go'. 'help' lists the commands.
    """
}

pub const help = """
  fire MACHINE HOURS   Keep agnes, bertha or diesel lit. Allow for warming up!
  charge HOURS         Work the running machines harder, to fill the battery.
  throttle KW          Use the battery past KW of diesel (100 to 600, or 'off').
  repair MACHINE HOUR  Book the crew. With no hour it's now, and 'off' cancels.
  cut PLACE...         Put these places first in the order for emergency cuts.
  plan                 Preview the rest of today, hour by hour, by the forecast.
  tomorrow ORDER       Order fire, charge, throttle, repair or cut for tomorrow.
  tomorrow plan        Preview tomorrow, from where today's preview ends.
  tomorrow off         Drop all of tomorrow's orders and bookings.
  go                   Run until midnight, or until something breaks down.
  status               Show the station, the town and the forecast.
  log DAY              Show a day's log again. With no day, it's the latest.
  rules                Show the machines' limits, the prices and the log's key.
  quit                 Give up. The game isn't saved.

  HOURS are like '6-22' (06:00 until 22:00), '5-9 16-22', '22-4', 'all' or 'off'.
  Your plan stands from day to day. Names can be shortened, as in 'fire d 15-22'.
  Tomorrow follows today, except where you've given an order for it, such as
  'tomorrow fire bertha 0-9'. That takes effect at midnight, and then stands.
  A machine has one booking at most. With no hour, tomorrow's is for 00:00.
  """

fn machine_table() -> Text {
  var rows: List<List<Text>> = [
    ["Machine", "warm-up", "kW", "ramp", "fuel when lit", "per 100 kWh"],
  ]
  for unit in Unit.all {
    rows.push([
      unit.title,
      "{unit.warm_up} h",
      "{unit.least}-{unit.most}",
      "{unit.ramp} kW/h",
      "{unit.idle_burn} {unit.fuel.measure} {unit.fuel.name}/h",
      "{unit.burn} {unit.fuel.measure} more",
    ])
  }

  unicode.format_table(rows, [])
}

fn place_table() -> Text {
  var rows: List<List<Text>> = [
    ["Place", "kW quiet/busy", "kW/degree of cold", "patience/dark hour"],
  ]
  for place in Place.all {
    rows.push([
      place.title,
      "{place.quiet}/{place.busy}",
      "{place.heating}",
      "{place.anger}, or {2 * place.anger} when busy",
    ])
  }

  unicode.format_table(rows, [])
}

pub fn rules() -> Text {
  prices = Fuel.all.map(fuel => "{fuel.name} costs {fuel.price}/{fuel.measure}").join(", ")
  """
    {machine_table()}
    The wind is used first, then Agnes, Bertha and the diesel, and the battery last.
    A throttle holds the diesel back, even when charging, and the battery makes up
    the rest. If the battery can't, the diesel goes over rather than cut anyone.
    But a throttle runs the battery down, which can cause cuts in later hours.
    While anyone is cut, the boilers make all they can, to end the cut sooner.
    A machine that goes out warms up from the start. Starting and running wear it,
    and worn machines break down. An overhaul is far cheaper than a breakdown.
    Whatever part of a breakdown the battery can't cushion may trip the others.
    The battery moves up to {grid.battery_rate} kW, takes any surplus, and loses a tenth charging.

    {place_table()}
    A place spends an hour catching up for each hour that it was dark, and it's
    hungrier after each blackout. Once it has caught up, it regains 2 patience a day.

    In crowns, power sells at {books.tariff}/kWh, {prices}, and
    wages are {books.hourly_wages.with_commas()} an hour.

    In the log, 'need' is the town's demand in kW, and 'spare' is how much more you
    could have served. 'batt' is kWh into or out of the battery, and 'level' is its
    charge. 'lost' is wasted energy, and 'mood' is the lowest patience in town.
    In the forecast, 'gale' means a gale in that hour or either of the next two.
    """
}
