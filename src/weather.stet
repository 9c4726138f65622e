// A winter's wind and cold, and the imperfect forecast of it.
import random
import ./town { Celsius, Hour }

// Wind speeds are in tenths of a meter a second.
const starting_speed = 30
const full_speed = 120
const storm_speed = 220  // The turbines shut down to save themselves.

const turbine_power = 900  // kW
const hours_per_front = 8

pub data Sky { wind_speed: Size, temperature: Celsius }

pub fn Sky.is_stormy(self) -> Bool { @wind_speed >= storm_speed }

pub fn Sky.wind_power(self) -> Size {
  claim result <= turbine_power

  if @wind_speed <= starting_speed or @is_stormy() { return 0 }
  span = full_speed - starting_speed
  above = min(@wind_speed - starting_speed, span)
  turbine_power * above * above / (span * span)
}

pub data DayWeather { forecast: [Sky; 24], actual: [Sky; 24] }

// The weather at one moment. The hours between two fronts are a blend of both.
data Front { wind_speed: Int, temperature: Int }

fn Front.next(self, edit rng: random.Rng, day: Size) -> Front {
  is_gale = rng.below(14) == 0
  wind_speed = if is_gale { rng.between(200, 280) } else { (@wind_speed + 2 * rng.below(141)) / 3 }

  // The winter deepens, and still air is the coldest.
  normal = 3 - min(day, 14) * 5 / 4 + min(wind_speed, full_speed) / 30
  Front { wind_speed, temperature: (@temperature + normal + rng.between(-5, 5)) / 2 }
}

fn Front.misjudged(self, edit rng: random.Rng) -> Front {
  Front {
    wind_speed: max(@wind_speed + rng.between(-35, 35), 0),
    temperature: @temperature + rng.between(-3, 3),
  }
}

fn sky_at(fronts: [Front], day: Size, hour: Hour, gust: Int) -> Sky {
  at = (day * 24 + hour) / hours_per_front
  before = fronts[at]
  after = fronts[at + 1]
  passed = hour % hours_per_front
  sunshine = if 10 <= hour < 16 { 2 } else { 0 }
  Sky {
    wind_speed: max(blend(before.wind_speed, after.wind_speed, passed) + gust, 0),
    temperature: blend(before.temperature, after.temperature, passed) + sunshine,
  }
}

fn blend(before: Int, after: Int, hours_passed: Int) -> Int {
  before + (after - before) * hours_passed / hours_per_front
}

pub fn winter(edit rng: random.Rng, days: Size) -> List<DayWeather> {
  var front = Front { wind_speed: 80, temperature: 7 }
  var fronts = List<Front>(), guesses = List<Front>()
  for at in 0..=days * 24 / hours_per_front {
    front = front.next(edit rng, at * hours_per_front / 24)
    fronts.push(front)
    guesses.push(front.misjudged(edit rng))
  }

  List.filled_by(days, day => {
    var forecast = [Sky { wind_speed: 0, temperature: 0 }; 24], actual = forecast
    for hour in 0..24 {
      forecast[hour] = sky_at(guesses, day, hour, 0)
      actual[hour] = sky_at(fronts, day, hour, rng.between(-12, 12))
    }

    DayWeather { forecast, actual }
  })
}
