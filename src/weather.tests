fn power(wind_speed: Size) -> Size { Sky { wind_speed, temperature: 0 }.wind_power() }

test "the turbines need a breeze, level off, and stop in a storm" {
  expect power(each(0, 30)) == 0
  expect power(75) == 225
  expect power(each(120, 219)) == 900
  expect power(each(220, 300)) == 0
}

fn fortnight(seed: Int) -> List<DayWeather> {
  var rng = random.new(seed)
  winter(edit rng, 14)
}

test "the forecast is near the truth, but never all of it" (seed: Int) {
  for day in fortnight(seed) {
    expect day.forecast != day.actual
    for hour in 0..24 {
      expect (day.forecast[hour].wind_speed - day.actual[hour].wind_speed).abs() <= 48
      expect (day.forecast[hour].temperature - day.actual[hour].temperature).abs() <= 4
    }
  }
}

test "the winter gets colder" {
  days = fortnight(each(0..20))
  expect days[..3].sum(day => day.actual[0].temperature)
    > days[11..].sum(day => day.actual[0].temperature)
}
