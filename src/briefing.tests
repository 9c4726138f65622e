import ./fixtures { all_fired }
import ./plan { Timetable }

test "the morning after a neglected day" {
  var game = Season(1)
  game.plan.repairs = [:today(22), none, :today(23)]
  game.play()
  expect status(game) == """
    === Day 2 of 14, 00:00. Cash: 39,196 crowns ===
    Machine  state              wear  risk/day  fire  repair
    Agnes    in repair for 2 h   41%        8%  all   under way
    Bertha   cold                20%        1%  off   3 h, 3,000
    Diesel   cold                25%        2%  off   2 h, 2,000, booked at 23 yesterday
    Battery  50 of 2400 kWh, charge off

    Cut order   patience         busy  blackouts  catching up
    1 Market    ####......  34   9-19          4  +40% for 3 h
    2 Farms     ######....  52    5-9          1  +40% for 3 h
    3 Harbor    ######....  55   5-14          1  +60% for 2 h
    4 Terraces  ######....  53  16-22          1  +50% for 2 h
    5 Clinic    #######...  62   8-18          0

    Forecast             00   03   06   09   12   15   18    21
    Day 2     wind kW     0    0    7   53  106  177  900  gale
              °C          2    2    3    4    8   10    9     8
    Day 3     wind kW  gale  900  900  513  245   75   93   225
              °C          6    6    6    6    7    6    3     3

    If the forecast holds: CUTS at 0-15 16-18 23-24; -5,708 crowns.
    The Market would run OUT OF PATIENCE at 12:00.
    """
}

test "a sound plan's outlook names its tightest hour" {
  var game = all_fired(1)
  expect outlook(game).starts_with("If the forecast holds: no cuts, ")
  expect outlook(game).contains(" kW to spare at 00:00; ")
}

test "cuts in the first and last hours of today aren't shown as one that runs into tomorrow" {
  var game = Season(303)
  game.plan.is_lit[0] = plan.no_hours
  expect outlook(game).starts_with("If the forecast holds: CUTS at 0-1 6-24; ")
}

// The hours that an outlook names, as someone who reads it from left to right would take them.
fn hours_named(outlook: Str) -> List<Int> {
  if outlook.contains("CUTS all day") { return List.filled_by(24, hour => hour) }
  (_, some(rest)) = outlook.cut_text("CUTS at ") else return []

  var hours = List<Int>()
  for span in rest.cut(';').0.words() {
    [from, until] = span.split('-').filter_map(end => end.to_int()) else panic("it isn't a span")
    for hour in from..until { hours.push(hour) }
  }

  hours
}

test "the outlook names just the hours with cuts, in the order that they come" (
  seed: Int,
  is_lit: [Timetable; 3],
) {
  var game = Season(seed)
  game.plan.is_lit = is_lit
  while game.ending() is none {
    dark = game.preview().filter(entry => entry.report.is_dark.has(true))
    (today, tomorrow) = outlook(game).cut_text("Tomorrow: ")
    expect hours_named(today) == dark.map(entry => Int(entry.report.hour))
    dark_tomorrow =
      (game.preview_tomorrow() else []).filter(entry => entry.report.is_dark.has(true))
    expect hours_named(tomorrow else "") == dark_tomorrow.map(entry => Int(entry.report.hour))
    game.play()
  }
}

test "the outlook warns of bankruptcy" {
  expect warning(none) == ""
  expect warning(:bankrupt) == "\nYou would be BANKRUPT at midnight."
}

test "each ending has its verdict" {
  game = Season(1)
  expect verdict(game, :ship_came).contains("still lit.\nThey stand you a drink")
  expect verdict(game, :bankrupt).starts_with("YOU LOSE. The cash box is empty")
  expect verdict(game, :out_of_patience(:farms)).starts_with("YOU LOSE. The Farms ran out")
}

test "the outlook foresees bankruptcy on the morning of it" {
  var game = all_fired(1), last_outlook = ""
  expect not outlook(game).contains("BANKRUPT")
  while game.ending() is none {
    for at, machine in game.island.machines {
      if machine.condition == :broken { game.plan.repairs[at] = :today(game.hour()) }
    }

    last_outlook = outlook(game)
    game.play()
  }

  expect game.ending() == :bankrupt and last_outlook.ends_with("BANKRUPT at midnight.")
}

test "each state of a machine is shown" {
  game = Season(1)
  var bertha = Machine.cold(:bertha), states = List<Text>()
  bertha.light()
  for _ in 0..4 {
    _ = bertha.work(bertha.band().low)
    states.push(machine_state(game, bertha))
  }

  expect states == ["warm in 2 h", "warm in 1 h", "warm", "making 250 kW"]
  bertha.break_down()
  expect machine_state(game, bertha) == "BROKEN"
}

test "the verdict sums up the season" {
  var game = all_fired(1)
  game.play()
  expect verdict(game, :ship_came).ends_with(
    "Cuts in 0 of 24 hours. Average patience: 62. Cash: {game.cash.with_commas()} crowns."
  )
}

test "each band of patience has its reputation" {
  expect reputation(each(70, 100)).starts_with("They name the new boiler")
  expect reputation(each(55, 69)).starts_with("They stand you a drink")
  expect reputation(each(35, 54)).starts_with("They grumble")
  expect reputation(each(1, 34)).starts_with("They help you carry")
}

test "the outlook ends with tomorrow's, and warns of a loss then" {
  expect outlook(Season(25)) == """
    If the forecast holds: CUTS at 5-14 15-24; +3,910 crowns.
    Tomorrow: CUTS at 0-1 2-4 5-7 8-10 11-24; +1,608 crowns.
    The Market would run OUT OF PATIENCE at 03:00 tomorrow.
    """
}

test "the outlook leaves tomorrow out if today is lost" {
  var game = Season(1)
  game.plan.is_lit[0] = plan.no_hours
  expect outlook(game) == """
    If the forecast holds: CUTS all day; -16,032 crowns.
    The Harbor would run OUT OF PATIENCE at 13:00.
    """
}

test "the forecast shows a gale that falls between two columns" {
  expect forecast(Season(40)) == """
    Forecast            00   03   06   09   12    15   18   21
    Day 1     wind kW  900  900  693  560  900  gale  900  900
              °C         4    4    3    2    6     8    7    7
    Day 2     wind kW  544  361  205  113   75    44    4    0
              °C         7    7    6    5    5     3    0    1

    """
}

test "the forecast shows a gale in the last hours of a day" {
  expect forecast(Season(47)) == """
    Forecast             00   03   06   09   12   15   18    21
    Day 1     wind kW   277  245  205  186  245  312  900  gale
              °C          4    4    4    3    6    6    5     5
    Day 2     wind kW  gale  900  900  266  455  693  900   900
              °C          5    5    5    6    8    8    7     8

    """
}

test "the table shows every gale that's forecast for its days, and makes up none" (seed: Int) {
  var game = Season(seed)
  game.plan.is_lit[1] = plan.all_day
  while game.ending() is none {
    rows = forecast(game).lines().map(row => row.words().list().last_items(8).map(cell => "{cell}"))
    for ahead in 0..min(2, 14 - game.day()) {
      skies = game.forecast(game.day() + ahead)
      winds = rows[1 + 2 * ahead]
      for hour, sky in skies {
        if sky.is_stormy() { expect winds[hour / 3] == "gale" }
      }

      for column, hours in skies.chunks(3) {
        expect rows[2 + 2 * ahead][column] == "{hours[0].temperature}"
        if not hours.any(sky => sky.is_stormy()) {
          expect winds[column] == "{hours[0].wind_power()}"
        }
      }
    }

    game.play()
  }
}
