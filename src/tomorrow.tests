// Planning tomorrow, as a player meets it: lines are typed, and the replies are read.
import ./player { after, first_line, hours_shown, say, until_day_13 }
import ./season { Season }

test "cuts that follow a late repair are seen the day before" {
  var game = after(9, ["fire bertha 2-22", "charge all"])
  expect say(edit game, "repair agnes 22") == """
    Agnes is booked from 22:00: 4 hours, and 4,000 crowns in parts.
    If the forecast holds: no cuts, 6 kW to spare at 23:00; +4,580 crowns.
    Tomorrow: CUTS at 0-11; -1,834 crowns.
    """
}

test "tomorrow's plan has all 24 hours, even after the one that would lose the game" {
  var game = Season(25)
  expect say(edit game, "status").ends_with("OUT OF PATIENCE at 03:00 tomorrow.")
  expect hours_shown(edit game, "tomorrow plan") == List.filled_by(24, hour => hour)
}

test "tomorrow's plan has a title, a row for each hour and the totals" {
  var game = Season(1)
  lines = say(edit game, "tomorrow plan").lines().map(line => "{line}")
  expect lines.first_items(3).join("\n") == """
    --- The plan, by the forecast, for day 2 ---
    hr  °C  need used spare wind  Agnes Bertha Diesel batt level lost coal oil mood
    00   2  1160 1160    90    0   1160      -      -    -    50    -  682   -   48
    """
  expect lines.last_items(4).join("\n") == """
    23   7   935  935   315 gale    650      -      - -285   680    -  453   -   21
    Energy  32,752 kWh supplied = 30,510 used + 2,021 stored + 221 lost
    Fuel    15,232 kg of coal and 0 L of oil
    Money   61,020 sales - 30,464 fuel - 0 parts - 26,400 wages = +4,156
    """
}

test "there's no plan for tomorrow if today is lost" {
  var game = after(1, ["fire agnes off"])
  expect say(edit game, "tomorrow plan") == "By the forecast, the game is lost today."
}

test "day 13 looks ahead to day 14, which has no tomorrow" {
  var game = after(12, until_day_13.lines())
  expect say(edit game, "tomorrow plan")
    .starts_with("--- The plan, by the forecast, for day 14 ---")
  expect not say(edit game, "go").contains("Tomorrow")
  plan = copy game.plan
  rest = each("plan", "off", "fire b off", "charge off", "cut f", "repair b 3", "repair b off")
  expect say(edit game, "tomorrow {rest}") == "The ship comes at midnight." and game.plan == plan
  expect say(edit game, "tomorrow throttle 200") == "The ship comes at midnight."
  expect say(edit game, "tomorrow repair b 24").starts_with("Give the repair a starting hour")

  // That's the answer even if the last day would be lost.
  for unit in ["agnes", "bertha"] { _ = say(edit game, "fire {unit} off") }
  expect say(edit game, "status").contains("OUT OF PATIENCE")
  expect say(edit game, "tomorrow plan") == "The ship comes at midnight."
}

test "orders for tomorrow mend the cuts that a late repair would cause" {
  var game = after(9, ["fire bertha 2-24", "charge all", "repair agnes 22"])
  expect say(edit game, "tomorrow fire bertha all") == """
    From midnight: fire bertha all
    If the forecast holds: no cuts, 360 kW to spare at 00:00; +2,804 crowns.
    Tomorrow: CUTS at 5-7 9-10; -1,468 crowns.
    """
  expect say(edit game, "tomorrow fire diesel 4-8") == """
    From midnight: fire diesel 4-8
    If the forecast holds: no cuts, 360 kW to spare at 00:00; +2,804 crowns.
    Tomorrow: no cuts, 324 kW to spare at 16:00; -3,544 crowns.
    """
  expect say(edit game, "tomorrow plan")
    .contains("\n05   2  1560 1560   511  121 warmup    750    600  -89  1775    -  740 188   62\n")
}

test "tomorrow follows today, except in the parts that have an order" {
  var game = after(1, ["fire bertha 2-22"])
  expect first_line(edit game, "tomorrow cut farms")
    == "From midnight: cut farms market harbor terraces clinic"
  expect first_line(edit game, "tomorrow charge 0-5") == "From midnight: charge 0-5"
  for line in ["tomorrow fire bertha 0-20", "fire bertha 3-22", "cut harbor"] {
    _ = say(edit game, line)
  }

  expect first_line(edit game, "tomorrow cut terraces")
    == "From midnight: cut terraces farms market harbor clinic"
  expect say(edit game, "fire diesel 15-22").ends_with("315 kW to spare at 23:00; -2,958 crowns.")
  expect say(edit game, "status").contains("""
    Agnes    making 450 kW   35%        5%  all    4 h, 4,000
    Bertha   cold            20%        1%  3-22   3 h, 3,000
    Diesel   cold            25%        2%  15-22  2 h, 2,000
    Battery  1200 of 2400 kWh, charge off
    From midnight: fire bertha 0-20
    From midnight: charge 0-5
    From midnight: cut terraces farms market harbor clinic

    Cut order   patience         busy  blackouts  catching up
    1 Harbor
    """)
  expect say(edit game, "go").contains("""
    Agnes    making 899 kW   42%        9%  all    4 h, 4,000
    Bertha   cold            26%        2%  0-20   3 h, 3,000
    Diesel   cold            28%        3%  15-22  2 h, 2,000
    Battery  1287 of 2400 kWh, charge 0-5

    Cut order   patience         busy  blackouts  catching up
    1 Terraces
    """)
}

test "an order for tomorrow holds even if it was the same as today's" {
  var game = after(1, ["tomorrow fire d off", "tomorrow fire a all", "fire d all", "fire a 0-23"])
  expect say(edit game, "status")
    .contains("charge off\nFrom midnight: fire agnes all\nFrom midnight: fire diesel off\n\n")
}

test "today's leftovers go ahead of tomorrow's bookings" {
  var game = after(4, ["fire bertha all"])
  expect say(edit game, "tomorrow repair diesel") == """
    Diesel is booked from 00:00 tomorrow: 2 hours, and 2,000 crowns in parts.
    If the forecast holds: no cuts, 475 kW to spare at 16:00; +106 crowns.
    Tomorrow: no cuts, 299 kW to spare at 16:00; -3,826 crowns.
    """
  for line in ["repair bertha 22", "repair diesel 23"] { _ = say(edit game, line) }
  expect say(edit game, "tomorrow repair diesel 5") == "Diesel is already booked for today."
  expect say(edit game, "tomorrow repair diesel off") == """
    No repair is booked for Diesel tomorrow.
    If the forecast holds: no cuts, 475 kW to spare at 16:00; -1,774 crowns.
    Tomorrow: no cuts, 299 kW to spare at 16:00; -2,376 crowns.
    """
  expect say(edit game, "tomorrow repair agnes 0").ends_with("5-6 7-14 17-18; -8,844 crowns.")
  expect say(edit game, "status").contains("""
    Agnes    making 450 kW   35%        5%  all   4 h, 4,000, booked at 0 tomorrow
    Bertha   cold            20%        1%  all   3 h, 3,000, booked at 22
    Diesel   cold            25%        2%  off   2 h, 2,000, booked at 23
    """)
  expect say(edit game, "go").contains("""
    Agnes    making 450 kW       42%        9%  all   4 h, 4,000, booked at 0
    Bertha   in repair for 1 h   27%        2%  all   under way
    Diesel   cold                25%        2%  off   2 h, 2,000, booked at 23 yesterday
    """)
  expect say(edit game, "tomorrow repair bertha 9") == "The crew is already at work on Bertha."
  expect first_line(edit game, "tomorrow repair b off")
    == "No repair is booked for Bertha tomorrow."
  expect say(edit game, "tomorrow repair diesel 9") == "Diesel is already booked for today."
  expect game.preview().first_items(4).map(entry => entry.report.shift?.unit)
    == [:bertha, :diesel, :diesel, :agnes]
}

test "a breakdown doesn't bring tomorrow forward, but its booking can be moved to today" {
  var game = after(6, ["fire bertha all", "tomorrow fire diesel 0-8", "tomorrow repair agnes 2"])
  paused = say(edit game, "go")
  expect paused.contains("""
    Agnes    BROKEN          39%        7%  all   8 h, 20,000, booked at 2 tomorrow
    Bertha   making 500 kW   25%        2%  all   3 h, 3,000
    Diesel   cold            25%        2%  off   2 h, 2,000
    Battery  1988 of 2400 kWh, charge off
    From midnight: fire diesel 0-8
    """)
  expect paused.ends_with("""
    Tomorrow: CUTS at 8-17; -20,904 crowns.
    Agnes is broken! Type 'repair agnes' to send the crew.
    """)
  expect say(edit game, "repair agnes") == """
    Agnes is booked from 17:00: 8 hours, and 20,000 crowns in parts.
    If the forecast holds: no cuts, 366 kW to spare at 17:00; -14,698 crowns.
    Tomorrow: no cuts, 450 kW to spare at 16:00; +1,130 crowns.
    """
}

test "a booking for tomorrow can be replaced, and canceled in either way" {
  var game = after(2, ["fire bertha all", "fire diesel all", "repair diesel 1"])
  unbooked = say(edit game, "status")
  _ = say(edit game, "tomorrow repair bertha 20")
  expect say(edit game, "tomorrow repair bertha 4").ends_with("spare at 07:00; -9,084 crowns.")
  _ = say(edit game, each("repair bertha off", "tomorrow repair bertha off"))
  expect say(edit game, "status") == unbooked
}

test "tomorrow's warning of bankruptcy counts today's losses too" {
  var game = after(34, ["fire bertha all", "go", "fire diesel all", "repair agnes"])
  expect say(edit game, "tomorrow repair bertha 12") == """
    Bertha is booked from 12:00 tomorrow: 3 hours, and 3,000 crowns in parts.
    If the forecast holds: CUTS at 9-10 11-12 13-14 16-19 21-22; -32,052 crowns.
    Tomorrow: CUTS at 17-18; -15,092 crowns.
    You would be BANKRUPT at midnight tomorrow.
    """
}

test "an order for tomorrow is taken even if today would be lost" {
  var game = after(1, ["fire agnes off"])
  expect say(edit game, "tomorrow fire agnes all") == """
    From midnight: fire agnes all
    If the forecast holds: CUTS all day; -16,032 crowns.
    The Harbor would run OUT OF PATIENCE at 13:00.
    """
}

test "'tomorrow off' drops all of tomorrow's orders and bookings" {
  var game = after(1, ["tomorrow repair bertha 3", "tomorrow charge all"])
  expect say(edit game, "tomorrow off") == """
    Tomorrow follows today's plan.
    If the forecast holds: CUTS at 10-11 18-19 20-22; +6,154 crowns.
    Tomorrow: CUTS at 5-12 13-14 17-18; +4,156 crowns.
    """
}

test "'tomorrow off' keeps today's orders and bookings" {
  var game = after(1, ["repair diesel 23", "charge 0-5"])
  before = say(edit game, "status")
  for rest in ["fire a off", "charge all", "cut c", "repair b", "off"] {
    _ = say(edit game, "tomorrow {rest}")
  }

  expect say(edit game, "status") == before
}
