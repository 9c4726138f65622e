// The diesel's throttle, as a player meets it: lines are typed, and the replies are read.
import ./grid { DieselOutput }
import ./manual
import ./plan { Timetable }
import ./player { after, say }
import ./season { Season }

test "the throttle saves oil in the outlook and the preview, until it's turned off" {
  var game = after(10, ["fire diesel 15-22", "charge all"])
  unthrottled = say(edit game, "plan")
  expect unthrottled.contains(" and 756 L of oil\n")
  expect say(edit game, "throttle 100") == """
    Diesel throttle: 100 kW.
    If the forecast holds: no cuts, 136 kW to spare at 00:00; +7,410 crowns.
    Tomorrow: no cuts, 545 kW to spare at 05:00; +17,942 crowns.
    """
  expect say(edit game, "plan").ends_with("""
    15   6  1300 1300   587   87   1200      - warmup  -13  2349    -  700  20   61
    16   5  1875 1875   565   40   1200      -    100 -535  1814    -  700  48   61
    17   5  1875 1875   600   75   1200      -    100 -500  1314    -  700  48   61
    18   5  1835 1835   686  121   1200      -    100 -414   900    -  700  48   61
    19   5  1555 1555  1022  177   1200      -    100  -78   822    -  700  48   61
    20   5  1555 1555  1090  245   1200      -    100  -10   812    -  700  48   61
    21   5  1555 1555  1169  324   1200      -    100  +63   875    6  700  48   61
    22   5  1025 1025  1188  413   1200      -      - +530  1405   58  700   -   61
    23   5  1025 1025  1288  513   1112      -      - +540  1945   60  661   -   62
    Energy  37,644 kWh supplied = 34,220 used + 3,088 stored + 336 lost
    Fuel    16,083 kg of coal and 308 L of oil
    Money   68,440 sales - 34,630 fuel - 0 parts - 26,400 wages = +7,410
    """)
  expect say(edit game, "throttle off") == """
    Diesel throttle: off.
    If the forecast holds: no cuts, 136 kW to spare at 00:00; +4,474 crowns.
    Tomorrow: no cuts, 545 kW to spare at 05:00; +18,214 crowns.
    """
  expect say(edit game, "plan") == unthrottled
}

test "the day follows the throttle, which is still set the next morning" {
  var game = after(12, ["fire diesel 4-22", "throttle 200"])
  day = say(edit game, "go")
  expect day.contains("""
    11  11  1295 1295  1022  177    940      -    178    -  1805    -  583  70   61
    """)
  expect day.contains("""
    15  11  1075 1075  1228   28    947      -    100    -  1805    -  587  48   61
    16   8  1740 1740   647   40   1147      -    200 -353  1452    -  677  76   61
    17   8  1740 1740   729   69   1200      -    200 -271  1181    -  700  76   61
    18   7  1745 1745   742   87   1200      -    200 -258   923    -  700  76   61
    19   7  1465 1465  1131  196   1169      -    100    -   923    -  687  48   61
    """)
  expect day.contains("\nBattery  1168 of 2400 kWh, charge off, diesel throttle 200\n\n")
  expect day.ends_with("Tomorrow: no cuts, 666 kW to spare at 16:00; +10,474 crowns.")
}

test "a throttle for tomorrow is listed last, previewed, and takes over at midnight" {
  var game = after(2, ["fire bertha 2-14", "charge all", "fire diesel 15-22"])
  expect say(edit game, "tomorrow throttle 250") == """
    From midnight: throttle 250
    If the forecast holds: no cuts, 745 kW to spare at 05:00; +4,150 crowns.
    Tomorrow: no cuts, 280 kW to spare at 07:00; +4,892 crowns.
    """
  for line in ["tomorrow cut farms", "throttle 600"] { _ = say(edit game, line) }
  expect say(edit game, "status").contains("""
    Battery  1200 of 2400 kWh, charge all, diesel throttle 600
    From midnight: cut farms market harbor terraces clinic
    From midnight: throttle 250

    Cut order
    """)
  expect say(edit game, "tomorrow plan").contains("""
    18   5  1835 1835   775  266   1144      -    250 -175  1373    -  675  90   63
    19   4  1600 1600  1015  215   1200      -    250  +59  1432    6  700  90   63
    20   4  1600 1600   969  169   1200      -    250  +18  1450    1  700  90   63
    21   4  1600 1600   928  128   1200      -    250  -22  1428    -  700  90   63
    """)
  day = say(edit game, "go")
  expect day.contains("\nFuel    17,599 kg of coal and 677 L of oil\n")
  expect day.contains("\nBattery  2400 of 2400 kWh, charge all, diesel throttle 250\n\n")
}

test "'tomorrow throttle off' is an order of its own, which 'tomorrow off' drops" {
  var game = after(16, ["fire diesel 15-22", "charge all", "throttle 300"])
  expect say(edit game, "tomorrow throttle off") == """
    From midnight: throttle off
    If the forecast holds: no cuts, 379 kW to spare at 09:00; -450 crowns.
    Tomorrow: no cuts, 341 kW to spare at 09:00; +6,168 crowns.
    """
  expect say(edit game, "throttle 150").ends_with("341 kW to spare at 09:00; +5,820 crowns.")
  expect say(edit game, "status")
    .contains("charge all, diesel throttle 150\nFrom midnight: throttle off\n\n")
  expect say(edit game, "tomorrow off").ends_with("341 kW to spare at 09:00; +9,924 crowns.")
  for line in ["tomorrow throttle 600", "throttle off"] { _ = say(edit game, line) }
  expect say(edit game, "status").contains("kWh, charge all\nFrom midnight: throttle 600\n\n")
}

test "a throttle that's refused changes nothing" {
  var game = after(1, ["throttle 600"])
  expect say(edit game, each("throttle", "throttle 99", "throttle +200", "tomorrow throttle all"))
    == "Give the throttle in kW, from 100 to 600, or 'off'."
  expect say(edit game, "status").contains("kWh, charge off, diesel throttle 600\n\n")
}

test "a throttle waits for the day that the diesel is fired" {
  var game = after(26, ["fire bertha all", "throttle 100"])
  expect say(edit game, "go").contains("\nFuel    16,578 kg of coal and 0 L of oil\n")
  for line in ["fire diesel 15-22", "fire bertha 2-14", "charge all"] { _ = say(edit game, line) }
  expect say(edit game, "go").contains("\nFuel    14,430 kg of coal and 308 L of oil\n")
}

const warning = "But a throttle runs the battery down, which can cause cuts in later hours."

fn dark_hours(game: Season) -> List<Int> {
  game.log.filter(entry => entry.report.has_cuts()).map(entry => Int(entry.report.hour))
}

test "a throttle can cause a cut, and the rules say so" {
  expect dark_hours(after(5, ["fire diesel 15-22", "go"])) == []
  var game = after(5, ["fire diesel 15-22", "throttle 200", "go"])
  expect dark_hours(game) == [17, 18]
  expect say(edit game, "rules").contains("rather than cut anyone.\n{warning}\n")
}

test "any cut that a throttle causes comes about in the way that the rules warn of" (
  seed: Int,
  throttle: DieselOutput,
  is_charging: Timetable,
) {
  var free = after(seed, ["fire diesel all"])
  free.plan.is_charging = is_charging
  var held = copy free
  _ = say(edit held, "throttle {throttle}")
  while free.ending() is none { free.play() }
  while held.ending() is none { held.play() }

  var has_run_down = false
  for at, entry in held.log.first_items(free.log.size) {
    if entry.report.has_cuts() and not free.log[at].report.has_cuts() {
      expect has_run_down and manual.rules().contains(warning)
    }

    if entry.after.charge < free.log[at].after.charge { has_run_down = true }
  }
}
