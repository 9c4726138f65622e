// Planning tomorrow, as a player meets it: lines are typed, and the replies are read.
import ./season { Season }
import ./session

fn say(edit game: Season, line: Str) -> Text { session.respond(edit game, line).text }

fn after(seed: Int, lines: [Str]) -> Season {
  var game = Season(seed)
  for line in lines { _ = say(edit game, line) }
  game
}

// The season that test/run.sh wins, on the morning of day 13.
fn day_13() -> Season {
  script = """
    fire bertha all; charge all; go; go; go; repair agnes 22; fire diesel 21-8; go; go;
    fire diesel off; repair bertha 23; go; go; go; go; repair agnes 22; fire diesel 21-8; go; go;
    fire diesel 15-22; go
    """
  after(12, script.split(';').list())
}

test "cuts that follow a late repair are seen the day before" {
  var game = after(9, ["fire bertha 2-22", "charge all"])
  expect say(edit game, "repair agnes 22") == """
    Agnes is booked from 22:00: 4 hours, and 4,000 crowns in parts.
    If the forecast holds: no cuts, 6 kW to spare at 23:00; +4,580 crowns.
    Tomorrow: CUTS at 0-11; -1,834 crowns.
    """
}

test "tomorrow's plan has all 24 hours, even after the one that would lose the game" {
  var game = Season(1)
  lines = say(edit game, "tomorrow plan").lines().map(line => "{line}")
  expect lines.filter_map(line => line.first_bytes(2).to_int()) == List.filled_by(24, hour => hour)
  expect lines.first_items(3).join("\n") == """
    --- The plan, by the forecast, for day 2 ---
    hr  °C  need used spare wind  Agnes Bertha Diesel batt level lost coal oil mood
    00   2  1200 1200     1    0   1200      -      -    -     1    -  700   -   42
    """
  expect lines.last_items(4).join("\n") == """
    23   7   971  971   178 gale    650      -      - -321   178    -  453   -    0
    Energy  28,197 kWh supplied = 27,646 used + 498 stored + 53 lost
    Fuel    13,669 kg of coal and 0 L of oil
    Money   55,292 sales - 27,338 fuel - 0 parts - 26,400 wages = +1,554
    """
}

test "there's no plan for tomorrow if today is lost" {
  var game = after(1, ["fire agnes off"])
  expect say(edit game, "tomorrow plan") == "By the forecast, the game is lost today."
}

test "day 13 looks ahead to day 14, which has no tomorrow" {
  var game = day_13()
  expect say(edit game, "tomorrow plan")
    .starts_with("--- The plan, by the forecast, for day 14 ---")
  expect not say(edit game, "go").contains("Tomorrow")
  expect say(edit game, "tomorrow plan") == "The ship comes at midnight."

  // That's the answer even if the last day would be lost.
  for unit in ["agnes", "bertha"] { _ = say(edit game, "fire {unit} off") }
  expect say(edit game, "status").contains("OUT OF PATIENCE")
  expect say(edit game, "tomorrow plan") == "The ship comes at midnight."
}
