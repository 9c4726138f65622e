// These tests run the real main on a simulated machine.
import server/scenarios { becomes_true, run_command, start_command }
import ./player

fn with_game(scene: fn()) { scenarios.run(main, autostart: false, scene) }

test "a seed repeats a season, however much the player looks around" with scenarios {
  with_game(() => {
    plain = run_command("--seed 7", input: "fire b all\ngo\ngo\n")
    curious = run_command("--seed 7", input: "plan\nfire b all\nstatus\nplan\ngo\nlog\nplan\ngo\n")
    (_, some(ending)) = plain.stdout.cut_text("--- The log of day 2") else panic("no second day")
    expect plain.exit_code == 0 and curious.stdout.ends_with(ending)
    expect not run_command("--seed 8", input: "fire b all\ngo\ngo\n").stdout.ends_with(ending)
  })
}

test "nothing is read after the game ends" with scenarios {
  with_game(() => {
    expect run_command("--seed 1", input: "quit\ngo\n").stdout.ends_with("candles.\n\n")
    lost = run_command("--seed 1", input: "fire agnes off\ngo\ngo\nhelp\n")
    expect lost.exit_code == 0 and lost.stdout.count("YOU LOSE") == 1
    expect not lost.stdout.contains("fire MACHINE")
  })
}

test "blank lines are skipped, and damaged ones are refused" with scenarios {
  with_game(() => {
    result = run_command("", input: concat(["\n  \r\n", [u8(0xff), 0], "\nhelp"]))
    expect result.exit_code == 0 and result.stdout.count("I don't follow") == 1
    expect result.stdout.contains("fire MACHINE")
  })
}

test "each reply arrives before the next line is typed" with scenarios {
  with_game(() => {
    game = start_command("--seed 1")
    expect becomes_true(1s, () => game.stdout().contains("=== Day 1 of 14"))
    game.type_text("go\n")
    expect becomes_true(1s, () => game.stdout().contains("=== Day 2 of 14"))
    game.close_input()
    expect game.wait_for_exit(1s) == 0
  })
}

test "a bad option is refused" with scenarios {
  with_game(() => {
    refusal = run_command("--seed soon")
    expect refusal.exit_code == 2 and refusal.stdout == "" and refusal.stderr.contains("--seed")
    expect run_command("--help").stdout.contains("--seed")
  })
}

test "the seed that a new game shows plays it again" with scenarios {
  with_game(() => {
    first = run_command("", input: "go\n").stdout
    (_, some(rest)) = first.cut_text("(seed ") else panic("no seed is shown")
    expect run_command("--seed {rest.cut(')').0}", input: "go\n").stdout == first
  })
}

// Plays a game to the end of these lines, and returns all that it printed.
fn transcript(seed: Int, lines: Str) -> Text {
  result = run_command("--seed {seed}", input: lines)
  expect result.exit_code == 0 and result.stderr == ""
  result.stdout
}

test "'help' and '?' each show the commands, and 'quit' ends the game" with scenarios {
  with_game(() => {
    expect transcript(3, "help\n\n?\nquit\ngo\n").ends_with(
      "+1,762 crowns.\n\n{manual.help}\n\n{manual.help}\n\n"
        + "You hang up the keys and leave the island to its candles.\n\n"
    )
  })
}

test "mistakes are named, and loose typing is taken" with scenarios {
  with_game(() => {
    mistakes = "fire\nrepair wind 3\ncut moon\ncut farms f\ncharge 6-6\n"
    loose = "  FIRE B 22-4, 5-9 \ncut Terr,h\ncharge 0-24\n"
    expect transcript(3, "{mistakes}{loose}status\n").contains("""
      Name a machine: agnes, bertha or diesel.

      Name a machine: agnes, bertha or diesel.

      Name places from: clinic, harbor, market, terraces, farms.

      Name each place only once.

      Give hours such as '6-22', '5-9 16-22', '22-4', 'all' or 'off'.

      Firing hours for Bertha: 5-9 22-4.
      If the forecast holds: CUTS at 18-19; +8,030 crowns.
      Tomorrow: CUTS at 5-8 9-12 13-14 15-19; -868 crowns.

      Cut order: Terraces, Harbor, Market, Farms, Clinic.
      If the forecast holds: CUTS at 18-19; +7,848 crowns.
      Tomorrow: CUTS at 5-7 8-10 11-14 15-19; -2,016 crowns.
      The Terraces would run OUT OF PATIENCE at 18:00 tomorrow.

      Charging hours: all.
      If the forecast holds: no cuts, 268 kW to spare at 16:00; +6,516 crowns.
      Tomorrow: CUTS at 16-18; +1,238 crowns.

      === Day 1 of 14, 00:00. Cash: 40,000 crowns ===
      Machine  state          wear  risk/day  fire      repair
      Agnes    making 450 kW   35%        5%  all       4 h, 4,000
      Bertha   cold            20%        1%  5-9 22-4  3 h, 3,000
      Diesel   cold            25%        2%  off       2 h, 2,000
      Battery  1200 of 2400 kWh, charge all
      """)
  })
}

test "'log' shows a day again as it was played, or says why it can't" with scenarios {
  with_game(() => {
    text = transcript(7, "log\nfire bertha all\ngo\ngo\nlog 1\nlog\nlog 0\nlog 3\nlog one\n")
    expect text.contains("\n\nThe log is empty. Type 'go' to run the first day.\n\n")

    logs = text.split_text("\n\n").filter(paragraph => paragraph.starts_with("--- The log"))
    expect logs.size == 4 and logs[2..] == logs[..2]
    expect logs[0].ends_with("66,370 sales - 44,540 fuel - 0 parts - 26,400 wages = -4,570")
    expect logs[1].ends_with("42,400 sales - 27,754 fuel - 0 parts - 17,600 wages = -2,954")
    expect text.ends_with("""
      The log runs from day 1 to day 2.

      The log runs from day 1 to day 2.

      Give the day as a number, as in 'log 1'.


      """)
  })
}

test "a breakdown trips the diesel, and repairs that can't be done are refused" with scenarios {
  with_game(() => {
    until_the_repair = "fire diesel all\nthrottle 100\ngo\nrepair agnes 5\nrepair agnes\ngo\n"
    during_it = "repair agnes off\nrepair agnes 3\ntomorrow repair agnes off\n"
    text = transcript(76, until_the_repair + during_it)
    expect text.contains("""
      22   5  1025   97  -612  413 BROKEN      - warmup +285   285   31    -  20   47
           Agnes BROKE DOWN while making 1200 kW.
           A jolt of 1200 kW TRIPPED Diesel: 118 kW more is gone.
      """)
    expect text.contains("""
      Agnes is broken! Type 'repair agnes' to send the crew.

      It's already 23:00.

      Agnes is booked from 23:00: 8 hours, and 20,000 crowns in parts.
      """)
    expect text.contains("\nAgnes    in repair for 7 h   41%        8%  all   under way\n")
    expect text.ends_with("""
      Tomorrow: no cuts, 965 kW to spare at 16:00; +9,136 crowns.

      Agnes is in pieces, so the crew has to finish.

      The crew is already at work on Agnes.

      No repair is booked for Agnes tomorrow.
      If the forecast holds: CUTS at 0-3 4-13; +1,310 crowns.
      Tomorrow: no cuts, 965 kW to spare at 16:00; +9,136 crowns.


      """)
  })
}

test "a game is lost to the town's patience" with scenarios {
  with_game(() => {
    expect transcript(1, "fire agnes off\ngo\nhelp\n").ends_with("""
      Money   4,628 sales - 0 fuel - 0 parts - 14,300 wages = -9,672

      YOU LOSE. The Clinic ran out of patience, and the council takes your keys.
      Cuts in 13 of 13 hours. Average patience: 11. Cash: 30,328 crowns.


      """)
  })
}

test "a game is lost to debt, after two mornings' warning" with scenarios {
  with_game(() => {
    text = transcript(66, "fire bertha all\nfire diesel all\nrepair agnes 0\ngo\ngo\ngo\nstatus\n")
    expect text.contains("\nYou would be BANKRUPT at midnight tomorrow.\n\n--- The log of day 2")
    expect text.contains("\nYou would be BANKRUPT at midnight.\n\n--- The log of day 3")
    expect text.ends_with("""
      Money   71,950 sales - 56,102 fuel - 0 parts - 26,400 wages = -10,552

      YOU LOSE. The cash box is empty, and the stokers walk out.
      Cuts in 1 of 72 hours. Average patience: 65. Cash: -2,610 crowns.


      """)
  })
}

test "a game is won, and its last day has no tomorrow" with scenarios {
  with_game(() => {
    last_days = "go\ntomorrow plan\ntomorrow throttle 200\ntomorrow off\ngo\n"
    text = transcript(12, "{player.until_day_13}\n{last_days}")
    expect text.contains("""
      If the forecast holds: no cuts, 218 kW to spare at 13:00; +5,490 crowns.

      The ship comes at midnight.

      The ship comes at midnight.

      The ship comes at midnight.

      --- The log of day 14 ---
      """)
    expect text.ends_with("""
      YOU WIN. The supply ship rounds the point, and the island is still lit.
      They name the new boiler after you.
      Cuts in 0 of 336 hours. Average patience: 88. Cash: 155,632 crowns.


      """)
  })
}
