// These tests run the real main on a simulated machine.
import server/scenarios { becomes_true, run_command, start_command }

fn with_game(scene: fn()) { scenarios.run(main, autostart: false, scene) }

test "a seed repeats a season, however much the player looks around" with scenarios {
  with_game(() => {
    plain = run_command("--seed 7", input: "fire b all\ngo\ngo\n")
    curious = run_command("--seed 7", input: "plan\nfire b all\nstatus\nplan\ngo\nlog\nplan\ngo\n")
    (_, some(ending)) = plain.stdout.cut_text("--- The log of day 2") else panic("no second day")
    expect plain.exit_code == 0 and curious.stdout.ends_with(ending)
    expect not run_command("--seed 8", input: "fire b all\ngo\ngo\n").stdout.ends_with(ending)
  })
}

test "nothing is read after the game ends" with scenarios {
  with_game(() => {
    expect run_command("--seed 1", input: "quit\ngo\n").stdout.ends_with("candles.\n\n")
    lost = run_command("--seed 1", input: "fire agnes off\ngo\ngo\nhelp\n")
    expect lost.exit_code == 0 and lost.stdout.count("YOU LOSE") == 1
    expect not lost.stdout.contains("fire MACHINE")
  })
}

test "blank lines are skipped, and damaged ones are refused" with scenarios {
  with_game(() => {
    result = run_command("", input: concat(["\n  \r\n", [u8(0xff), 0], "\nhelp"]))
    expect result.exit_code == 0 and result.stdout.count("I don't follow") == 1
    expect result.stdout.contains("fire MACHINE")
  })
}

test "each reply arrives before the next line is typed" with scenarios {
  with_game(() => {
    game = start_command("--seed 1")
    expect becomes_true(1s, () => game.stdout().contains("=== Day 1 of 14"))
    game.type_text("go\n")
    expect becomes_true(1s, () => game.stdout().contains("=== Day 2 of 14"))
    game.close_input()
    expect game.wait_for_exit(1s) == 0
  })
}

test "a bad option is refused" with scenarios {
  with_game(() => {
    expect run_command("--seed soon").exit_code == 2
    expect run_command("--help").stdout.contains("--seed")
  })
}

test "the seed that a new game shows plays it again" with scenarios {
  with_game(() => {
    first = run_command("", input: "go\n").stdout
    (_, some(rest)) = first.cut_text("(seed ") else panic("no seed is shown")
    expect run_command("--seed {rest.cut(')').0}", input: "go\n").stdout == first
  })
}
