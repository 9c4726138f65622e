import ./player { after, first_line, hours_shown, say }

test "each change to the plan is confirmed, and reaches the station" {
  var game = Season(1)
  expect first_line(edit game, "fire b 2-22") == "Firing hours for Bertha: 2-22."
  expect first_line(edit game, "charge 1-3") == "Charging hours: 1-3."
  expect first_line(edit game, "cut t h") == "Cut order: Terraces, Harbor, Market, Farms, Clinic."
  expect first_line(edit game, "repair d 9")
    == "Diesel is booked from 09:00: 2 hours, and 2,000 crowns in parts."

  _ = say(edit game, "go")
  expect game.log.find_where(entry => entry.report.flow.outputs[1] > 0) == 5
  expect game.log[22].report.fuel[1] == 0
  expect game.log[2].report.flow.stored > 0
  expect game.log.find_where(entry => entry.report.shift?.unit == :diesel) == 9
  expect game.log[0].orders.cut_order.places[0] == :terraces
}

test "a second cut keeps the order that the first one gave the others" {
  var game = after(1, ["cut t h c"])
  expect first_line(edit game, "cut f") == "Cut order: Farms, Terraces, Harbor, Clinic, Market."
}

test "a repair can be canceled until it begins" {
  var game = after(1, ["repair d"])
  expect first_line(edit game, "repair d off") == "No repair is booked for Diesel."
  for line in ["repair b 23", "go"] { _ = say(edit game, line) }
  expect game.log.sum(entry => entry.books.parts) == 3000
  expect first_line(edit game, "repair b off") == "Bertha is in pieces, so the crew has to finish."
  expect first_line(edit game, "repair b") == "The crew is already at work on Bertha."
}

test "a breakdown stops the day, so that the player can send the crew" {
  var game = after(1, ["fire b all"]), text = ""
  while game.hour() == 0 { text = say(edit game, "go") }
  expect text.contains("BROKE DOWN") and text.ends_with("' to send the crew.")
  expect first_line(edit game, "repair a 0") == "It's already {game.hour().zero_pad(2)}:00."

  hour = game.hour()
  expect say(edit game, "go").lines()[2].starts_with(hour.zero_pad(2))
}

test "only days that have begun are in the log" {
  var game = Season(1)
  expect first_line(edit game, "log") == "The log is empty. Type 'go' to run the first day."
  shown = say(edit game, "go")
  expect shown.starts_with(say(edit game, each("log", "log 1")))
  expect first_line(edit game, each("log 0", "log 2", "log -9223372036854775808"))
    == "The log runs from day 1 to day 1."
}

test "any command can be given at any point in a season" (seed: Int, script: List<Command>) {
  var game = after(seed, ["fire bertha all"])
  for command in script {
    expect not obey(edit game, command).is_blank()
    if game.ending() is none { _ = obey(edit game, :go) }
    if game.ending() is not none { return }
  }
}

test "no orders for tomorrow change anything before midnight" (
  seed: Int,
  today: List<Order>,
  tomorrow: List<Order>,
  is_dropped: Bool,
) {
  var plain = Season(seed)
  for order in today { _ = obey(edit plain, :today(order)) }
  var game = copy plain
  while plain.day() == 0 and plain.ending() is none {
    for order in tomorrow { _ = obey(edit game, :tomorrow(order)) }
    if is_dropped { _ = obey(edit game, :tomorrow_off) }
    plain.play()
    game.play()
    expect game.log == plain.log
  }
}

test "any line gets a reply" (line: Text) {
  var game = Season(1)
  expect not say(edit game, line).is_blank()
}

test "a machine that breaks before its overhaul still calls for the crew" {
  var game = after(1, ["fire b all"]), text = ""
  while game.hour() == 0 {
    before = copy game
    _ = say(edit game, "go")
    if game.island.machines.find_where(machine => machine.condition == :broken) is some(at) {
      game = before
      game.plan.repairs[at] = :today(23)
      text = say(edit game, "go")
    }
  }

  expect text.ends_with("' to send the crew.")
}

// Returns a game that a breakdown has stopped partway through a day, and the broken machine.
fn stopped_game() -> (Season, Unit) {
  var game = after(1, ["fire bertha all"])
  while game.hour() == 0 { game.play() }
  broken =
    game.island.machines.first_where(each => each.condition == :broken) else panic("one has broken")
  (game, broken.unit)
}

test "a stopped day goes on under the new plan, and the crew can be sent at once" {
  var (game, unit) = stopped_game()
  at = game.log.size
  _ = say(edit game, each("repair {unit.name}", "repair {unit.name} {game.hour()}"))
  for line in ["fire diesel all", "cut harbor", "go"] { _ = say(edit game, line) }
  entry = game.log[at]
  expect entry.report.shift?.unit == unit and entry.report.fuel[2] > 0
  expect entry.orders.cut_order.places[0] == :harbor
}

test "the log and the preview of a stopped day meet at the present hour" {
  var (game, _) = stopped_game()
  day = game.day() + 1
  expect first_line(edit game, each("log", "log {day}")) == "--- The log of day {day} ---"
  expect first_line(edit game, "plan") == "--- The plan, by the forecast, for day {day} ---"
  expect hours_shown(edit game, "log") + hours_shown(edit game, "plan")
    == List.filled_by(24, hour => hour)
}

test "an earlier day's log has just that day" {
  var (game, _) = stopped_game()
  expect game.day() > 1 and hours_shown(edit game, "log 1") == List.filled_by(24, hour => hour)
}

test "a repair can't be canceled before its last hour, and can be booked again after it" {
  for (start, reply) in [
    (23, "Diesel is in pieces, so the crew has to finish."),
    (22, "No repair is booked for Diesel."),
  ] {
    var game = after(1, ["repair d {start}"])
    expect not say(edit game, "go").contains("is broken!")
    expect first_line(edit game, "repair d off") == reply
    expect first_line(edit game, "repair d").starts_with("Diesel is booked") == (start == 22)
  }
}

test "looking around, or a mistake, leaves the game just as it was" {
  var (game, _) = stopped_game()
  var untouched = copy game
  line = each(
    "plan",
    "status",
    "log",
    "log 99",
    "rules",
    "help",
    "go on",
    "cut h h",
    "repair a 0",
    "tomorrow plan",
    "tomorrow",
    "tomorrow cut h h",
  )
  expect not respond(edit game, line).is_last and game.plan == untouched.plan
  game.play()
  untouched.play()
  expect game.log == untouched.log
}

test "a cut that the preview didn't foresee is blamed on the cold that caused it" {
  var game = Season(227)
  expect say(edit game, "charge all").contains("no cuts")
  expect say(edit game, "go").contains("Why: it's colder than forecast; Bertha isn't lit;")
}

test "the last reply gives the verdict that the game came to" {
  for (lines, verdict) in [
    (["fire agnes all"], "ran out of patience"),
    (["fire agnes all", "fire bertha all", "fire diesel all"], "The cash box is empty"),
  ] {
    var game = after(1, lines), reply = Reply { text: "" }
    while not reply.is_last {
      for machine in copy game.island.machines {
        if machine.condition == :broken { _ = say(edit game, "repair {machine.unit.name}") }
      }

      reply = respond(edit game, "go")
    }

    expect reply.text.contains(verdict) and not reply.text.contains("YOU WIN")
  }
}

test "a preview never blames its own forecast, on any day" (seed: Int) {
  var game = Season(seed)
  while game.ending() is none {
    for line in ["plan", "tomorrow plan"] {
      expect not say(edit game, line).words().list().join(" ").contains("than forecast")
    }

    game.play()
  }
}
