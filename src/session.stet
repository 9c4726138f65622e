// Carries out the player's commands, or says why it can't, and puts the replies together.
import ./briefing
import ./commands { Command, Order }
import ./crew
import ./journal
import ./machines { Unit, unit_count }
import ./manual
import ./plan { Booking, Changes, Plan }
import ./season { Entry, Season }
import ./wording

const preview_title = "The plan, by the forecast, for day"

pub data Reply { text: Text, is_last: Bool = false }

pub fn respond(edit game: Season, line: Str) -> Reply {
  require game.ending() is none
  proved require game.ending() is none

  // The game goes on until it's won, lost or given up, and a mistake changes nothing.
  claim if commands.parse(line) returns command {
    is_obeyed(command, old game, game)
      and result.is_last == (command is :quit or game.ending() is not none)
  } else {
    identical(game, old game) and not result.is_last
  }

  command = commands.parse(line) catch mistake { return Reply { text: mistake.message } }
  text = obey(edit game, command)
  Reply { text, is_last: command is :quit or game.ending() is not none }
}

// An order changes its own part of the plan, and no other.
spec fn is_carried_out(order: Order, game: Season, after: Plan) -> Bool {
  var wanted = game.plan
  match order {
    :fire(unit, timetable) => wanted.is_lit[Int(unit)] = timetable
    :charge(timetable) => wanted.is_charging = timetable
    :throttle(throttle) => wanted.throttle = throttle
    :repair(unit, hour) => {
      from = hour else game.hour()
      if from >= game.hour() and not game.is_in_repair(unit) {
        wanted.repairs[Int(unit)] = :today(from)
      }
    }
    :cancel_repair(unit) => if not game.is_in_repair(unit) { wanted.repairs[Int(unit)] = none }
    :cut(places) => {
      if not after.cut_order.is_led_by(places) { return false }
      if not after.cut_order.keeps_the_rest(game.plan.cut_order, places) { return false }
      wanted.cut_order = after.cut_order
    }
  }

  after == wanted
}

// An order for tomorrow sets its own part of tomorrow's plan, and no other. It leaves a machine
// alone if the crew has her or is coming for her today.
spec fn is_noted_for_tomorrow(order: Order, game: Season, after: Plan) -> Bool {
  var wanted = game.plan
  match order {
    :fire(unit, timetable) => wanted.tomorrow.is_lit[Int(unit)] = timetable
    :charge(timetable) => wanted.tomorrow.is_charging = timetable
    :throttle(throttle) => wanted.tomorrow.throttle = throttle
    :repair(unit, hour) => if not game.is_in_repair(unit) and not wanted.is_due(Int(unit), 23) {
      wanted.repairs[Int(unit)] = :tomorrow(hour else 0)
    }
    :cancel_repair(unit) => if not wanted.is_due(Int(unit), 23) { wanted.repairs[Int(unit)] = none }
    :cut(places) => {
      fixed = after.tomorrow.cut_order else return false
      earlier = game.plan.tomorrow.cut_order else game.plan.cut_order
      if not (fixed.is_led_by(places) and fixed.keeps_the_rest(earlier, places)) { return false }
      wanted.tomorrow.cut_order = fixed
    }
  }

  after == wanted
}

spec fn is_tomorrow_dropped(before: Plan, after: Plan) -> Bool {
  after == Plan { ..before, repairs: after.repairs, tomorrow: Changes {} }
    and every at in 0..unit_count {
      after.repairs[at] == (if before.is_due(at, 23) { before.repairs[at] } else { none })
    }
}

// What the player orders is what the station does. Only 'go' moves the game on, and looking changes
// nothing at all.
spec fn is_obeyed(command: Command, before: Season, after: Season) -> Bool {
  stands_still = season.differs_only_in_plan(before, after)
  match command {
    :go => season.is_one_go(before, after)
    :today(order) => stands_still and is_carried_out(order, before, after.plan)
    :tomorrow(_) | :tomorrow_off if before.day() == season.days - 1 => identical(after, before)
    :tomorrow(order) => stands_still and is_noted_for_tomorrow(order, before, after.plan)
    :tomorrow_off => stands_still and is_tomorrow_dropped(before.plan, after.plan)
    :plan | :tomorrow_plan | :status | :log(_) | :rules | :help | :quit => identical(after, before)
  }
}

fn obey(edit game: Season, command: Command) -> Text {
  proved require game.ending() is none
  claim is_obeyed(command, old game, game)

  // No command for tomorrow changes anything before midnight.
  claim if command is :tomorrow(_) | :tomorrow_off | :tomorrow_plan {
    (old game).plan.has_same_today(game.plan)
  }

  if command is :tomorrow(_) | :tomorrow_off | :tomorrow_plan and game.is_last_day() {
    return "The ship comes at midnight."
  }

  match command {
    :today(order) => order_today(edit game, order)
    :tomorrow(order) => order_tomorrow(edit game, order)
    :tomorrow_off => {
      game.plan.drop_tomorrow()
      with_outlook(game, wording.tomorrow_dropped)
    }
    :tomorrow_plan => {
      entries = game.preview_tomorrow() else return "By the forecast, the game is lost today."
      hourly(game, preview_title, game.day() + 1, entries)
    }
    :go => go(edit game)
    :plan => hourly(game, preview_title, game.day(), game.preview())
    :status => briefing.status(game)
    :log(day) => past_log(game, day)
    :rules => manual.rules()
    :help => manual.help
    :quit => "You hang up the keys and leave the island to its candles."
  }
}

fn order_today(edit game: Season, order: Order) -> Text {
  match order {
    :fire(unit, timetable) => {
      game.plan.is_lit[Int(unit)] = timetable
      with_outlook(game, wording.from_now(:fire(unit, timetable)))
    }
    :charge(timetable) => {
      game.plan.is_charging = timetable
      with_outlook(game, wording.from_now(:charge(timetable)))
    }
    :repair(unit, hour) => book_repair(edit game, unit, :today(hour else game.hour()))
    :cancel_repair(unit) => {
      if game.is_in_repair(unit) {
        return "{unit.title} is in pieces, so the crew has to finish."
      }

      game.plan.repairs[Int(unit)] = none
      with_outlook(game, wording.not_booked(unit))
    }
    :cut(places) => {
      game.plan.cut_order = game.plan.cut_order.led_by(places)
      with_outlook(game, wording.from_now(:cut(game.plan.cut_order)))
    }
    :throttle(throttle) => {
      game.plan.throttle = throttle
      with_outlook(game, wording.from_now(:throttle(throttle)))
    }
  }
}

fn order_tomorrow(edit game: Season, order: Order) -> Text {
  match order {
    :fire(unit, timetable) => {
      game.plan.tomorrow.is_lit[Int(unit)] = timetable
      with_outlook(game, wording.from_midnight(:fire(unit, timetable)))
    }
    :charge(timetable) => {
      game.plan.tomorrow.is_charging = timetable
      with_outlook(game, wording.from_midnight(:charge(timetable)))
    }
    :repair(unit, hour) => book_repair(edit game, unit, :tomorrow(hour else 0))
    :cancel_repair(unit) => {
      game.plan.cancel_repair_tomorrow(unit)
      with_outlook(game, wording.not_booked_tomorrow(unit))
    }
    :cut(places) => {
      cut_order = game.plan.cut_order_tomorrow().led_by(places)
      game.plan.tomorrow.cut_order = cut_order
      with_outlook(game, wording.from_midnight(:cut(cut_order)))
    }
    :throttle(throttle) => {
      game.plan.tomorrow.throttle = throttle
      with_outlook(game, wording.from_midnight(:throttle(throttle)))
    }
  }
}

fn with_outlook(game: Season, change: Str) -> Text { "{change}\n{briefing.outlook(game)}" }

fn book_repair(edit game: Season, unit: Unit, booking: Booking) -> Text {
  if game.is_in_repair(unit) { return "The crew is already at work on {unit.title}." }
  if booking is :today(hour) and hour < game.hour() {
    return "It's already {wording.clock(game.hour())}."
  }

  if booking is :tomorrow(_) and game.plan.is_booked_today(unit) {
    return "{unit.title} is already booked for today."
  }

  game.plan.repairs[Int(unit)] = booking
  job = crew.estimate(game.island.machines[Int(unit)])
  with_outlook(game, wording.booked(unit, booking, job))
}

fn hourly(game: Season, title: Str, day: Size, entries: [Entry]) -> Text {
  lines = journal.hours(entries, game.forecast(day)) + journal.totals(entries)
  "--- {title} {day + 1} ---\n{lines.join("\n")}"
}

fn past_log(game: Season, number: Int?) -> Text {
  days_begun = game.log.size.ceil_div(24)
  if days_begun == 0 { return "The log is empty. Type 'go' to run the first day." }

  day = number else days_begun
  if not (1 <= day <= days_begun) { return "The log runs from day 1 to day {days_begun}." }
  hourly(game, "The log of day", day - 1, game.entries(day - 1))
}

fn go(edit game: Season) -> Text {
  proved require game.ending() is none

  day = game.day()
  from = game.hour()
  game.play()
  log = hourly(game, "The log of day", day, game.entries(day)[from..])
  if game.ending() is some(ending) { return "{log}\n\n{briefing.verdict(game, ending)}" }

  var text = "{log}\n\n{briefing.status(game)}"
  for machine in game.island.machines {
    unit = machine.unit
    if machine.condition == :broken and not game.plan.is_waiting_for_crew(unit, game.hour()) {
      text.add("\n{unit.title} is broken! Type 'repair {unit.name}' to send the crew.")
    }
  }

  text
}
