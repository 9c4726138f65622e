// Reads what the player types.
import ./grid { DieselOutput, Throttle }
import ./machines { Unit }
import ./plan { Timetable, all_day, no_hours }
import ./town { Hour, Place }

// A change to the plan.
pub type Order =
  | fire(Unit, Timetable)
  | charge(Timetable)
  | repair(Unit, Hour?)  // With no hour, it's as soon as possible.
  | cancel_repair(Unit)
  | cut(List<Place>)
  | throttle(Throttle)

pub type Command =
  | today(Order)
  | tomorrow(Order)
  | tomorrow_off
  | go
  | plan
  | tomorrow_plan
  | status
  | log(day: Int?)
  | rules
  | help
  | quit

pub table Mistake | message: Str {
  unknown_command | "I don't follow. Type 'help' for the commands."
  unknown_unit    | "Name a machine: agnes, bertha or diesel."
  unknown_place   | "Name places from: clinic, harbor, market, terraces, farms."
  repeated_place  | "Name each place only once."
  bad_hours       | "Give hours such as '6-22', '5-9 16-22', '22-4', 'all' or 'off'."
  bad_repair      | "Give the repair a starting hour from 0 to 23, or 'off' to cancel it."
  bad_throttle    | "Give the throttle in kW, from 100 to 600, or 'off'."
  bad_day         | "Give the day as a number, as in 'log 1'."
}

// A name can be shortened, since no two of a kind begin with the same letter.
fn parse_unit(word: Str) -> Unit {
  Unit.all.first_where(unit => unit.name.starts_with(word)) else fail Mistake.unknown_unit
}

fn parse_places(words: [Str]) -> List<Place> {
  if words.is_empty() { fail Mistake.unknown_place }
  var places = List<Place>()
  for word in words {
    place =
      Place.all.first_where(each => each.name.starts_with(word)) else fail Mistake.unknown_place
    if places.has(place) { fail Mistake.repeated_place }
    places.push(place)
  }

  places
}

fn parse_hour(word: Str) -> Hour? { Hour.of(try word.parse_digits(10)) }

// Reads "6-22" or "22-4", and returns the first hour and the number of hours.
fn parse_span(word: Str) -> (Hour, Int)? {
  (start, some(end)) = word.cut('-') else return none
  from = try parse_hour(start)
  until = if end == "24" { 24 } else { try parse_hour(end) }
  if until == from { return none }  // This could mean no hours or all of them.
  (from, if until > from { until - from } else { until + 24 - from })
}

fn parse_timetable(words: [Str]) -> Timetable {
  if words is ["all"] { return all_day }
  if words is ["off"] { return no_hours }
  if words.is_empty() { fail Mistake.bad_hours }

  var timetable = no_hours
  for word in words {
    (from, hours) = parse_span(word) else fail Mistake.bad_hours
    for hour in from..from + hours { timetable[hour % 24] = true }
  }

  timetable
}

fn parse_repair(unit: Unit, words: [Str]) -> Order {
  match words {
    [] => :repair(unit, none)
    ["off"] => :cancel_repair(unit)
    [word] => :repair(unit, parse_hour(word) else fail Mistake.bad_repair)
    else => fail Mistake.bad_repair
  }
}

fn parse_throttle(words: [Str]) -> Throttle {
  [word] = words else fail Mistake.bad_throttle
  if word == "off" { return :off }
  number = word.parse_digits(10) else fail Mistake.bad_throttle
  :at(DieselOutput.of(number) else fail Mistake.bad_throttle)
}

fn parse_order(words: [Str]) -> Order {
  match words {
    ["fire", unit, ..] => :fire(parse_unit(unit), parse_timetable(words[2..]))
    ["repair", unit, ..] => parse_repair(parse_unit(unit), words[2..])
    ["fire"] | ["repair"] => fail Mistake.unknown_unit
    ["charge", ..] => :charge(parse_timetable(words[1..]))
    ["cut", ..] => :cut(parse_places(words[1..]))
    ["throttle", ..] => :throttle(parse_throttle(words[1..]))
    else => fail Mistake.unknown_command
  }
}

pub fn parse(line: Str) -> Command {
  lower = line.lower_ascii().replace(",", " ")
  words = lower.words().list()
  match words {
    ["go"] => :go
    ["plan"] => :plan
    ["tomorrow", "plan"] => :tomorrow_plan
    ["tomorrow", "off"] => :tomorrow_off
    ["tomorrow", ..] => :tomorrow(parse_order(words[1..]))
    ["status"] => :status
    ["log"] => :log(none)
    ["log", day] => :log(day.to_int() else fail Mistake.bad_day)
    ["rules"] => :rules
    ["help"] | ["?"] => :help
    ["quit"] => :quit
    else => :today(parse_order(words))
  }
}
