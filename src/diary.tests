// A plain model of the player's orders, which keeps a page for each day of the season and counts
// bookings in hours from its start. Whole seasons are typed into the game, and checked against it.
import ./grid { Throttle }
import ./machines { Unit }
import ./season { Entry, Season }
import ./session
import ./town { Place }

// These all leave enough burning for a season to last.
table Hours | typed: Str | from: Int | until: Int {
  whole_day | "all"      | 0         | 24
  early     | "0-21"     | 0         | 21
  late      | "2-24"     | 2         | 24
}

// Bookings near midnight wait for each other, and run past it.
table Start    | typed: Str | hour: Int? {
  soonest      | ""         | none
  first        | "0"        | 0
  second       | "1"        | 1
  last_but_one | "22"       | 22
  last         | "23"       | 23
}

table Setting | typed: Str | throttle: Throttle {
  open        | "off"      | :off
  low         | "100"      | :at(100)
  high        | "400"      | :at(400)
}

type Day = today | tomorrow

type Step =
  | fire(Day, Unit, Hours)
  | charge(Day, Hours)
  | cut(Day, Place)
  | throttle(Day, Setting)
  | repair(Day, Unit, Start)
  | cancel(Day, Unit)
  | off
  | go

fn prefix(day: Day) -> Str {
  if day == :tomorrow { "tomorrow " } else { "" }
}

fn typed(step: Step) -> Text {
  match step {
    :fire(day, unit, hours) => "{prefix(day)}fire {unit.name} {hours.typed}"
    :charge(day, hours) => "{prefix(day)}charge {hours.typed}"
    :cut(day, place) => "{prefix(day)}cut {place.name}"
    :throttle(day, setting) => "{prefix(day)}throttle {setting.typed}"
    :repair(day, unit, start) => "{prefix(day)}repair {unit.name} {start.typed}"
    :cancel(day, unit) => "{prefix(day)}repair {unit.name} off"
    :off => "tomorrow off"
    :go => "go"
  }
}

// The orders that were given for one day. The hours are Agnes's, Bertha's, the diesel's and the
// battery's.
type Page { hours: [Hours?; 4] = [none; 4], cuts: List<Place>? = none, throttle: Throttle? = none }

type Diary {
  pages: List<Page> = List.filled(14, Page {}),
  bookings: [Int?; 3] = [none; 3],
  now: Int = 0,
  last_job: Unit? = none,
  crew_free_at: Int = 0,
}

// The latest order up to a day is the one that stands.
fn Diary.is_on(self, part: Int, day: Int, hour: Int) -> Bool {
  hours = @pages[..day + 1].filter_map(page => page.hours[part]).last() else return part == 0
  hours.from <= hour < hours.until
}

fn Diary.cuts(self, day: Int) -> List<Place> {
  @pages[..day + 1].filter_map(page => page.cuts).last()
    else [:market, :farms, :harbor, :terraces, :clinic]
}

fn Diary.throttle(self, day: Int) -> Throttle {
  @pages[..day + 1].filter_map(page => page.throttle).last() else :off
}

fn Diary.note(edit self, step: Step) {
  today = @now / 24
  midnight = (today + 1) * 24
  day = if typed(step).starts_with("tomorrow") { today + 1 } else { today }
  if day == 14 { return }
  match step {
    :fire(_, unit, hours) => @pages[day].hours[Int(unit)] = hours
    :charge(_, hours) => @pages[day].hours[3] = hours
    :cut(_, place) => @pages[day].cuts = [place] + @cuts(day).filter(other => other != place)
    :throttle(_, setting) => @pages[day].throttle = setting.throttle
    :repair(_, unit, start) => {
      from = if start.hour is some(hour) { day * 24 + hour } else { max(day * 24, @now) }
      if from < @now or (@last_job == unit and @now < @crew_free_at) { return }
      if day > today and @bookings[Int(unit)] is some(booked) and booked < midnight { return }
      @bookings[Int(unit)] = from
    }
    :cancel(_, unit) => if day == today or (@bookings[Int(unit)] else 0) >= midnight {
      @bookings[Int(unit)] = none
    }
    :off => {
      @pages[day] = Page {}
      for edit booking in @bookings {
        if (booking else 0) >= midnight { booking = none }
      }
    }
    :go => {}
  }
}

fn Diary.check_hour(edit self, entry: Entry) {
  day = @now / 24
  hour = @now % 24
  for part in 0..3 { expect entry.orders.is_lit[part] == @is_on(part, day, hour) }
  expect entry.orders.is_charging == @is_on(3, day, hour)
  expect entry.orders.cut_order.places[..] == @cuts(day)[..]
  expect entry.orders.throttle == @throttle(day)

  if @now >= @crew_free_at {
    @last_job = Unit.all
      .filter(unit => @bookings[Int(unit)] is some(from) and from <= @now)
      .min_by(unit => @bookings[Int(unit)] else 0)
    if @last_job is some(unit) {
      is_broken = entry.before.machines[Int(unit)].condition == :broken
      @crew_free_at = @now + [4, 3, 2][Int(unit)] * (if is_broken { 2 } else { 1 })
      @bookings[Int(unit)] = none
    }
  }

  expect entry.report.shift?.unit == @last_job
  @now += 1
}

test "each hour follows the orders that were given for it, and no repair is early or repeated" (
  seed: Int,
  rounds: List<[Step; 4]>,
) {
  var game = Season(seed), diary = Diary {}
  var steps: List<Step> = [:fire(:today, :bertha, :whole_day)]
  for round in rounds.first_items(14) { steps.extend(round + [Step.go]) }
  for step in steps + List.filled(2, Step.go) {
    diary.note(step)
    reply = session.respond(edit game, typed(step))
    while diary.now < game.log.size { diary.check_hour(game.log[diary.now]) }
    if reply.is_last { return }
  }
}
