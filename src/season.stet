// A whole game: the days until the supply ship comes, and the money and goodwill to get there.
import random
import ./books { Books }
import ./failures { Luck }
import ./island { Island, Orders, Report }
import ./machines { Unit, unit_count }
import ./plan { Plan }
import ./rules
import ./town { Hour, Place, place_count }
import ./weather { DayWeather, Sky }

pub const days = 14
const starting_cash = 40_000

pub type Ending = ship_came | bankrupt | out_of_patience(Place)

// An hour in the log, with the island before and after it.
pub data Entry { report: Report, books: Books, orders: Orders, before: Island, after: Island }

pub fn profit(entries: [Entry]) -> Int { entries.sum(entry => entry.books.profit()) }

spec fn Entry.keeps_rules(self) -> Bool { rules.are_kept(@before, @orders, @report, @after) }

pub type Season {
  weather: List<DayWeather>,  // This is private, so that the player is only shown the forecast.
  dice: random.Rng,
  pub plan: Plan,
  pub readonly island: Island,
  pub readonly cash: Int,
  pub readonly log: List<Entry>,  // Every hour so far.
}
  // The money changes only by what's in the log.
  claim @cash
    == starting_cash + @log.sum(entry => {
      entry.books.sales - entry.books.fuel - entry.books.parts - entry.books.wages
    })
  // The log has every hour in turn, under the real weather, and each one keeps the rules.
  claim every at, entry in @log {
    entry.report.hour == at % 24
      and @weather.get(at / 24) is some(day)
      and entry.report.sky == day.actual[at % 24]
  }
  claim every entry in @log { entry.keeps_rules() }
  // Nothing happens to the island between those hours, before the first or after the last.
  claim every at, entry in @log { entry.before == island_after(@log, at) }
  claim @island == island_after(@log, @log.size)

// The island as this many hours of the log left it.
spec fn island_after(log: [Entry], hours: Int) -> Island {
  if 0 < hours <= log.size { log[hours - 1].after } else { Island() }
}

pub fn Season.new(seed: Int) -> Season {
  var rng = random.stream(seed, 0)
  Season {
    weather: weather.winter(edit rng, days),
    dice: random.stream(seed, 1),
    plan: Plan(),
    island: Island(),
    cash: starting_cash,
    log: [],
  }
}

// Days count from 0.
pub fn Season.day(self) -> Size { @log.size / 24 }

pub fn Season.is_last_day(self) -> Bool { @day() == days - 1 }

// The next hour to be played.
pub fn Season.hour(self) -> Hour { @log.size % 24 }

pub fn Season.forecast(self, day: Size) -> [Sky; 24] { @weather[day].forecast }

// The hours of a day that have been played.
pub fn Season.entries(self, day: Size) -> [Entry] { @log[day * 24..].first_items(24) }

pub fn Season.is_in_repair(self, unit: Unit) -> Bool {
  @island.machines[Int(unit)].condition == :in_repair
}

// The two ways to lose, after this many hours.
spec fn is_lost(island: Island, cash: Int, hours: Int) -> Bool {
  is_angry(island) or (hours % 24 == 0 and cash < 0)
}

spec fn is_angry(island: Island) -> Bool {
  any at in 0..place_count { island.neighborhoods[at].patience == 0 }
}

pub fn Season.ending(self) -> Ending? {
  // The game is won by lasting to the end of the last day, and a loss counts even in that hour.
  spec has_lost = is_lost(@island, @cash, @log.size)
  claim (result is none) == (not has_lost and @log.size < days * 24)
  claim (result == :ship_came) == (not has_lost and @log.size >= days * 24)

  // The player is told a true reason for a loss.
  claim (result == :bankrupt) == (has_lost and not is_angry(@island))
  claim if result is some(:out_of_patience(place)) {
    @island.neighborhoods[Int(place)].patience == 0
  }

  if @island.angry_place() is some(place) { return :out_of_patience(place) }
  if @hour() == 0 and @cash < 0 { return :bankrupt }
  if @day() >= days { :ship_came } else { none }
}

fn follow_plan(edit island: Island, edit plan: Plan, hour: Hour, sky: Sky, luck: Luck) -> Entry {
  claim result.before == old island and result.after == island
  claim result.report.hour == hour and result.report.sky == sky
  claim result.keeps_rules() and result.follows(old plan)
  claim (old plan).is_kept(hour == 23, plan)
  claim result.sends_crew_in_turn(old plan, [])
    and keeps_bookings(old plan, [result], hour == 23, plan)

  before = copy island
  orders = plan.orders(hour)
  report = island.run_hour(hour, sky, luck, orders)
  if report.shift is some(shift) and shift.is_first { plan.repairs[Int(shift.unit)] = none }
  if hour == 23 { plan.pass_midnight() }
  Entry { books: Books.of(report), report, orders, before, after: island }
}

fn Season.play_hour(edit self) {
  hour = @hour()
  sky = @weather[@day()].actual[hour]

  // Every machine rolls in every hour, so that a seed's luck doesn't depend on the plan.
  var luck = failures.good_luck
  for edit roll in luck { roll = @dice.below(failures.roll_count) }
  entry = follow_plan(edit @island, edit @plan, hour, sky, luck)
  @cash += entry.books.profit()
  @log.push(entry)
}

// Money and the ship only end the game at midnight, when play stops anyway.
spec fn stops_play(entry: Entry, at: Int) -> Bool {
  at % 24 == 23 or not entry.report.failures.is_empty() or is_angry(entry.after)
}

// The hour was run as the plan has it, and priced by what happened in it.
spec fn Entry.follows(self, plan: Plan) -> Bool {
  plan.calls_for(@report.hour, @orders) and @books.matches(@report)
}

spec fn Entry.begins_repair(self, at: Int) -> Bool {
  @report.shift is some(shift) and shift.is_first and Int(shift.unit) == at
}

// The crew is sent for the earliest of the plan's bookings that are due, leaving out those that
// they began in the `earlier` hours, and isn't sent if there's none.
spec fn Entry.sends_crew_in_turn(self, plan: Plan, earlier: [Entry]) -> Bool {
  unit = @orders.repair
    else return every at in 0..unit_count { not is_waiting(plan, earlier, at, @report.hour) }

  is_waiting(plan, earlier, Int(unit), @report.hour) and every at in 0..unit_count {
    not (is_waiting(plan, earlier, at, @report.hour) and plan.is_booked_before(at, Int(unit)))
  }
}

spec fn is_waiting(plan: Plan, earlier: [Entry], at: Int, hour: Hour) -> Bool {
  plan.is_due(at, hour) and not earlier.any(entry => entry.begins_repair(at))
}

// A booking is used up when its repair begins, and is otherwise kept. At midnight it's a day older.
spec fn keeps_bookings(before: Plan, played: [Entry], is_midnight: Bool, after: Plan) -> Bool {
  every at in 0..unit_count {
    if before.repairs[at] is some(booking) and not played.any(entry => entry.begins_repair(at)) {
      after.repairs[at] is some(kept) and booking.is_kept(is_midnight, kept)
    } else {
      after.repairs[at] is none
    }
  }
}

pub spec fn differs_only_in_plan(before: Season, after: Season) -> Bool {
  after.log == before.log
    and after.island == before.island
    and after.cash == before.cash
    and after.weather == before.weather
    and identical(after.dice, before.dice)
}

pub spec fn is_one_go(before: Season, after: Season) -> Bool {
  // It adds to the log, and never rewrites it.
  start = before.log.size
  log = after.log
  if log.size <= start or not before.log.is_prefix_of(log) { return false }

  // It stops after the first hour that calls for it, and no sooner.
  stops_in_time = every at in start..log.size { stops_play(log[at], at) == (at == log.size - 1) }

  // Every hour follows the plan, which stays in force but for the orders that wait for midnight.
  follows_plan = every at in start..log.size { log[at].follows(before.plan) }
  keeps_plan = before.plan.is_kept(log.size % 24 == 0, after.plan)

  // No repair is made up, done twice, put off or forgotten.
  repairs_in_turn = keeps_bookings(before.plan, log[start..], log.size % 24 == 0, after.plan)
    and every at in start..log.size { log[at].sends_crew_in_turn(before.plan, log[start..at]) }

  stops_in_time and follows_plan and keeps_plan and repairs_in_turn
}

// Plays until midnight, a breakdown or the end of the game.
pub fn Season.play(edit self) {
  require @ending() is none
  proved require @ending() is none  // So no game is played on after its end.
  claim terminates
  claim is_one_go(old self, self)

  loop {
    decreases days * 24 - @log.size
    invariant @plan == Plan { ..old @plan, repairs: @plan.repairs }
    invariant every at in old @log.size..@log.size { @log[at].follows(old @plan) }
    invariant (old @log).is_prefix_of(@log) and @log.size < days * 24
    invariant every at in old @log.size..@log.size { not stops_play(@log[at], at) }
    invariant keeps_bookings(old @plan, @log[old @log.size..], false, @plan)
    invariant every at in old @log.size..@log.size {
      @log[at].sends_crew_in_turn(old @plan, @log[old @log.size..at])
    }

    @play_hour()
    has_failed = not @log[@log.size - 1].report.failures.is_empty()
    if has_failed or @hour() == 0 or @ending() is not none { return }
  }
}

// Runs the rest of a day as if the forecast were right and nothing broke. It isn't given the
// season, so it can't give away the real weather or the dice.
fn foresee(edit island: Island, edit plan: Plan, forecast: [Sky; 24], from: Hour) -> List<Entry> {
  var entries = List<Entry>()
  for hour in from..24 {
    entries.push(follow_plan(edit island, edit plan, hour, forecast[hour], failures.good_luck))
  }

  entries
}

// The rest of today, as it would go if the forecast were right and nothing broke.
pub fn Season.preview(self) -> List<Entry> {
  require @ending() is none

  var island = copy @island, plan = copy @plan
  foresee(edit island, edit plan, @forecast(@day()), @hour())
}

// How a preview would lose the game.
pub type Loss = out_of_patience(Place, Hour) | bankrupt

// The first way that these hours, which end at midnight, would lose the game.
fn first_loss(entries: [Entry], closing_cash: Int) -> Loss? {
  // Every hour counts, since a place that ran out of patience may have some again by midnight.
  for entry in entries {
    if entry.after.angry_place() is some(place) {
      return :out_of_patience(place, entry.report.hour)
    }
  }

  if closing_cash < 0 { :bankrupt } else { none }
}

// A day's previewed hours, and what they would come to.
pub data Prospect { entries: List<Entry>, closing_cash: Int, loss: Loss? }

fn Prospect.of(take entries: List<Entry>, opening_cash: Int) -> Prospect {
  closing_cash = opening_cash + profit(entries)
  loss = first_loss(entries, closing_cash)
  Prospect { entries, closing_cash, loss }
}

// Tomorrow starts where today's preview ends. It's none if that preview ends the game.
pub data Outlook { today: Prospect, tomorrow: Prospect? }

pub fn Season.outlook(self) -> Outlook {
  require @ending() is none

  var island = copy @island, plan = copy @plan
  today = Prospect.of(foresee(edit island, edit plan, @forecast(@day()), @hour()), @cash)
  if @is_last_day() or today.loss is not none { return Outlook { today, tomorrow: none } }

  entries = foresee(edit island, edit plan, @forecast(@day() + 1), 0)
  tomorrow = Prospect.of(entries, today.closing_cash)
  Outlook { today, tomorrow }
}

// The hours of the outlook's tomorrow.
pub fn Season.preview_tomorrow(self) -> List<Entry>? {
  require @ending() is none

  tomorrow = try @outlook().tomorrow
  tomorrow.entries
}

// Two seasons that look the same to the player have the same previews, whatever their real weather
// and their dice.
pub proof fn previews_give_nothing_away(a: Season, b: Season) {
  require a.ending() is none and b.ending() is none
  require a.plan == b.plan and a.island == b.island and a.cash == b.cash
  require a.log.size == b.log.size and a.weather.size == days and b.weather.size == days
  require every day in 0..days { a.weather[day].forecast == b.weather[day].forecast }
  claim a.preview() == b.preview()
  claim a.preview_tomorrow() == b.preview_tomorrow()
  claim if a.outlook() returns first and b.outlook() returns second { first == second }
}
