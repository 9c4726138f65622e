// The player's schedule. It stays in force from day to day until it's changed.
import ./cuts { CutOrder }
import ./grid { Throttle }
import ./island { Orders }
import ./machines { Unit, unit_count }
import ./town { Hour }

// Whether something is on in each hour of the day.
pub type Timetable = [Bool; 24]

pub const all_day: Timetable = [true; 24]
pub const no_hours: Timetable = [false; 24]

// The time from which a machine waits for the crew.
pub type Booking =
  | left_over(hour: Hour, days_ago: DaysAgo)  // The crew hadn't got to her by midnight.
  | today(Hour)
  | tomorrow(Hour)

pub type DaysAgo = Int where it >= 1

pub fn Booking.hour(self) -> Hour {
  match self {
    :left_over(hour, _) | :today(hour) | :tomorrow(hour) => hour
  }
}

fn Booking.is_due(self, now: Hour) -> Bool {
  match self {
    :left_over(_, _) => true
    :today(hour) => hour <= now
    :tomorrow(_) => false
  }
}

// The crew takes the lowest first.
fn Booking.turn(self) -> (Int, Int) {
  match self {
    :left_over(hour, days_ago) => (-days_ago, hour)
    :today(hour) => (0, hour)
    :tomorrow(hour) => (1, hour)
  }
}

fn Booking.past_midnight(self) -> Booking {
  match self {
    :left_over(hour, days_ago) => :left_over(hour, days_ago + 1)
    :today(hour) => :left_over(hour, 1)
    :tomorrow(hour) => :today(hour)
  }
}

// The claims put all bookings on one line, as hours from the start of today.
spec fn Booking.start(self) -> Int {
  match self {
    :left_over(hour, days_ago) => hour - 24 * days_ago
    :today(hour) => hour
    :tomorrow(hour) => hour + 24
  }
}

// A booking stays for the same moment, which is a day further back once midnight has passed.
pub spec fn Booking.is_kept(self, is_midnight: Bool, after: Booking) -> Bool {
  if is_midnight { after.start() == @start() - 24 } else { after == self }
}

// The setting of one part of the plan.
pub type StandingOrder =
  | fire(Unit, Timetable)
  | charge(Timetable)
  | cut(CutOrder)
  | throttle(Throttle)

// The orders that take effect at midnight. A part that has none follows today's plan.
pub data Changes {
  is_lit: [Timetable?; unit_count] = [none; unit_count],
  is_charging: Timetable? = none,
  cut_order: CutOrder? = none,
  throttle: Throttle? = none,
}

pub fn Changes.list(self) -> List<StandingOrder> {
  var orders = List<StandingOrder>()
  for unit in Unit.all {
    if @is_lit[Int(unit)] is some(timetable) { orders.push(:fire(unit, timetable)) }
  }

  if @is_charging is some(timetable) { orders.push(:charge(timetable)) }
  if @cut_order is some(cut_order) { orders.push(:cut(cut_order)) }
  if @throttle is some(throttle) { orders.push(:throttle(throttle)) }
  orders
}

pub data Plan {
  is_lit: [Timetable; unit_count],
  is_charging: Timetable,
  cut_order: CutOrder,
  throttle: Throttle,
  repairs: [Booking?; unit_count],
  tomorrow: Changes = Changes {},
}

// The plan that the last keeper left behind.
pub fn Plan.new() -> Plan {
  Plan {
    is_lit: [all_day, no_hours, no_hours],
    is_charging: no_hours,
    cut_order: CutOrder.standard(),
    throttle: :off,
    repairs: [none; unit_count],
  }
}

pub spec fn Plan.is_due(self, at: Int, hour: Int) -> Bool {
  @repairs.get(at) is some(some(booking)) and booking.start() <= hour
}

pub spec fn Plan.is_booked_before(self, a: Int, b: Int) -> Bool {
  @repairs.get(b) is some(some(booking)) and @is_due(a, booking.start() - 1)
}

// The machine is booked, and her hour has come.
pub fn Plan.is_waiting_for_crew(self, unit: Unit, hour: Hour) -> Bool {
  @repairs[Int(unit)] is some(booking) and booking.is_due(hour)
}

// The machine that has waited longest for the crew.
fn Plan.repair_due(self, hour: Hour) -> Unit? {
  claim (result is none) == every at in 0..unit_count { not @is_due(at, hour) }
  claim if result is some(unit) {
    @is_due(Int(unit), hour) and every at in 0..unit_count { not @is_booked_before(at, Int(unit)) }
  }

  // Bookings for the same hour go Agnes, Bertha, then the diesel.
  claim if result is some(unit) {
    every at in 0..Int(unit) { @repairs[at] != @repairs[Int(unit)] }
  }

  Unit.all
    .filter(unit => @is_waiting_for_crew(unit, hour))
    .min_by(unit => (@repairs[Int(unit)] else panic("only booked machines are left")).turn())
}

pub spec fn Plan.calls_for(self, hour: Hour, orders: Orders) -> Bool {
  orders.cut_order == @cut_order
    and orders.throttle == @throttle
    and orders.is_charging == @is_charging[hour]
    and every at in 0..unit_count { orders.is_lit[at] == @is_lit[at][hour] }
}

pub fn Plan.orders(self, hour: Hour) -> Orders {
  claim @calls_for(hour, result) and result.repair == @repair_due(hour)

  var is_lit = [false; unit_count]
  for at in 0..unit_count { is_lit[at] = @is_lit[at][hour] }
  Orders {
    is_lit,
    is_charging: @is_charging[hour],
    cut_order: @cut_order,
    throttle: @throttle,
    repair: @repair_due(hour),
  }
}

// This includes a booking that's left over from yesterday.
pub fn Plan.is_booked_today(self, unit: Unit) -> Bool {
  @repairs[Int(unit)] is some(:left_over(_, _) | :today(_))
}

pub fn Plan.cancel_repair_tomorrow(edit self, unit: Unit) {
  if not @is_booked_today(unit) { @repairs[Int(unit)] = none }
}

// Two plans differ in nothing but their orders and bookings for tomorrow.
pub spec fn Plan.has_same_today(self, other: Plan) -> Bool {
  other == Plan { ..self, repairs: other.repairs, tomorrow: other.tomorrow }
    and every at in 0..unit_count {
      @repairs[at] == other.repairs[at] or not (@is_due(at, 23) or other.is_due(at, 23))
    }
}

// The station can't tell such plans apart in any hour of today.
pub proof fn tomorrow_waits_for_midnight(plan: Plan, other: Plan, hour: Hour) {
  require plan.has_same_today(other)
  claim plan.orders(hour) == other.orders(hour)
}

pub fn Plan.drop_tomorrow(edit self) {
  @tomorrow = Changes {}
  for unit in Unit.all { @cancel_repair_tomorrow(unit) }
}

pub fn Plan.cut_order_tomorrow(self) -> CutOrder { @tomorrow.cut_order else @cut_order }

// Apart from its bookings, the plan stands until midnight. Then each order for tomorrow takes the
// place of its own part, and is used up.
pub spec fn Plan.is_kept(self, is_midnight: Bool, after: Plan) -> Bool {
  if not is_midnight { return after == Plan { ..self, repairs: after.repairs } }
  after.tomorrow == Changes {}
    and after.is_charging == (@tomorrow.is_charging else @is_charging)
    and after.cut_order == (@tomorrow.cut_order else @cut_order)
    and after.throttle == (@tomorrow.throttle else @throttle)
    and every at in 0..unit_count { after.is_lit[at] == (@tomorrow.is_lit[at] else @is_lit[at]) }
}

pub fn Plan.pass_midnight(edit self) {
  claim (old self).is_kept(true, self)

  // A repair that the crew didn't get to is due first thing, and one for the new day at its hour.
  claim every at in 0..unit_count {
    if old @repairs[at] is some(booking) {
      @repairs[at] is some(kept)
        and booking.is_kept(true, kept)
        and every hour in 0..24 { @is_due(at, hour) == (booking.start() <= 24 + hour) }
    } else {
      @repairs[at] is none
    }
  }

  // Nobody jumps the queue.
  claim every a in 0..unit_count {
    every b in 0..unit_count { @is_booked_before(a, b) == (old self).is_booked_before(a, b) }
  }

  for at in 0..unit_count {
    if @tomorrow.is_lit[at] is some(timetable) { @is_lit[at] = timetable }
  }

  if @tomorrow.is_charging is some(timetable) { @is_charging = timetable }
  @cut_order = @cut_order_tomorrow()
  if @tomorrow.throttle is some(throttle) { @throttle = throttle }
  @tomorrow = Changes {}
  for edit repair in @repairs {
    if repair is some(booking) { repair = booking.past_midnight() }
  }
}
