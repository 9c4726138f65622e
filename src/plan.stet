// The player's schedule. It stays in force from day to day until it's changed.
import ./cuts { CutOrder }
import ./grid { Throttle }
import ./island { Orders }
import ./machines { Unit, unit_count }
import ./town { Hour }

// Whether something is on in each hour of the day.
pub type Timetable = [Bool; 24]

pub const all_day: Timetable = [true; 24]
pub const no_hours: Timetable = [false; 24]

// The hour from which a machine waits for the crew, counted from the start of today. It's negative
// if that was before today, and 24 or more if it's tomorrow, so that a queue keeps its order past
// midnight.
pub type Booking = Int where it < 48

// The orders that take effect at midnight. A part that has none follows today's plan.
pub data Changes {
  is_lit: [Timetable?; unit_count] = [none; unit_count],
  is_charging: Timetable? = none,
  cut_order: CutOrder? = none,
  throttle: Throttle? = none,
}

pub data Plan {
  is_lit: [Timetable; unit_count],
  is_charging: Timetable,
  cut_order: CutOrder,
  throttle: Throttle,
  repairs: [Booking?; unit_count],
  tomorrow: Changes = Changes {},
}

// The plan that the last keeper left behind.
pub fn Plan.new() -> Plan {
  Plan {
    is_lit: [all_day, no_hours, no_hours],
    is_charging: no_hours,
    cut_order: CutOrder.standard(),
    throttle: :off,
    repairs: [none; unit_count],
  }
}

pub spec fn Plan.is_due(self, at: Int, hour: Int) -> Bool {
  @repairs.get(at) is some(some(from)) and from <= hour
}

pub spec fn Plan.is_booked_before(self, a: Int, b: Int) -> Bool {
  @repairs.get(b) is some(some(from)) and @is_due(a, from - 1)
}

// The machine that has waited longest for the crew.
fn Plan.repair_due(self, hour: Hour) -> Unit? {
  claim (result is none) == every at in 0..unit_count { not @is_due(at, hour) }
  claim if result is some(unit) {
    @is_due(Int(unit), hour) and every at in 0..unit_count { not @is_booked_before(at, Int(unit)) }
  }

  // Bookings for the same hour go Agnes, Bertha, then the diesel.
  claim if result is some(unit) {
    every at in 0..Int(unit) { @repairs[at] != @repairs[Int(unit)] }
  }

  Unit.all
    .filter(unit => @repairs[Int(unit)] is some(from) and from <= hour)
    .min_by(unit => @repairs[Int(unit)] else panic("only booked machines are left"))
}

pub spec fn Plan.calls_for(self, hour: Hour, orders: Orders) -> Bool {
  orders.cut_order == @cut_order
    and orders.throttle == @throttle
    and orders.is_charging == @is_charging[hour]
    and every at in 0..unit_count { orders.is_lit[at] == @is_lit[at][hour] }
}

pub fn Plan.orders(self, hour: Hour) -> Orders {
  claim @calls_for(hour, result) and result.repair == @repair_due(hour)

  var is_lit = [false; unit_count]
  for at in 0..unit_count { is_lit[at] = @is_lit[at][hour] }
  Orders {
    is_lit,
    is_charging: @is_charging[hour],
    cut_order: @cut_order,
    throttle: @throttle,
    repair: @repair_due(hour),
  }
}

// This includes a booking that's left over from yesterday.
pub fn Plan.is_booked_today(self, unit: Unit) -> Bool {
  @repairs[Int(unit)] is some(from) and from < 24
}

pub fn Plan.cancel_repair_tomorrow(edit self, unit: Unit) {
  if not @is_booked_today(unit) { @repairs[Int(unit)] = none }
}

// Two plans differ in nothing but their orders and bookings for tomorrow.
pub spec fn Plan.has_same_today(self, other: Plan) -> Bool {
  other == Plan { ..self, repairs: other.repairs, tomorrow: other.tomorrow }
    and every at in 0..unit_count {
      @repairs[at] == other.repairs[at] or not (@is_due(at, 23) or other.is_due(at, 23))
    }
}

// The station can't tell such plans apart in any hour of today.
pub proof fn tomorrow_waits_for_midnight(plan: Plan, other: Plan, hour: Hour) {
  require plan.has_same_today(other)
  claim plan.orders(hour) == other.orders(hour)
}

pub fn Plan.drop_tomorrow(edit self) {
  @tomorrow = Changes {}
  for unit in Unit.all { @cancel_repair_tomorrow(unit) }
}

pub fn Plan.cut_order_tomorrow(self) -> CutOrder { @tomorrow.cut_order else @cut_order }

// Apart from its bookings, the plan stands until midnight. Then each order for tomorrow takes the
// place of its own part, and is used up.
pub spec fn Plan.is_kept(self, is_midnight: Bool, after: Plan) -> Bool {
  if not is_midnight { return after == Plan { ..self, repairs: after.repairs } }
  after.tomorrow == Changes {}
    and after.is_charging == (@tomorrow.is_charging else @is_charging)
    and after.cut_order == (@tomorrow.cut_order else @cut_order)
    and after.throttle == (@tomorrow.throttle else @throttle)
    and every at in 0..unit_count { after.is_lit[at] == (@tomorrow.is_lit[at] else @is_lit[at]) }
}

pub fn Plan.pass_midnight(edit self) {
  claim (old self).is_kept(true, self)

  // A repair that the crew didn't get to is due first thing, and one for the new day at its hour.
  claim every at in 0..unit_count {
    if old @repairs[at] is some(from) {
      every hour in 0..24 { @is_due(at, hour) == (from <= 24 + hour) }
    } else {
      @repairs[at] is none
    }
  }

  // Nobody jumps the queue.
  claim every a in 0..unit_count {
    every b in 0..unit_count { @is_booked_before(a, b) == (old self).is_booked_before(a, b) }
  }

  for at in 0..unit_count {
    if @tomorrow.is_lit[at] is some(timetable) { @is_lit[at] = timetable }
  }

  if @tomorrow.is_charging is some(timetable) { @is_charging = timetable }
  @cut_order = @cut_order_tomorrow()
  if @tomorrow.throttle is some(throttle) { @throttle = throttle }
  @tomorrow = Changes {}
  for edit repair in @repairs {
    if repair is some(from) { repair = from - 24 }
  }
}
