// One hour in the life of the station and the town. The spec's three rules are claimed here.
import ./crew { Shift }
import ./cuts { CutOrder }
import ./failures { Failure, Luck }
import ./grid { Charge, Flow, Supply }
import ./machines { Band, Machine, Unit, unit_count }
import ./town { Hour, Neighborhood, is_due_demand, is_hour_spent, place_count }
import ./weather { Sky }

// What the player wants in one hour.
pub data Orders {
  is_lit: [Bool; unit_count],
  is_charging: Bool,
  cut_order: CutOrder,
  repair: Unit? = none,
}

// The arrays are indexed by Unit and by Place.
pub type Island {
  pub readonly machines: [Machine; unit_count],
  pub readonly charge: Charge,
  pub readonly neighborhoods: [Neighborhood; place_count],
  pub readonly shift: Shift? = none,  // The crew's work in the last hour.
}
  claim every at in 0..unit_count { Int(@machines[at].unit) == at }
  claim every at in 0..place_count { Int(@neighborhoods[at].place) == at }
  // A machine stays out of service for as long as the crew has it in pieces.
  claim if @shift is some(shift) and shift.hours_left > 0 { @machines[Int(shift.unit)].is_broken }

pub fn Island.new() -> Island {
  Island {
    machines: [Machine.hot(:agnes, 350), Machine.cold(:bertha, 200), Machine.cold(:diesel, 250)],
    charge: 1200,
    neighborhoods: [
      Neighborhood(:clinic),
      Neighborhood(:harbor),
      Neighborhood(:market),
      Neighborhood(:terraces),
      Neighborhood(:farms),
    ],
  }
}

// What happened in an hour.
pub data Report {
  hour: Hour,
  sky: Sky,
  limit: Size,  // The largest load that could have been served.
  demands: [Size; place_count],
  is_dark: [Bool; place_count],
  flow: Flow,
  fuel: [Size; unit_count],
  failures: List<Failure>,
  shift: Shift?,
}

// This is negative when supply fell short.
pub fn Report.spare(self) -> Int { @limit - @demands.sum() }

// A machine's hour obeys its specifications, and it only gets warmer by burning fuel.
spec fn is_within_limits(before: Machine, after: Machine, output: Int, fuel: Int) -> Bool {
  unit = before.unit
  after.unit == unit
    and after.output == output
    and (after.warmth == 0 or (after.warmth <= before.warmth + 1 and fuel > 0))
    and (output == 0
      or (before.warmth >= unit.warm_up
        and unit.least <= output <= unit.most
        and before.output - unit.ramp <= output <= max(unit.least, before.output + unit.ramp)))
}

// The most that a machine which made `output` this hour could have made.
spec fn utmost(before: Machine, output: Int) -> Int {
  unit = before.unit
  if output == 0 { 0 } else { min(unit.most, max(unit.least, before.output + unit.ramp)) }
}

// The machines give their all before the battery is drawn on, or goes short in a charging hour. In
// other hours, they only make a surplus if they can't be turned down any further.
spec fn charges_as_ordered(before: Island, orders: Orders, flow: Flow) -> Bool {
  intake = flow.stored + flow.charging_loss
  has_room = intake < min(grid.battery_rate, grid.battery_capacity - before.charge)
  wants_more = flow.drawn > 0 or (orders.is_charging and has_room)
  wants_less = flow.dumped > 0 or (not orders.is_charging and intake > 0)
  every at in 0..unit_count {
    machine = before.machines[at]
    output = flow.outputs[at]
    (not wants_more or output == utmost(machine, output))
      and (not wants_less or output <= max(machine.unit.least, machine.output - machine.unit.ramp))
  }
}

// A machine begins the hour wanted, whole, and out of the crew's hands.
spec fn is_in_service(before: Machine, orders: Orders, shift: Shift?) -> Bool {
  orders.is_lit[Int(before.unit)] and not before.is_broken and shift?.unit != before.unit
}

// Whatever becomes of the others, a machine in service burns fuel, warms up and runs once it's
// warm, unless it fails itself. Any other stands cold, and only the end of a repair mends a broken
// one.
spec fn obeys_orders(before: Machine, orders: Orders, report: Report, after: Machine) -> Bool {
  unit = before.unit
  has_broken_down = failures.has_broken_down(report.failures, unit)
  is_fired = is_in_service(before, orders, report.shift) and not has_broken_down
  warmth = if failures.has_tripped(report.failures, unit) { 0 } else { before.warmth }
  is_left_broken = if report.shift is some(shift) and shift.unit == unit {
    shift.hours_left > 0
  } else {
    before.is_broken or has_broken_down
  }

  (report.fuel[Int(unit)] > 0) == is_fired
    and (report.flow.outputs[Int(unit)] > 0) == (is_fired and warmth == unit.warm_up)
    and after.warmth == (if is_fired { min(warmth + 1, unit.warm_up) } else { 0 })
    and after.is_broken == is_left_broken
}

// The power that a machine's own failure took away.
spec fn power_lost(before: Machine, failed: [Failure]) -> Int {
  has_failed =
    failures.has_broken_down(failed, before.unit) or failures.has_tripped(failed, before.unit)
  if has_failed { before.output } else { 0 }
}

// A running machine trips just when the others' lost power is too much for it. The battery cushions
// that by no more than it holds.
spec fn trips_by_the_jolt(
  before: Island,
  orders: Orders,
  shift: Shift?,
  failed: [Failure],
) -> Bool {
  lost = before.machines.sum(machine => power_lost(machine, failed))
  cushion = min(before.charge, grid.battery_rate)
  every at in 0..unit_count {
    machine = before.machines[at]
    failures.has_tripped(failed, machine.unit)
      == (machine.output > 0
        and is_in_service(machine, orders, shift)
        and not failures.has_broken_down(failed, machine.unit)
        and lost - power_lost(machine, failed) - cushion > failures.tolerance(machine))
  }
}

fn tend_fires(edit machines: [Machine; unit_count], is_lit: [Bool; unit_count]) {
  for at in 0..unit_count {
    if is_lit[at] { machines[at].light() } else { machines[at].put_out() }
  }
}

fn bands_of(machines: [Machine; unit_count]) -> [Band; unit_count] {
  [machines[0].band(), machines[1].band(), machines[2].band()]
}

fn demands_of(town: [Neighborhood; place_count], hour: Hour, sky: Sky) -> [Size; place_count] {
  claim every at in 0..place_count { is_due_demand(town[at], hour, sky.temperature, result[at]) }

  var demands: [Size; place_count] = [0; place_count]
  for at in 0..place_count { demands[at] = town[at].demand(hour, sky.temperature) }
  demands
}

// Returns the fuel that each machine burned.
fn work_machines(
  edit machines: [Machine; unit_count],
  outputs: [Size; unit_count],
) -> [Size; unit_count] {
  proved require every at in 0..unit_count {
    machines[at].band().low <= outputs[at] <= machines[at].band().high
  }

  claim every at in 0..unit_count {
    is_within_limits(old machines[at], machines[at], outputs[at], result[at])
      and machines[at].is_broken == old machines[at].is_broken
  }

  claim every at in 0..unit_count {
    before = old machines[at]
    (result[at] > 0) == before.is_lit
      and (not before.is_lit or machines[at].warmth == min(before.warmth + 1, before.unit.warm_up))
  }

  var fuel: [Size; unit_count] = [0; unit_count]
  for at in 0..unit_count { fuel[at] = machines[at].work(outputs[at]) }
  fuel
}

fn spend_hour(edit town: [Neighborhood; place_count], hour: Hour, is_dark: [Bool; place_count]) {
  claim every at in 0..place_count { is_hour_spent(old town[at], is_dark[at], town[at]) }

  for at in 0..place_count {
    if is_dark[at] { town[at].spend_dark_hour(hour) } else { town[at].spend_lit_hour(hour) }
  }
}

pub fn Island.run_hour(edit self, hour: Hour, sky: Sky, luck: Luck, orders: Orders) -> Report {
  // Energy supplied equals energy used, stored or lost.
  claim grid.is_balanced(result.flow)
  claim result.flow.wind == sky.wind_power()
  claim result.flow.used == cuts.lit_load(result.demands, result.is_dark)
  claim @charge == old @charge + result.flow.stored - result.flow.drawn
  claim grid.is_thrifty(old @charge, result.flow)
  claim charges_as_ordered(old self, orders, result.flow)

  // No generator runs before warming up or beyond its limits.
  claim every at in 0..unit_count {
    is_within_limits(old @machines[at], @machines[at], result.flow.outputs[at], result.fuel[at])
  }

  // Neighborhoods are cut in the player's order, and only until the rest can be served.
  claim cuts.follows_order(orders.cut_order, result.is_dark)
  claim cuts.stops_in_time(orders.cut_order, result.demands, result.is_dark, result.limit)

  // Nobody is cut while there's power to spare: the limit counts all that the wind, the battery and
  // the running machines could give, and no machine is held back without a reason of its own.
  claim result.limit
    == sky.wind_power()
      + min(old @charge, grid.battery_rate)
      + range_list(0, unit_count).sum(at => utmost(old @machines[at], result.flow.outputs[at]))
  claim every at in 0..unit_count {
    obeys_orders(old @machines[at], orders, result, @machines[at])
  }

  claim every at in 0..unit_count {
    before = old @machines[at]
    failures.has_broken_down(result.failures, before.unit)
      == (is_in_service(before, orders, result.shift) and failures.is_unlucky(before, luck[at]))
  }

  claim trips_by_the_jolt(old self, orders, result.shift, result.failures)
  claim crew.is_next_shift(old @shift, orders.repair, old @machines, result.shift)
  claim @shift == result.shift

  // A neighborhood comes back hungrier.
  claim every at in 0..place_count {
    is_due_demand(old @neighborhoods[at], hour, sky.temperature, result.demands[at])
      and is_hour_spent(old @neighborhoods[at], result.is_dark[at], @neighborhoods[at])
  }

  @shift = crew.next_shift(@shift, orders.repair, edit @machines)
  tend_fires(edit @machines, orders.is_lit)
  spec tended = @machines
  prove every at in 0..unit_count {
    before = old @machines[at]
    if before.output > 0 and is_in_service(before, orders, @shift) {
      tended[at] == before
    } else {
      tended[at].output == 0
    }
  }

  failed = failures.strike(edit @machines, luck, grid.battery_power(@charge))
  prove every at in 0..unit_count {
    power_lost(old @machines[at], failed) == tended[at].output - @machines[at].output
  }

  prove trips_by_the_jolt(old self, orders, @shift, failed)

  supply = Supply { wind: sky.wind_power(), bands: bands_of(@machines), charge: @charge }
  limit = supply.limit()
  demands = demands_of(@neighborhoods, hour, sky)
  served = orders.cut_order.cut(demands, limit)
  flow = grid.dispatch(supply, served.load, orders.is_charging)

  @charge += flow.stored - flow.drawn
  fuel = work_machines(edit @machines, flow.outputs)
  if @shift is some(shift) { crew.end_shift(shift, edit @machines) }
  spend_hour(edit @neighborhoods, hour, served.is_dark)

  Report {
    hour,
    sky,
    limit,
    demands,
    is_dark: served.is_dark,
    flow,
    fuel,
    failures: failed,
    shift: @shift,
  }
}
