// One hour in the life of the station and the town. It's claimed to keep the game's rules.
import ./crew { Shift }
import ./cuts { CutOrder, Cuts }
import ./failures { Failure, Luck }
import ./grid { Charge, Controls, Flow, Supply, Throttle }
import ./machines { Band, Condition, Machine, Unit, unit_count }
import ./rules
import ./town { Hour, Neighborhood, Place, is_due_demand, is_hour_spent, place_count }
import ./weather { Sky }

// What the player wants in one hour.
pub data Orders {
  is_lit: [Bool; unit_count],
  is_charging: Bool,
  cut_order: CutOrder,
  throttle: Throttle = :off,
  repair: Unit? = none,
}

// The arrays are indexed by Unit and by Place.
pub type Island {
  pub readonly machines: [Machine; unit_count],
  pub readonly charge: Charge,
  pub readonly neighborhoods: [Neighborhood; place_count],
  pub readonly shift: Shift? = none,  // The crew's work in the last hour.
}
  claim every at in 0..unit_count { Int(@machines[at].unit) == at }
  claim every at in 0..place_count { Int(@neighborhoods[at].place) == at }
  // A machine is in repair just while the crew has hours left to work on it.
  claim every at in 0..unit_count {
    (@machines[at].condition == :in_repair)
      == (@shift is some(shift) and Int(shift.unit) == at and shift.hours_left > 0)
  }

pub fn Island.new() -> Island {
  Island {
    machines: [Machine.hot(:agnes, 350), Machine.cold(:bertha, 200), Machine.cold(:diesel, 250)],
    charge: 1200,
    neighborhoods: [
      Neighborhood(:clinic),
      Neighborhood(:harbor),
      Neighborhood(:market),
      Neighborhood(:terraces),
      Neighborhood(:farms),
    ],
  }
}

// The first place that has run out of patience.
pub fn Island.angry_place(self) -> Place? {
  @neighborhoods.first_where(each => each.patience == 0)?.place
}

// What happened in an hour.
pub data Report {
  hour: Hour,
  sky: Sky,
  limit: Size,  // The largest load that could have been served.
  demands: [Size; place_count],
  is_dark: [Bool; place_count],
  flow: Flow,
  fuel: [Size; unit_count],
  failures: List<Failure>,
  shift: Shift?,
}

// This is negative when supply fell short.
pub fn Report.spare(self) -> Int { @limit - @demands.sum() }

pub fn Report.has_cuts(self) -> Bool { @is_dark.has(true) }

pub fn Island.run_hour(edit self, hour: Hour, sky: Sky, luck: Luck, orders: Orders) -> Report {
  claim terminates
  claim result.hour == hour and result.sky == sky
  claim rules.are_kept(old self, orders, result, self)
  claim rules.breaks_only_on_a_bad_roll(old self, orders, luck, result.shift, result.failures)

  // The crew and the stokers set to work, and machines may fail.
  Station { machines, shift, failures: failed } = @ready_station(orders, luck)

  // Places are cut until the rest can be served, and their load is shared out.
  supply = Supply { wind: sky.wind_power(), bands: bands_of(machines), charge: @charge }
  limit = supply.limit()
  demands = demands_of(@neighborhoods, hour, sky)
  served = orders.cut_order.cut(demands, limit)
  flow = @serve(served, supply, orders)

  // The hour passes for the battery, the machines, the crew and the town.
  @charge += flow.stored - flow.drawn
  @machines = machines
  fuel = work_machines(edit @machines, flow.outputs)
  @shift = shift
  if shift is some(work) { crew.end_shift(work, edit @machines) }
  spend_hour(edit @neighborhoods, hour, served.is_dark)

  Report { hour, sky, limit, demands, is_dark: served.is_dark, flow, fuel, failures: failed, shift }
}

// The machines as they stand when the load comes on, and what has put them so.
data Station { machines: [Machine; unit_count], shift: Shift?, failures: List<Failure> }

fn Island.ready_station(self, orders: Orders, luck: Luck) -> Station {
  claim crew.is_next_shift(@shift, orders.repair, @machines, result.shift)
  claim rules.breaks_only_on_a_bad_roll(self, orders, luck, result.shift, result.failures)
  claim rules.trips_by_the_jolt(self, orders, result.shift, result.failures)
  claim every at in 0..unit_count {
    is_readied(@machines[at], orders, result, result.machines[at])
  }

  var machines = @machines
  shift = crew.next_shift(@shift, orders.repair, edit machines)
  tend_fires(edit machines, orders.is_lit)

  // `strike` speaks of the machines that it's given, and the rules of the island's. This step says
  // that whatever is still running is the same in both.
  spec tended = machines
  prove every at in 0..unit_count {
    before = @machines[at]
    if before.output > 0 and rules.is_in_service(before, orders, shift) {
      tended[at] == before
    } else {
      tended[at].output == 0
    }
  }

  failed = failures.strike(edit machines, luck, grid.battery_power(@charge))

  // `strike` measures a jolt by the output that has gone, and the rules by the list of failures.
  // This step says that those agree.
  prove every at in 0..unit_count {
    rules.power_lost(@machines[at], failed) == tended[at].output - machines[at].output
  }

  Station { machines, shift, failures: failed }
}

// What the proof of the rest of the hour needs to know of a machine. It's lit if it's in service
// and hasn't broken down, and then it goes on from where it was unless it has tripped.
spec fn is_readied(before: Machine, orders: Orders, station: Station, after: Machine) -> Bool {
  unit = before.unit
  has_broken_down = failures.has_broken_down(station.failures, unit)
  goes_on = after.is_lit and not failures.has_tripped(station.failures, unit)
  condition = if has_broken_down { Condition.broken } else { before.condition }
  after.unit == unit
    and after.is_lit == (rules.is_in_service(before, orders, station.shift) and not has_broken_down)
    and after.warmth == (if goes_on { before.warmth } else { 0 })
    and after.output == (if goes_on { before.output } else { 0 })
    and after.condition == (if station.shift?.unit == unit { :in_repair } else { condition })
    and after.wear >= before.wear
    and (after.is_lit or after.wear == before.wear)
}

// Shares out the load that's left. `dispatch` speaks of bands, and the rules of the island's
// machines. The step from one to the other is too long to prove in the midst of `run_hour`.
fn Island.serve(self, served: Cuts, supply: Supply, orders: Orders) -> Flow {
  proved require served.load <= supply.limit() and supply.charge == @charge
  proved require every at in 0..unit_count {
    supply.bands[at].high == 0 or supply.bands[at] == @machines[at].band()
  }

  claim rules.shares_the_load_well(self, orders, served.is_dark, result)

  controls = Controls {
    is_charging: orders.is_charging,
    throttle: orders.throttle,
    has_cuts: served.is_dark.has(true),
  }

  grid.dispatch(supply, served.load, controls)
}

fn tend_fires(edit machines: [Machine; unit_count], is_lit: [Bool; unit_count]) {
  for at in 0..unit_count {
    if is_lit[at] { machines[at].light() } else { machines[at].put_out() }
  }
}

fn bands_of(machines: [Machine; unit_count]) -> [Band; unit_count] {
  [machines[0].band(), machines[1].band(), machines[2].band()]
}

fn demands_of(town: [Neighborhood; place_count], hour: Hour, sky: Sky) -> [Size; place_count] {
  claim every at in 0..place_count { is_due_demand(town[at], hour, sky.temperature, result[at]) }

  var demands: [Size; place_count] = [0; place_count]
  for at in 0..place_count { demands[at] = town[at].demand(hour, sky.temperature) }
  demands
}

// Returns the fuel that each machine burned.
fn work_machines(
  edit machines: [Machine; unit_count],
  outputs: [Size; unit_count],
) -> [Size; unit_count] {
  proved require machines[Int(Unit.diesel)].unit == :diesel
  proved require every at in 0..unit_count {
    machines[at].band().low <= outputs[at] <= machines[at].band().high
  }

  claim every at in 0..unit_count {
    rules.is_within_limits(old machines[at], machines[at], outputs[at], result[at])
      and rules.is_worn_by_use(old machines[at].wear, machines[at].wear, outputs[at], result[at])
      and machines[at].condition == old machines[at].condition
  }

  claim every at in 0..unit_count {
    before = old machines[at]
    (result[at] > 0) == before.is_lit
      and (not before.is_lit or machines[at].warmth == min(before.warmth + 1, before.unit.warm_up))
  }

  claim rules.burns_oil_by_output(outputs, result)

  var fuel: [Size; unit_count] = [0; unit_count]
  for at in 0..unit_count { fuel[at] = machines[at].work(outputs[at]) }
  fuel
}

fn spend_hour(edit town: [Neighborhood; place_count], hour: Hour, is_dark: [Bool; place_count]) {
  claim every at in 0..place_count { is_hour_spent(old town[at], is_dark[at], town[at]) }

  for at in 0..place_count {
    if is_dark[at] { town[at].spend_dark_hour(hour) } else { town[at].spend_lit_hour(hour) }
  }
}

// Nothing calls this but the prover. Beside the same hour, from the same island, with no throttle,
// the diesel burns no more oil, and the wind, the boilers, the cuts, the limit and the demands are
// all the same. It says nothing of later hours.
pub fn throttle_does_no_harm(
  island: Island,
  hour: Hour,
  sky: Sky,
  luck: Luck,
  orders: Orders,
) -> Bool {
  claim result

  var with_throttle = copy island, without = copy island
  held = with_throttle.run_hour(hour, sky, luck, orders)
  free = without.run_hour(hour, sky, luck, Orders { ..orders, throttle: :off })

  // The claims of `run_hour` are about one call, so these look inside it to show, stage by stage,
  // that the two hours are alike until the load is shared out.
  prove held.shift == free.shift and held.failures == free.failures by { unfold Island.run_hour }
  prove held.limit == free.limit and held.demands == free.demands by { unfold Island.run_hour }
  prove held.is_dark == free.is_dark by { unfold Island.run_hour }

  held.fuel[Int(Unit.diesel)] <= free.fuel[Int(Unit.diesel)]
    and held.flow.wind == free.flow.wind
    and held.flow.outputs[Int(Unit.agnes)] == free.flow.outputs[Int(Unit.agnes)]
    and held.flow.outputs[Int(Unit.bertha)] == free.flow.outputs[Int(Unit.bertha)]
    and held.is_dark == free.is_dark
    and held.limit == free.limit
    and held.demands == free.demands
}

// So `throttle_does_no_harm` covers the power to spare too.
pub proof fn spare_goes_by_limit_and_demands(a: Report, b: Report) {
  require a.limit == b.limit and a.demands == b.demands
  claim a.spare() == b.spare()
}
