// The rules that every hour keeps, in terms of the island before it, the player's orders, the
// report and the island after it. These are for claims alone: if the game's code shared one, a slip
// in it would go unnoticed.
import ./crew { Shift }
import ./cuts
import ./failures { Failure, Luck }
import ./grid { Flow, is_boiler_in_a_cut }
import ./island { Island, Orders, Report }
import ./machines { Condition, Machine, Unit, unit_count }
import ./town { place_count }

// `Island.run_hour` claims these of each hour, and `Season` of its whole log. A new rule goes in
// this list, or in the next if it's about how the load is shared.
pub spec fn are_kept(before: Island, orders: Orders, report: Report, after: Island) -> Bool {
  opaque
  conserves_energy(before, report, after)
    and keeps_machines_within_limits(before, report, after)
    and cuts_only_as_needed(before, orders, report)
    and holds_no_machine_back(before, orders, report, after)
    and shares_the_load_well(before, orders, report.is_dark, report.flow)
    and burns_oil_by_output(report.flow.outputs, report.fuel)
    and wears_until_repaired(before, report, after)
    and makes_up_for_blackouts(before, report, after)
}

pub spec fn shares_the_load_well(
  before: Island,
  orders: Orders,
  is_dark: [Bool; place_count],
  flow: Flow,
) -> Bool {
  works_to_end_cuts(before, is_dark, flow)
    and uses_the_battery_well(before, orders, is_dark, flow)
    and burns_the_cheapest_fuel(before, flow)
    and gives_each_machine_its_share(before, orders, is_dark, flow)
}

// Energy supplied equals energy used, stored or lost.
pub spec fn conserves_energy(before: Island, report: Report, after: Island) -> Bool {
  flow = report.flow
  grid.is_balanced(flow)
    and flow.wind == report.sky.wind_power()
    and flow.used == cuts.lit_load(report.demands, report.is_dark)
    and after.charge == before.charge + flow.stored - flow.drawn
}

// No generator runs before warming up or beyond its limits.
pub spec fn keeps_machines_within_limits(before: Island, report: Report, after: Island) -> Bool {
  every at in 0..unit_count {
    is_within_limits(
      before.machines[at],
      after.machines[at],
      report.flow.outputs[at],
      report.fuel[at],
    )
  }
}

// Neighborhoods are cut in the player's order, and only until the rest can be served by all that
// the wind, the battery and the running machines could give.
pub spec fn cuts_only_as_needed(before: Island, orders: Orders, report: Report) -> Bool {
  possible = report.sky.wind_power()
    + min(before.charge, grid.battery_rate)
    + range_list(0, unit_count).sum(at => utmost(before.machines[at], report.flow.outputs[at]))
  report.limit == possible
    and cuts.follows_order(orders.cut_order, report.is_dark)
    and cuts.stops_in_time(orders.cut_order, report.demands, report.is_dark, report.limit)
}

// While anyone sits in the dark, no running boiler makes less than she could.
pub spec fn works_to_end_cuts(before: Island, is_dark: [Bool; place_count], flow: Flow) -> Bool {
  every at in 0..unit_count {
    if is_boiler_in_a_cut(at, is_anyone_dark(is_dark)) {
      flow.outputs[at] == utmost(before.machines[at], flow.outputs[at])
    }
  }
}

spec fn is_anyone_dark(is_dark: [Bool; place_count]) -> Bool {
  any place in 0..place_count { is_dark[place] }
}

// A cut would be just as needless if a machine stood idle, tripped or was taken apart without
// cause.
pub spec fn holds_no_machine_back(
  before: Island,
  orders: Orders,
  report: Report,
  after: Island,
) -> Bool {
  crew.is_next_shift(before.shift, orders.repair, before.machines, report.shift)
    and after.shift == report.shift
    and trips_by_the_jolt(before, orders, report.shift, report.failures)
    and every at in 0..unit_count {
      obeys_orders(before.machines[at], orders, report, after.machines[at])
    }
}

pub spec fn uses_the_battery_well(
  before: Island,
  orders: Orders,
  is_dark: [Bool; place_count],
  flow: Flow,
) -> Bool {
  grid.is_thrifty(before.charge, flow)
    and charges_as_ordered(before, orders, is_dark, flow)
    and grid.keeps_to_throttle(before.charge, orders.throttle, flow)
}

// A machine makes no more than it must while a cheaper one could make more.
pub spec fn burns_the_cheapest_fuel(before: Island, flow: Flow) -> Bool {
  every dearer in 0..unit_count {
    flow.outputs[dearer] <= lowest(before.machines[dearer]) or every cheaper in 0..dearer {
      flow.outputs[cheaper] == utmost(before.machines[cheaper], flow.outputs[cheaper])
    }
  }
}

// While it's lit, the diesel burns what its rating says for what it makes.
pub spec fn burns_oil_by_output(outputs: [Size; unit_count], fuel: [Size; unit_count]) -> Bool {
  diesel = Unit.diesel
  oil = fuel[Int(diesel)]
  output = outputs[Int(diesel)]
  oil == 0 or oil == diesel.idle_burn + (output * diesel.burn).ceil_div(100)
}

// Only a finished repair takes a machine's wear away, and it takes all of it.
pub spec fn wears_until_repaired(before: Island, report: Report, after: Island) -> Bool {
  every at in 0..unit_count {
    wear = after.machines[at].wear
    if report.shift is some(shift) and Int(shift.unit) == at and shift.hours_left == 0 {
      wear == 0
    } else {
      is_worn_by_use(before.machines[at].wear, wear, report.flow.outputs[at], report.fuel[at])
    }
  }
}

// Running wears a machine, and standing cold doesn't.
pub spec fn is_worn_by_use(before: Int, after: Int, output: Int, fuel: Int) -> Bool {
  if fuel == 0 { return after == before }
  after >= before and (output == 0 or after > before or after == machines.worn_out)
}

// A neighborhood comes back hungrier.
pub spec fn makes_up_for_blackouts(before: Island, report: Report, after: Island) -> Bool {
  every at in 0..place_count {
    neighborhood = before.neighborhoods[at]
    town.is_due_demand(neighborhood, report.hour, report.sky.temperature, report.demands[at])
      and town.is_hour_spent(neighborhood, report.is_dark[at], after.neighborhoods[at])
  }
}

// A machine's hour obeys its specifications, and it only gets warmer by burning fuel.
pub spec fn is_within_limits(before: Machine, after: Machine, output: Int, fuel: Int) -> Bool {
  unit = before.unit
  after.unit == unit
    and after.output == output
    and (after.warmth == 0 or (after.warmth <= before.warmth + 1 and fuel > 0))
    and (output == 0
      or (before.warmth >= unit.warm_up
        and unit.least <= output <= unit.most
        and before.output - unit.ramp <= output <= max(unit.least, before.output + unit.ramp)))
}

// The most that a machine which made `output` this hour could have made.
spec fn utmost(before: Machine, output: Int) -> Int {
  unit = before.unit
  if output == 0 { 0 } else { min(unit.most, max(unit.least, before.output + unit.ramp)) }
}

// The least that a machine which goes on running can be turned down to.
spec fn lowest(before: Machine) -> Int { max(before.unit.least, before.output - before.unit.ramp) }

// The machines give their all, or reach the throttle, before the battery is drawn on or goes short
// in a charging hour. In other hours, they only make a surplus if they can't be turned down any
// further. Only a boiler in an hour of cuts is let off that.
spec fn charges_as_ordered(
  before: Island,
  orders: Orders,
  is_dark: [Bool; place_count],
  flow: Flow,
) -> Bool {
  intake = flow.stored + flow.charging_loss
  has_room = intake < min(grid.battery_rate, grid.battery_capacity - before.charge)
  wants_more = flow.drawn > 0 or (orders.is_charging and has_room)
  wants_less = flow.dumped > 0 or (not orders.is_charging and intake > 0)
  every at in 0..unit_count {
    machine = before.machines[at]
    output = flow.outputs[at]
    is_at_top = output == utmost(machine, output) or grid.is_throttled(at, output, orders.throttle)
    (not wants_more or is_at_top)
      and (not wants_less
        or output <= lowest(machine)
        or is_boiler_in_a_cut(at, is_anyone_dark(is_dark)))
  }
}

// A machine begins the hour wanted, whole, and out of the crew's hands.
pub spec fn is_in_service(before: Machine, orders: Orders, shift: Shift?) -> Bool {
  orders.is_lit[Int(before.unit)] and before.condition == :sound and shift?.unit != before.unit
}

// Whatever becomes of the others, a machine in service burns fuel, warms up and runs once it's
// warm, unless it fails itself. Any other stands cold, and only the end of a repair mends a broken
// one.
spec fn obeys_orders(before: Machine, orders: Orders, report: Report, after: Machine) -> Bool {
  unit = before.unit
  has_broken_down = failures.has_broken_down(report.failures, unit)
  is_fired = is_in_service(before, orders, report.shift) and not has_broken_down
  warmth = if failures.has_tripped(report.failures, unit) { 0 } else { before.warmth }
  condition: Condition = if report.shift is some(shift) and shift.unit == unit {
    if shift.hours_left > 0 { :in_repair } else { :sound }
  } else if has_broken_down {
    :broken
  } else {
    before.condition
  }

  (report.fuel[Int(unit)] > 0) == is_fired
    and (report.flow.outputs[Int(unit)] > 0) == (is_fired and warmth == unit.warm_up)
    and after.warmth == (if is_fired { min(warmth + 1, unit.warm_up) } else { 0 })
    and after.condition == condition
}

// A machine breaks down just when it's running, in service, and rolls badly. This isn't a part of
// `are_kept`, since the log doesn't keep the dice.
pub spec fn breaks_only_on_a_bad_roll(
  before: Island,
  orders: Orders,
  luck: Luck,
  shift: Shift?,
  failed: [Failure],
) -> Bool {
  every at in 0..unit_count {
    machine = before.machines[at]
    failures.has_broken_down(failed, machine.unit)
      == (is_in_service(machine, orders, shift) and failures.is_unlucky(machine, luck[at]))
  }
}

// The power that a machine's own failure took away.
pub spec fn power_lost(before: Machine, failed: [Failure]) -> Int {
  has_failed =
    failures.has_broken_down(failed, before.unit) or failures.has_tripped(failed, before.unit)
  if has_failed { before.output } else { 0 }
}

// A running machine trips just when the others' lost power is too much for it. The battery cushions
// that by no more than it holds.
pub spec fn trips_by_the_jolt(
  before: Island,
  orders: Orders,
  shift: Shift?,
  failed: [Failure],
) -> Bool {
  lost = before.machines.sum(machine => power_lost(machine, failed))
  cushion = min(before.charge, grid.battery_rate)
  failures.is_chain(failed, before.machines, cushion) and every at in 0..unit_count {
    machine = before.machines[at]
    failures.has_tripped(failed, machine.unit)
      == (machine.output > 0
        and is_in_service(machine, orders, shift)
        and not failures.has_broken_down(failed, machine.unit)
        and lost - power_lost(machine, failed) - cushion > failures.tolerance(machine))
  }
}

// What a machine that follows the load would make with no throttle: what's wanted, less the most of
// the cheaper machines and the least of the dearer ones, as far as its own limits allow.
// `grid.share` says the same of bands, and its comment says why there are two.
spec fn unthrottled_output(before: Island, is_charging: Bool, flow: Flow, at: Int) -> Int {
  require 0 <= at < unit_count

  if flow.outputs[at] == 0 { return 0 }
  room = min(grid.battery_rate, grid.battery_capacity - before.charge)
  wanted = flow.used - flow.wind + (if is_charging { room } else { 0 })
  others = range_list(0, unit_count).sum(other => {
    machine = before.machines[other]
    if other == at or flow.outputs[other] == 0 {
      0
    } else if other < at {
      utmost(machine, flow.outputs[other])
    } else {
      lowest(machine)
    }
  })

  max(
    lowest(before.machines[at]),
    min(wanted - others, utmost(before.machines[at], flow.outputs[at])),
  )
}

// This pins the output of each running machine. A boiler in a cut makes all she can, and any other
// machine follows the load. Only the diesel may make less than that, and then no less than its
// throttle. So the throttle never changes a boiler's output, and only ever lowers the diesel's.
pub spec fn gives_each_machine_its_share(
  before: Island,
  orders: Orders,
  is_dark: [Bool; place_count],
  flow: Flow,
) -> Bool {
  every at in 0..unit_count {
    output = flow.outputs[at]
    unthrottled = if is_boiler_in_a_cut(at, is_anyone_dark(is_dark)) {
      utmost(before.machines[at], output)
    } else {
      unthrottled_output(before, orders.is_charging, flow, at)
    }

    output == unthrottled
      or (output < unthrottled and grid.is_throttled(at, output, orders.throttle))
  }
}
