// Shares an hour's load among the wind, the generators and the battery. Since each step of the
// game is an hour, a kW of power is also a kWh of energy.
import ./machines { Band, Unit, unit_count }

pub const battery_capacity = 2400  // kWh
pub const battery_rate = 600       // kW, in or out

pub type Charge = Int where 0 <= it <= battery_capacity

pub fn battery_power(charge: Charge) -> Size { min(charge, battery_rate) }

// The output that the player would like the diesel to keep to.
pub type Throttle = off | at(DieselOutput)
pub type DieselOutput = Int where 100 <= it <= 600  // kW

// What the station has to work with in an hour.
pub data Supply { wind: Size, bands: [Band; unit_count], charge: Charge }

// The largest load that can be served.
pub fn Supply.limit(self) -> Size {
  @wind + @bands.sum(band => band.high) + battery_power(@charge)
}

// How the machines are to be worked in an hour.
pub data Controls { is_charging: Bool, throttle: Throttle, has_cuts: Bool }

// The part of its band that a machine may use, if the station is to serve `load`.
fn Supply.working_band(self, unit: Unit, load: Size, controls: Controls) -> Band {
  proved require load <= @limit()

  band = @bands[Int(unit)]

  // In a cut, a boiler makes all she can. Otherwise she'd follow the load down, and be too low to
  // take anyone back.
  if unit.is_boiler() and controls.has_cuts { return Band { ..band, low: band.high } }

  // The throttle holds the diesel back, but never so far that the load can't be served.
  if unit == :diesel and controls.throttle is :at(wanted) {
    needed = band.high - (@limit() - load)
    return Band { ..band, high: max(wanted, needed).clamp(band.low, band.high) }
  }

  band
}

// Where an hour's energy came from and where it went.
pub data Flow {
  wind: Size,
  outputs: [Size; unit_count],
  drawn: Size,  // Taken from the battery.
  used: Size,
  stored: Size,  // Added to the battery.
  charging_loss: Size,
  dumped: Size,  // A surplus that the battery couldn't take.
}

pub fn Flow.supplied(self) -> Size { @wind + @outputs.sum() + @drawn }

pub fn Flow.lost(self) -> Size { @charging_loss + @dumped }

pub spec fn is_balanced(flow: Flow) -> Bool {
  flow.wind + flow.outputs.sum() + flow.drawn
    == flow.used + flow.stored + flow.charging_loss + flow.dumped
}

// The battery keeps to its rate, isn't drained while energy is left over, and loses no more than a
// tenth of what it takes. Nothing is dumped that it could have taken.
pub spec fn is_thrifty(charge: Charge, flow: Flow) -> Bool {
  intake = flow.stored + flow.charging_loss
  flow.drawn <= battery_rate
    and intake <= battery_rate
    and (flow.drawn == 0 or intake + flow.dumped == 0)
    and 10 * flow.charging_loss <= intake
    and (flow.dumped == 0 or intake == battery_rate or charge + intake == battery_capacity)
}

// The machine is the diesel, and it has reached its throttle.
pub spec fn is_throttled(at: Int, output: Int, throttle: Throttle) -> Bool {
  at == Int(Unit.diesel) and throttle is :at(wanted) and output >= wanted
}

pub spec fn is_boiler_in_a_cut(at: Int, has_cuts: Bool) -> Bool {
  has_cuts and at != Int(Unit.diesel)
}

// The diesel only goes over its throttle for the town's sake, once the battery gives all it can.
pub spec fn keeps_to_throttle(charge: Charge, throttle: Throttle, flow: Flow) -> Bool {
  :at(wanted) = throttle else return true
  flow.outputs[Int(Unit.diesel)] <= wanted
    or (flow.drawn == min(charge, battery_rate)
      and flow.stored + flow.charging_loss + flow.dumped == 0)
}

// No machine is above the bottom of its band until the cheaper ones are at the top of theirs.
spec fn is_cheapest_first(bands: [Band; unit_count], outputs: [Size; unit_count]) -> Bool {
  every dearer in 0..unit_count {
    outputs[dearer] == bands[dearer].low
      or every cheaper in 0..dearer { outputs[cheaper] == bands[cheaper].high }
  }
}

// What a machine that follows the load makes with no throttle: what's wanted, less the most of the
// cheaper machines and the least of the dearer ones, as far as its own band allows.
//
// `rules.unthrottled_output` is the rule itself, and goes by the machines' ratings, so that a wrong
// band can't pass. `dispatch` only has the bands, and needs this to claim its part of the rule.
spec fn share(supply: Supply, load: Int, is_charging: Bool, at: Int) -> Int {
  require 0 <= at < unit_count

  room = min(battery_rate, battery_capacity - supply.charge)
  wanted = load - supply.wind + (if is_charging { room } else { 0 })
  others = range_list(0, unit_count).sum(other => {
    if other == at {
      0
    } else if other < at {
      supply.bands[other].high
    } else {
      supply.bands[other].low
    }
  })

  max(supply.bands[at].low, min(wanted - others, supply.bands[at].high))
}

// Returns outputs that come as near to a total of `wanted` as the bands allow.
fn load_machines(bands: [Band; unit_count], wanted: Int) -> [Size; unit_count] {
  claim every at in 0..unit_count { bands[at].low <= result[at] <= bands[at].high }
  claim result.sum() == max(bands.sum(band => band.low), min(wanted, bands.sum(band => band.high)))
  claim is_cheapest_first(bands, result)

  var outputs: [Size; unit_count] = [0; unit_count]
  var left = max(wanted - bands.sum(band => band.low), 0)
  for at in 0..unit_count {
    extra = min(left, bands[at].high - bands[at].low)
    outputs[at] = bands[at].low + extra
    left -= extra
  }

  outputs
}

// Serves `load` from the wind, then the generators, and the battery last. A surplus always goes to
// the battery, but the generators only work harder to fill it while `is_charging`. Beyond its
// throttle, the diesel comes after the battery. In an hour that `has_cuts`, the boilers make all
// they can.
pub fn dispatch(supply: Supply, load: Size, controls: Controls) -> Flow {
  proved require load <= supply.limit()
  claim is_balanced(result) and result.used == load and result.wind == supply.wind
  claim every at in 0..unit_count {
    supply.bands[at].low <= result.outputs[at] <= supply.bands[at].high
  }

  claim is_cheapest_first(supply.bands, result.outputs)

  // The battery stays within its limits.
  claim result.drawn <= min(supply.charge, battery_rate)
  claim result.stored <= min(battery_capacity - supply.charge, battery_rate)
  claim is_thrifty(supply.charge, result)

  // No fuel or charge is spent on energy that's then dumped, except by the boilers in a cut.
  spec is_turned_down = every at in 0..unit_count {
    is_boiler_in_a_cut(at, controls.has_cuts) or result.outputs[at] == supply.bands[at].low
  }

  claim if result.dumped > 0 { result.drawn == 0 and is_turned_down }

  // The machines do their utmost, or reach the throttle, before the battery is drawn on or a
  // charging hour is wasted, and otherwise they don't work to fill it.
  spec taken = result.stored + result.charging_loss
  spec has_room = taken < min(battery_rate, battery_capacity - supply.charge)
  claim if result.drawn > 0 or (controls.is_charging and has_room) {
    every at in 0..unit_count {
      result.outputs[at] == supply.bands[at].high
        or is_throttled(at, result.outputs[at], controls.throttle)
    }
  }

  claim if taken > 0 and not controls.is_charging { is_turned_down }

  claim result.outputs[Int(Unit.diesel)] == supply.bands[Int(Unit.diesel)].low
    or keeps_to_throttle(supply.charge, controls.throttle, result)

  // Each machine makes its share, but a boiler in a cut makes all she can, and the throttle may
  // hold the diesel below its share.
  claim every at in 0..unit_count {
    output = result.outputs[at]
    unthrottled = if is_boiler_in_a_cut(at, controls.has_cuts) {
      supply.bands[at].high
    } else {
      share(supply, load, controls.is_charging, at)
    }

    output == unthrottled or (output < unthrottled and is_throttled(at, output, controls.throttle))
  }

  room = min(battery_rate, battery_capacity - supply.charge)
  wanted = if controls.is_charging { load + room } else { load }
  var bands = supply.bands
  for at, unit in Unit.all { bands[at] = supply.working_band(unit, load, controls) }
  outputs = load_machines(bands, wanted - supply.wind)
  made = supply.wind + outputs.sum()
  surplus = max(made - load, 0)
  intake = min(surplus, room)
  charging_loss = intake / 10
  Flow {
    wind: supply.wind,
    outputs,
    drawn: max(load - made, 0),
    used: load,
    stored: intake - charging_loss,
    charging_loss,
    dumped: surplus - intake,
  }
}
