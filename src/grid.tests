fn supply(wind: Size, charge: Charge) -> Supply {
  Supply {
    wind,
    bands: [Band { low: 500, high: 900 }, Band {}, Band { low: 100, high: 600 }],
    charge,
  }
}

// Dispatches an hour that has no throttle and no cuts, unless they're given.
fn flow_of(
  supply: Supply,
  load: Size,
  is_charging: Bool,
  throttle: Throttle = :off,
  has_cuts: Bool = false,
) -> Flow {
  dispatch(supply, load, Controls { is_charging, throttle, has_cuts })
}

test "the cheapest machine takes the load first" {
  expect flow_of(supply(200, 1000), 1000, false).outputs == [700, 0, 100]
  expect flow_of(supply(200, 1000), 1400, false).outputs == [900, 0, 300]
}

test "the battery is the last resort" {
  expect flow_of(supply(200, 1000), 1700, false).drawn == 0
  expect flow_of(supply(200, 1000), 1950, each(false, true)).drawn == 250
}

test "the battery gives no more than its rate or its charge" {
  expect supply(0, 1000).limit() == 2100
  expect supply(0, 40).limit() == 1540
}

test "charging works the machines harder, and loses a tenth" {
  flow = flow_of(supply(0, 0), 700, true)
  expect flow.outputs == [900, 0, 400]
  expect flow.stored == 540 and flow.charging_loss == 60 and flow.dumped == 0
}

test "a surplus fills the battery, and the rest is dumped" {
  flow = flow_of(supply(900, 2300), 1000, false)
  expect flow.outputs == [500, 0, 100]
  expect flow.stored == 90 and flow.lost() == 410 and flow.supplied() == 1500
}

test "what the diesel would have made beyond its throttle comes from the battery" {
  flow = flow_of(supply(200, 1000), 1550, each(false, true), :at(200))
  expect flow.outputs == [900, 0, 200] and flow.drawn == 250 and flow.stored == 0
}

test "the diesel charges the battery only up to its throttle, and the boilers as ever" {
  flow = flow_of(supply(0, 0), 700, true, :at(250))
  expect flow.outputs == [900, 0, 250] and flow.stored == 405 and flow.charging_loss == 45
}

test "below its throttle, the diesel runs as it would without one" {
  load = each(0, 1000, 1400)
  expect flow_of(supply(200, 1000), load, false, :at(300))
    == flow_of(supply(200, 1000), load, false)
}

test "the diesel goes over its throttle by just what the battery can't give" {
  for (charge, load, diesel) in [
    (0, 1300, 400),
    (50, 1300, 350),
    (199, 1300, 201),
    (200, 1300, 200),
    (2400, 1701, 201),
    (2400, 2100, 600),
  ] {
    flow = flow_of(supply(0, charge), load, each(false, true), :at(200))
    expect flow.outputs == [900, 0, diesel] and flow.drawn == min(charge, 600) and flow.stored == 0
  }
}

test "in a cut, the boilers make all they can, and the diesel what it would have" {
  for (load, is_charging, diesel) in [(0, false, 100), (700, false, 100), (700, true, 250)] {
    flow = flow_of(supply(0, 0), load, is_charging, :at(250), has_cuts: true)
    expect flow.outputs == [900, 0, diesel]
  }
}
