import ./fixtures { firing, running }

const mild_calm = Sky { wind_speed: 0, temperature: 14 }

test "a mild night is carried by one boiler" {
  var island = Island()
  report = island.run_hour(0, mild_calm, failures.good_luck, firing([:agnes]))
  expect report.demands == [70, 240, 60, 150, 100]
  expect report.flow.outputs == [620, 0, 0] and report.fuel == [439, 0, 0]
  expect not report.is_dark.has(true) and island.charge == 1200
}

test "a boiler that's still warming up can't prevent a cut" {
  var island = Island()
  report = island.run_hour(0, mild_calm, failures.good_luck, firing([:bertha]))
  expect report.limit == 600 and report.fuel == [0, 130, 0]
  expect report.is_dark == [false, false, true, false, false]
  expect island.charge == 1200 - 560
}

test "the town asks for more when the power comes back" {
  var island = Island { ..Island(), charge: 0 }
  expect island.run_hour(0, mild_calm, failures.good_luck, firing([:diesel])).flow.used == 0
  report =
    island.run_hour(1, Sky { ..mild_calm, wind_speed: 150 }, failures.good_luck, firing([:diesel]))
  expect report.demands == [84, 384, 75, 225, 140] and report.flow.used == 908
}

test "a breakdown takes its power away in the same hour" {
  var island = Island()
  report = island.run_hour(0, mild_calm, [0, 0, 0], firing([:agnes]))
  expect report.failures == [:broke_down(:agnes, 450)]
  expect report.flow.outputs == [0, 0, 0] and report.limit == 600
  expect island.run_hour(1, mild_calm, failures.good_luck, firing([:agnes])).fuel == [0, 0, 0]
}

fn repairing(unit: Unit) -> Orders { firing(Unit.all, repair: unit) }

test "an overhaul stops a machine, and leaves it new and cold" {
  var island = Island()
  first = island.run_hour(0, mild_calm, failures.good_luck, repairing(:agnes))
  expect first.shift == Shift { unit: :agnes, is_first: true, hours_left: 3, parts: 4000 }
  expect first.flow.outputs[0] == 0 and island.machines[0].condition == :in_repair
  for hour in 1..4 {
    report = island.run_hour(hour, mild_calm, failures.good_luck, firing(Unit.all))
    expect report.fuel[0] == 0 and report.shift?.parts == 0
  }

  expect island.machines[0] == Machine.cold(:agnes)
  expect island.run_hour(4, mild_calm, failures.good_luck, firing(Unit.all)).shift is none
}

test "a breakdown takes longer and costs more to mend" {
  var island = Island()
  _ = island.run_hour(0, mild_calm, [0, 0, 0], firing([:agnes]))
  expect island.run_hour(1, mild_calm, failures.good_luck, repairing(:agnes)).shift
    == Shift { unit: :agnes, is_first: true, hours_left: 7, parts: 20_000 }
}

test "the crew does one job at a time" {
  var island = Island()
  _ = island.run_hour(0, mild_calm, failures.good_luck, repairing(:diesel))
  jobs = List.filled_by(3, at => {
    island.run_hour(at + 1, mild_calm, failures.good_luck, repairing(:bertha)).shift?.unit
  })

  expect jobs == [:diesel, :bertha, :bertha]
}

fn at_full_power(charge: Charge) -> Island {
  machines = [running(:agnes, 1200), running(:bertha, 750), running(:diesel, 600)]
  Island { ..Island(), machines, charge }
}

test "the battery cushions a breakdown by no more than it holds" {
  for (charge, jolt) in [(0, 1200), (250, 950)] {
    var island = at_full_power(charge)
    report = island.run_hour(0, mild_calm, [0, 99_999, 99_999], firing([:agnes, :bertha]))
    expect report.failures == [:broke_down(:agnes, 1200), :tripped(:bertha, 750, jolt)]
  }
}

test "the battery cushions a breakdown by no more than its rate" {
  var island = at_full_power(2400)
  report = island.run_hour(0, mild_calm, [0, 99_999, 0], firing(Unit.all))
  expect report.failures.last() == :tripped(:bertha, 750, 1200)
}

test "a tripped machine relights by itself, and warms up from the start" {
  var island = at_full_power(0)
  outputs = List.filled_by(4, hour => {
    island.run_hour(hour, mild_calm, [0, 99_999, 99_999], firing(Unit.all)).flow.outputs[1]
  })

  expect outputs == [0, 0, 0, 250]
}

test "a machine carries on while one of the others breaks and the crew has the other" {
  var island = at_full_power(600)
  report = island.run_hour(20, mild_calm, [0, 99_999, 99_999], repairing(:diesel))
  expect report.failures == [:broke_down(:agnes, 1200)] and report.shift?.unit == :diesel
  expect report.flow.outputs == [0, 750, 0] and not report.is_dark.has(true)
}

test "the throttle neither lights the diesel nor puts it out" {
  var island = Island()
  cold = Orders { ..firing([:agnes]), throttle: :at(100) }
  expect island.run_hour(0, mild_calm, failures.good_luck, cold).fuel[2] == 0
  lit = Orders { ..firing([:agnes, :diesel]), throttle: :at(100) }
  oil = List.filled_by(3, at => island.run_hour(at + 1, mild_calm, failures.good_luck, lit).fuel[2])
  expect oil == [20, 48, 48]
}

test "nobody is cut to keep the diesel to its throttle" {
  var island = at_full_power(20)
  orders = Orders { ..firing([:diesel]), throttle: :at(100) }
  report = island.run_hour(0, mild_calm, failures.good_luck, orders)
  expect not report.has_cuts() and report.spare() == 0
  expect report.flow.outputs == [0, 0, 600] and island.charge == 0
}

test "after a cut, the diesel goes over its throttle only for those who are left" {
  var island = at_full_power(19)
  orders = Orders { ..firing([:diesel]), throttle: :at(100) }
  report = island.run_hour(0, mild_calm, failures.good_luck, orders)
  expect report.is_dark == [false, false, true, false, false]
  expect report.flow.outputs == [0, 0, 560 - 19] and island.charge == 0
}
