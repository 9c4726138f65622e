const calm = Sky { wind_speed: 0, temperature: 14 }

fn firing(units: [Unit]) -> Orders {
  Orders {
    is_lit: arrays.filled_by(at => units.has(Unit.all[at])),
    is_charging: false,
    cut_order: CutOrder.standard(),
  }
}

test "a mild night is carried by one boiler" {
  var island = Island()
  report = island.run_hour(0, calm, failures.good_luck, firing([:agnes]))
  expect report.demands == [70, 240, 60, 150, 100]
  expect report.flow.outputs == [620, 0, 0] and report.fuel == [439, 0, 0]
  expect not report.is_dark.has(true) and island.charge == 1200
}

test "a boiler that's still warming up can't prevent a cut" {
  var island = Island()
  report = island.run_hour(0, calm, failures.good_luck, firing([:bertha]))
  expect report.limit == 600 and report.fuel == [0, 130, 0]
  expect report.is_dark == [false, false, true, false, false]
  expect island.charge == 1200 - 560
}

test "the town asks for more when the power comes back" {
  var island = Island { ..Island(), charge: 0 }
  expect island.run_hour(0, calm, failures.good_luck, firing([:diesel])).flow.used == 0
  report =
    island.run_hour(1, Sky { ..calm, wind_speed: 150 }, failures.good_luck, firing([:diesel]))
  expect report.demands == [84, 384, 75, 225, 140] and report.flow.used == 908
}

test "a breakdown takes its power away in the same hour" {
  var island = Island()
  report = island.run_hour(0, calm, [0, 0, 0], firing([:agnes]))
  expect report.failures == [:broke_down(:agnes, 450)]
  expect report.flow.outputs == [0, 0, 0] and report.limit == 600
  expect island.run_hour(1, calm, failures.good_luck, firing([:agnes])).fuel == [0, 0, 0]
}
