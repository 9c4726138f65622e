const calm = Sky { wind_speed: 0, temperature: 14 }

fn firing(units: [Unit]) -> Orders {
  Orders {
    is_lit: arrays.filled_by(at => units.has(Unit.all[at])),
    is_charging: false,
    cut_order: CutOrder.standard(),
  }
}

test "a mild night is carried by one boiler" {
  var island = Island()
  report = island.run_hour(0, calm, firing([:agnes]))
  expect report.demands == [70, 240, 60, 150, 100]
  expect report.flow.outputs == [620, 0, 0] and report.fuel == [439, 0, 0]
  expect not report.is_dark.has(true) and island.charge == 1200
}

test "a boiler that's still warming up can't prevent a cut" {
  var island = Island()
  report = island.run_hour(0, calm, firing([:bertha]))
  expect report.limit == 600 and report.fuel == [0, 130, 0]
  expect report.is_dark == [false, false, true, false, false]
  expect island.charge == 1200 - 560
}

test "the town asks for more when the power comes back" {
  var island = Island { ..Island(), charge: 0 }
  expect island.run_hour(0, calm, firing([:diesel])).flow.used == 0
  report = island.run_hour(1, Sky { ..calm, wind_speed: 150 }, firing([:diesel]))
  expect report.demands == [84, 384, 75, 225, 140] and report.flow.used == 908
}
