test "demand follows the clock and the cold" {
  expect Place.terraces.usual_demand(15, 20) == 150
  expect Place.terraces.usual_demand(each(16, 21), 14) == 680
  expect Place.terraces.usual_demand(22, -6) == 150 + 20 * 28
}

// Cuts the power at night, and returns the demand in each of the next four hours.
fn black_out(edit harbor: Neighborhood, hours: Size) -> List<Int> {
  for _ in 0..hours { harbor.spend_dark_hour(0) }
  var demands = List<Int>()
  for _ in 0..4 {
    demands.push(harbor.demand(0, 5))
    harbor.spend_lit_hour(0)
  }

  demands
}

test "each dark hour is made up for, and each blackout leaves a place hungrier" {
  var harbor = Neighborhood(:harbor)
  expect black_out(edit harbor, 2) == [384, 384, 240, 240]
  expect black_out(edit harbor, 1) == [396, 240, 240, 240]
  expect black_out(edit harbor, 3) == [408, 408, 408, 240]
}

test "a cut costs twice the patience in busy hours, down to nothing" {
  var clinic = Neighborhood(:clinic)
  clinic.spend_dark_hour(7)
  expect clinic.patience == 52
  clinic.spend_dark_hour(8)
  expect clinic.patience == 36
  for _ in 0..3 { clinic.spend_dark_hour(9) }
  expect clinic.patience == 0
}

test "patience comes back slowly, once a place has caught up" {
  var market = Neighborhood(:market)
  for hour in 0..24 { market.spend_lit_hour(hour) }
  expect market.patience == 62
  market.spend_dark_hour(10)
  market.spend_lit_hour(11)
  expect market.patience == 58
}

test "patience stops growing at 100" {
  var market = Neighborhood { place: :market, patience: 99 }
  for hour in 0..24 { market.spend_lit_hour(hour) }
  expect market.patience == 100
}
