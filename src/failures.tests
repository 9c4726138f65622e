import ./fixtures { running }

fn busy_station() -> [Machine; unit_count] {
  [running(:agnes, 1000), running(:bertha, 500), running(:diesel, 300)]
}

const agnes_fails: Luck = [0, roll_count - 1, roll_count - 1]

test "with good luck nothing fails, however worn" {
  var station = [Machine.hot(:agnes, 1000), Machine.hot(:bertha, 1000), Machine.hot(:diesel, 1000)]
  expect strike(edit station, good_luck, 0) == []
}

test "neither a new machine nor a cold one breaks down" {
  var station = [Machine.hot(:agnes), Machine.cold(:bertha, 1000), Machine.cold(:diesel, 1000)]
  expect strike(edit station, [0, 0, 0], 0) == []
}

test "a charged battery cushions a breakdown" {
  var station = busy_station()
  expect strike(edit station, agnes_fails, 600) == [:broke_down(:agnes, 1000)]
  expect station[0].condition == :broken and station[1].output == 500
}

test "one trip sets off another that the breakdown alone would have spared" {
  var station = busy_station()
  station[2] = Machine.hot(:diesel)
  expect strike(edit station, agnes_fails, 300)
    == [:broke_down(:agnes, 1000), :tripped(:bertha, 500, 700), :tripped(:diesel, 100, 1200)]
  expect station.all(machine => machine.band().high == 0)
  expect station[1].is_lit and station[1].condition == :sound
}

test "wear makes a machine easier to trip" {
  expect tolerance(Machine.hot(:bertha)) == 700 and tolerance(Machine.hot(:bertha, 1000)) == 350
  expect tolerance(Machine.hot(:agnes)) == 550 and tolerance(Machine.hot(:diesel)) == 700
}

test "a full battery and a well-kept Bertha ride out the loss of Agnes at full power" {
  var station = [running(:agnes, 1200), running(:bertha, 500), running(:diesel, 300)]
  expect strike(edit station, agnes_fails, 600) == [:broke_down(:agnes, 1200)]
}

test "a trip wears a machine, up to worn out" {
  var station = [running(:agnes, 1200), running(:bertha, 250), Machine.hot(:diesel, 990)]
  expect strike(edit station, agnes_fails, 0).size == 3
  expect station[1].wear == 240 and station[2].wear == 1000
}

test "a jolt of just a machine's tolerance doesn't trip it" {
  for (cushion, failures) in [(370, 1), (369, 2)] {
    var station = [running(:agnes, 1000), running(:bertha, 250), Machine.cold(:diesel)]
    expect tolerance(station[1]) == 630
    expect strike(edit station, agnes_fails, cushion).size == failures
  }
}

test "a half-worn machine breaks down on 625 rolls of 100,000" {
  var station = [Machine.hot(:agnes, 500), Machine.cold(:bertha), Machine.cold(:diesel)]
  expect strike(edit station, [625, 0, 0], 0) == []
  expect strike(edit station, [624, 0, 0], 0) == [:broke_down(:agnes, 450)]
}
