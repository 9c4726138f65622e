// Runs a machine as hard as it will go, and returns each hour's output.
fn work_hardest(edit machine: Machine, hours: Size) -> List<Int> {
  var outputs = List<Int>()
  for _ in 0..hours {
    _ = machine.work(machine.band().high)
    outputs.push(machine.output)
  }

  outputs
}

test "a boiler warms up, and then climbs slowly to its limit" {
  var agnes = Machine.cold(:agnes)
  agnes.light()
  expect work_hardest(edit agnes, 11) == [0, 0, 0, 0, 0, 450, 650, 850, 1050, 1200, 1200]
  expect agnes.band() == Band { low: 1000, high: 1200 }
}

test "the diesel gives everything after an hour" {
  var diesel = Machine.cold(:diesel)
  diesel.light()
  expect work_hardest(edit diesel, 3) == [0, 600, 600]
  expect diesel.band() == Band { low: 100, high: 600 }
}

test "a machine that goes out warms up again from the start" {
  var bertha = Machine.hot(:bertha)
  bertha.put_out()
  bertha.light()
  expect work_hardest(edit bertha, 4) == [0, 0, 0, 250]
}

test "a machine burns fuel while it warms up, and none while it's cold" {
  var agnes = Machine.cold(:agnes)
  expect agnes.work(0) == 0 and agnes.warmth == 0
  agnes.light()
  expect agnes.work(0) == 160

  var hot = Machine.hot(:agnes)
  expect hot.work(600) == 160 + 270
}

test "starting and running wear a machine" {
  var diesel = Machine.cold(:diesel)
  diesel.light()
  diesel.light()
  _ = work_hardest(edit diesel, 3)
  expect diesel.wear == 15 + 2 * 3
}
