import ./books { Books }
import ./failures { Luck, good_luck }
import ./fixtures { firing }
import ./island { Island, Orders }
import ./player
import ./town { Hour }

const cold_calm = Sky { wind_speed: 0, temperature: 4 }
const breezy = Sky { wind_speed: 150, temperature: 4 }
const gale = Sky { wind_speed: 250, temperature: 4 }

fn played(script: [(Sky, Luck, Orders)]) -> List<Entry> {
  var island = Island(), entries = List<Entry>()
  for hour, (sky, luck, orders) in script {
    before = copy island
    report = island.run_hour(hour, sky, luck, orders)
    entries.push(Entry { books: Books.of(report), report, orders, before, after: island })
  }

  entries
}

fn bad_night() -> List<Entry> {
  played([
    (cold_calm, good_luck, firing([:agnes, :diesel])),
    (cold_calm, good_luck, firing([:agnes, :diesel])),
    (cold_calm, good_luck, firing([:agnes, :diesel])),
    (cold_calm, good_luck, firing([:agnes])),
    (cold_calm, good_luck, firing(Unit.all)),
    (cold_calm, good_luck, firing(Unit.all)),
    (gale, [0, 99_999, 99_999], firing(Unit.all)),
    (breezy, good_luck, firing(Unit.all, repair: :agnes)),
    (breezy, good_luck, firing(Unit.all)),
  ])
}

test "the log explains a bad night" {
  expect hours(bad_night(), [breezy; 24]).join("\n") == """
    hr  °C  need used spare wind  Agnes Bertha Diesel batt level lost coal oil mood
    00   4  1070 1070   180    0    650      - warmup -420   780    -  453  20   60
    01   4  1070 1070   980    0    850      -    220    -   780    -  543  82   60
    02   4  1070 1070  1180    0    970      -    100    -   780    -  597  48   60
    03   4  1070 1070   700    0   1070      -      -    -   780    -  642   -   60
    04   4  1070 1070   730    0   1070 warmup warmup    -   780    -  772  20   60
    05   4  1470 1470   930    0   1200 warmup    270    -   780    -  830  96   60
    06   4  1470  530  -870 gale BROKEN warmup warmup -530   250    -  130  20   54
         Agnes BROKE DOWN while making 1200 kW.
         A jolt of 600 kW TRIPPED Diesel: 270 kW more is gone.
         CUT (patience left): Market 58, Farms 54, Harbor 54.
         Why: a gale has stopped the turbines; Agnes is broken; Bertha is warming
           up; Diesel is warming up.
    07   4  1920 1920    80  900 repair    250    600 -170    80    -  280 188   54
         The crew starts on Agnes. Parts cost 20,000.
         Back on, and hungry: Harbor (+60% for 1 h), Market (+25% for 1 h), Farms
           (+40% for 1 h).
    08   4  1510 1510   570  900 repair    500    110    -    80    -  430  51   54
    """
}

test "the totals add up the hours" {
  expect totals(bad_night()).join("\n") == """
    Energy  10,780 kWh supplied = 10,780 used + 0 stored + 0 lost
    Fuel    4,677 kg of coal and 525 L of oil
    Money   21,560 sales - 13,554 fuel - 20,000 parts - 9,900 wages = -21,894
    """
}

test "an outage's causes are given again only when they change" {
  entries = played(List.filled(4, (cold_calm, good_luck, firing([]))))
  text = hours(entries, [breezy; 24]).join("\n")
  expect text.count("CUT") == 4 and text.count("Why: there's less wind than forecast") == 3
}

test "an outage is blamed on just what held the supply down" {
  bitter = Sky { wind_speed: 0, temperature: -40 }
  entries = played(List.filled(6, (bitter, good_luck, firing(Unit.all))))
  expect shortage_causes(entries[0], bitter)
    == ["Agnes is still building up steam", "Bertha is warming up", "Diesel is warming up"]

  // She rises from 970 kW to 1,070, and then stays there.
  expect shortage_causes(bad_night()[3], cold_calm).has("Agnes is still building up steam")
  expect not shortage_causes(bad_night()[4], cold_calm).has("Agnes is still building up steam")
}

// A boiler can't idle or be turned down in a cut, where she makes all she can. So this takes an
// hour with no cut, for which the log gives no causes, and asks what they would have been.
test "a boiler that idles or is turned down isn't building up steam" {
  game = player.after(25, ["fire bertha 2-22", "go", "go"])
  seven = game.entries(1)[7]
  expect not seven.report.has_cuts()
  for at in 0..2 {
    expect 0 < seven.report.flow.outputs[at] <= seven.before.machines[at].output
  }

  expect not shortage_causes(seven, cold_calm).any(cause => cause.contains("building up steam"))
}

// The first hour of a station whose fires are all out.
fn unfired(sky: Sky) -> Entry { played([(sky, good_luck, firing([]))])[0] }

// Each part of the sky is put back to its forecast in turn, to see whether it made things worse.
test "an outage is blamed on each way in which the weather was worse than forecast" (
  sky: Sky,
  forecast: Sky,
) {
  entry = unfired(sky)
  if not entry.report.has_cuts() { return }

  why = hours([entry], [forecast; 24]).join(" ").words().list().join(" ")
  spare = entry.report.spare()
  was_colder = unfired(Sky { ..sky, temperature: forecast.temperature }).report.spare() > spare
  was_calmer = unfired(Sky { ..sky, wind_speed: forecast.wind_speed }).report.spare() > spare
  expect why.contains("colder than forecast") == was_colder
  expect why.contains("less wind than forecast") == (was_calmer and not sky.is_stormy())
  expect why.contains("a gale has stopped") == sky.is_stormy()

  // This also covers any kind of weather that's added later.
  if unfired(forecast).report.spare() > spare {
    expect why.contains("than forecast") or sky.is_stormy()
  }
}

test "an outage is explained even when nothing has gone wrong" {
  mild = Sky { wind_speed: 150, temperature: 14 }
  var script = List.filled(13, (mild, good_luck, firing(Unit.all)))
  for temperature in [-5, -15, -15, -40] {
    script.push((Sky { wind_speed: 0, temperature }, good_luck, firing(Unit.all)))
  }

  entry = played(script)[16]
  expect entry.report.is_dark.has(true)
  expect shortage_causes(entry, entry.report.sky)
    == ["the town wants more than the whole station can give"]
}

test "the log says when a repair begins and when it ends" {
  entries = played([
    (breezy, good_luck, firing([:agnes], repair: :diesel)),
    (breezy, good_luck, firing([:agnes])),
  ])
  expect event_notes(entries[0]) == ["The crew starts on Diesel. Parts cost 2,000."]
  expect event_notes(entries[1]) == ["Diesel is as good as new, and cold."]
}

// Each hour's causes, as someone who reads down the log would take them. They stand until there are
// new ones, or an hour with no cuts.
fn causes_read(lines: [Text]) -> List<Text> {
  var notes = List<Text>()
  for line in lines[1..] {
    if line.starts_with(" ") { notes[notes.size - 1].add(" {line.trim()}") } else { notes.push("") }
  }

  var standing = ""
  notes.map(note => {
    if not note.contains("CUT") { standing = "" }
    if note.cut_text("Why: ").1 is some(why) { standing = why }
    copy standing
  })
}

test "the log says that a boiler is building up steam just when she rose, and is below her most" (
  seed: Int,
  spans: [(Hour, Hour); 2],
  first_cut: Place,
) {
  var game = player.after(seed, ["cut {first_cut.name}"])
  for at, (from, until) in spans {
    _ = player.say(edit game, "fire {["bertha", "diesel"][at]} {from}-{until}")
  }

  while game.ending() is none { game.play() }

  var previous = [450, 0]
  for at, why in causes_read(hours(game.log, [cold_calm; 24])) {
    report = game.log[at].report
    expect not why.contains("Diesel is still building up steam")
    for boiler, (title, most) in [("Agnes", 1200), ("Bertha", 750)] {
      output = report.flow.outputs[boiler]
      expect why.contains("{title} is still building up steam")
        == (report.has_cuts() and previous[boiler] < output < most)
      previous[boiler] = output
    }
  }
}
