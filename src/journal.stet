// The hourly log, which also shows the preview of a plan.
import ./failures { Failure }
import ./grid
import ./island { Report }
import ./machines { Fuel, Machine, Unit }
import ./season { Entry }
import ./town { Place }
import ./weather { Sky }

const columns: List<(Text, Int)> = [
  ("hr", 2),
  ("°C", 3),
  ("need", 5),
  ("used", 4),
  ("spare", 5),
  ("wind", 4),
  ("Agnes", 6),
  ("Bertha", 6),
  ("Diesel", 6),
  ("batt", 4),
  ("level", 5),
  ("lost", 4),
  ("coal", 4),
  ("oil", 3),
  ("mood", 4),
]

const note_indent = "    "
const line_width = 80

fn row(cells: [Text]) -> Text {
  List.filled_by(columns.size, at => cells[at].pad_start(columns[at].1)).join(" ")
}

pub fn signed(number: Int) -> Text {
  if number > 0 { "+{number.with_commas()}" } else { number.with_commas() }
}

pub fn wind_text(sky: Sky) -> Text {
  if sky.is_stormy() { "gale" } else { "{sky.wind_power()}" }
}

fn dash_if_zero(number: Int, text: Str) -> Text {
  if number == 0 { "-" } else { text }
}

type Activity = running(Size) | warming | cold | broken | in_repair

fn activity(entry: Entry, unit: Unit) -> Activity {
  output = entry.report.flow.outputs[Int(unit)]
  machine = entry.after.machines[Int(unit)]
  if output > 0 { return :running(output) }
  if machine.is_lit { return :warming }
  if machine.condition == :broken { return :broken }

  // This goes by the shift, since the last hour of a repair leaves the machine sound.
  if entry.report.shift?.unit == unit { :in_repair } else { :cold }
}

fn machine_cell(entry: Entry, unit: Unit) -> Text {
  match activity(entry, unit) {
    :running(output) => "{output}"
    :warming => "warmup"
    :cold => "-"
    :broken => "BROKEN"
    :in_repair => "repair"
  }
}

fn burned(entry: Entry, fuel: Fuel) -> Int {
  Unit.all.filter(unit => unit.fuel == fuel).sum(unit => entry.report.fuel[Int(unit)])
}

fn hour_row(entry: Entry) -> Text {
  report = entry.report
  flow = report.flow
  battery = flow.stored - flow.drawn
  mood = entry.after.neighborhoods.map(each => each.patience).min() else panic("there's a town")
  row([
    report.hour.zero_pad(2),
    "{report.sky.temperature}",
    "{report.demands.sum()}",
    "{flow.used}",
    "{report.spare()}",
    wind_text(report.sky),
    machine_cell(entry, :agnes),
    machine_cell(entry, :bertha),
    machine_cell(entry, :diesel),
    dash_if_zero(battery, signed(battery)),
    "{entry.after.charge}",
    dash_if_zero(flow.lost(), "{flow.lost()}"),
    dash_if_zero(burned(entry, :coal), "{burned(entry, :coal)}"),
    dash_if_zero(burned(entry, :oil), "{burned(entry, :oil)}"),
    "{mood}",
  ])
}

fn failure_note(failure: Failure) -> Text {
  match failure {
    :broke_down(unit, lost) => "{unit.title} BROKE DOWN while making {lost} kW."
    :tripped(unit, lost, jolt) =>
      "A jolt of {jolt} kW TRIPPED {unit.title}: {lost} kW more is gone."
  }
}

// A mild hour needs no heating, even if it's cooler than forecast.
fn needs_more_heating(report: Report, forecast: Sky) -> Bool {
  Place.all.any(place => {
    place.usual_demand(report.hour, report.sky.temperature)
      > place.usual_demand(report.hour, forecast.temperature)
  })
}

fn is_building_up_steam(before: Machine, output: Size) -> Bool {
  before.unit.is_boiler() and before.output < output < before.unit.most
}

// Everything that held the supply down or pushed the demand up.
fn shortage_causes(entry: Entry, forecast: Sky) -> List<Text> {
  var causes = List<Text>()
  if entry.report.sky.is_stormy() {
    causes.push("a gale has stopped the turbines")
  } else if entry.report.flow.wind < forecast.wind_power() {
    causes.push("there's less wind than forecast")
  }

  if needs_more_heating(entry.report, forecast) { causes.push("it's colder than forecast") }
  for unit in Unit.all {
    match activity(entry, unit) {
      :running(output) => if is_building_up_steam(entry.before.machines[Int(unit)], output) {
        causes.push("{unit.title} is still building up steam")
      }
      :warming => causes.push("{unit.title} is warming up")
      :cold => causes.push("{unit.title} isn't lit")
      :broken => causes.push("{unit.title} is broken")
      :in_repair => causes.push("{unit.title} is under repair")
    }
  }

  if entry.before.charge < grid.battery_rate { causes.push("the battery is low") }
  if entry.before.neighborhoods.any(each => each.hours_behind > 0) {
    causes.push("freezers and heaters are catching up")
  }

  if causes.is_empty() {
    causes.push("the town wants more than the whole station can give")
  }

  causes
}

fn cut_note(entry: Entry) -> Text {
  places = entry.orders.cut_order.places
    .filter(place => entry.report.is_dark[Int(place)])
    .map(place => "{place.title} {entry.after.neighborhoods[Int(place)].patience}")
  "CUT (patience left): {places.join(", ")}."
}

fn event_notes(entry: Entry) -> List<Text> {
  var notes = entry.report.failures.map(failure_note)
  if entry.report.shift is some(shift) {
    if shift.is_first {
      notes.push("The crew starts on {shift.unit.title}. Parts cost {shift.parts.with_commas()}.")
    }

    if shift.hours_left == 0 {
      notes.push("{shift.unit.title} is as good as new, and cold.")
    }
  }

  relit = entry.before.neighborhoods
    .filter(each => each.is_dark and not entry.report.is_dark[Int(each.place)])
    .map(each => "{each.place.title} (+{each.hunger()}% for {each.hours_behind} h)")
  if not relit.is_empty() { notes.push("Back on, and hungry: {relit.join(", ")}.") }
  notes
}

fn wrapped(note: Str) -> List<Text> {
  var lines = List<Text>(), line = copy note_indent
  for word in note.words() {
    if line.char_count() + 1 + word.char_count() > line_width {
      lines.push(replace(edit line, "{note_indent}  "))
    }

    line.add(" {word}")
  }

  lines + [line]
}

// A row for each hour, with notes below it. An outage's causes are only repeated if they change.
pub fn hours(entries: [Entry], forecast: [Sky; 24]) -> List<Text> {
  var lines: List<Text> = [row(columns.map(column => column.0))], last_causes = List<Text>()
  for entry in entries {
    var notes = event_notes(entry), causes = List<Text>()
    if entry.report.has_cuts() {
      notes.push(cut_note(entry))
      causes = shortage_causes(entry, forecast[entry.report.hour])
      if causes != last_causes { notes.push("Why: {causes.join("; ")}.") }
    }

    last_causes = causes
    lines.push(hour_row(entry))
    lines.append(notes.flat_map(note => wrapped(note)))
  }

  lines
}

// Adds up the energy, the fuel and the money.
pub fn totals(entries: [Entry]) -> List<Text> {
  supplied = entries.sum(entry => entry.report.flow.supplied()).with_commas()
  used = entries.sum(entry => entry.report.flow.used).with_commas()
  stored = entries.sum(entry => entry.report.flow.stored).with_commas()
  lost = entries.sum(entry => entry.report.flow.lost()).with_commas()
  fuels = Fuel.all.map(fuel => {
    "{entries.sum(entry => burned(entry, fuel)).with_commas()} {fuel.measure} of {fuel.name}"
  })

  sales = entries.sum(entry => entry.books.sales).with_commas()
  fuel = entries.sum(entry => entry.books.fuel).with_commas()
  parts = entries.sum(entry => entry.books.parts).with_commas()
  wages = entries.sum(entry => entry.books.wages).with_commas()
  profit = signed(season.profit(entries))
  [
    "Energy  {supplied} kWh supplied = {used} used + {stored} stored + {lost} lost",
    "Fuel    {fuels.join(" and ")}",
    "Money   {sales} sales - {fuel} fuel - {parts} parts - {wages} wages = {profit}",
  ]
}
