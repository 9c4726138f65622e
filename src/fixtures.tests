// Machines, orders and seasons that the tests of several modules start from.
import ./cuts { CutOrder }
import ./island { Orders }
import ./machines { Machine, Unit }
import ./plan { all_day }
import ./season { Season }

// Returns a machine that has worked its way up to `output`.
pub fn running(unit: Unit, output: Size) -> Machine {
  var machine = Machine.hot(unit, 200)
  while machine.output < output { _ = machine.work(min(machine.band().high, output)) }
  machine
}

// An hour's orders to keep just these machines lit, and to send the crew for `repair`.
pub fn firing(units: [Unit], repair: Unit? = none) -> Orders {
  Orders {
    is_lit: [units.has(:agnes), units.has(:bertha), units.has(:diesel)],
    is_charging: false,
    cut_order: CutOrder.standard(),
    repair,
  }
}

// A new season whose plan keeps every machine lit all day.
pub fn all_fired(seed: Int) -> Season {
  var season = Season(seed)
  season.plan.is_lit = [all_day; 3]
  season
}
