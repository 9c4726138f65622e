// The island's one repair crew.
import ./machines { Machine, Unit, unit_count }

// What it takes to overhaul a machine that hasn't broken. Parts are in crowns.
pub data Overhaul { hours: Size, parts: Size }

pub table overhaul(unit: Unit) -> Overhaul {
  :agnes  => Overhaul { hours: 4, parts: 4000 }
  :bertha => Overhaul { hours: 3, parts: 3000 }
  :diesel => Overhaul { hours: 2, parts: 2000 }
}

// A breakdown takes twice as long to mend, and five times the parts.
pub fn estimate(machine: Machine) -> Overhaul {
  usual = overhaul(machine.unit)
  if machine.condition == :broken {
    Overhaul { hours: usual.hours * 2, parts: usual.parts * 5 }
  } else {
    usual
  }
}

// An hour of a repair. `parts` is what was paid in that hour.
pub data Shift { unit: Unit, is_first: Bool, hours_left: Size, parts: Size }

// A job that has begun goes on to its end at no more cost. A free crew starts on the machine that's
// due, and on no other, and the parts are paid for then.
pub spec fn is_next_shift(
  previous: Shift?,
  due: Unit?,
  machines: [Machine; unit_count],
  next: Shift?,
) -> Bool {
  if previous is some(last) and last.hours_left > 0 {
    return next is some(shift)
      and shift.unit == last.unit
      and not shift.is_first
      and shift.hours_left == last.hours_left - 1
      and shift.parts == 0
  }

  unit = due else return next is none
  usual = overhaul(unit)
  is_broken = machines[Int(unit)].condition == :broken
  next is some(shift)
    and shift.unit == unit
    and shift.is_first
    and shift.hours_left + 1 == (if is_broken { 2 * usual.hours } else { usual.hours })
    and shift.parts == (if is_broken { 5 * usual.parts } else { usual.parts })
}

// Returns the crew's work in the hour after `previous`. They finish one job before they take
// apart the machine that's `due`.
pub fn next_shift(previous: Shift?, due: Unit?, edit machines: [Machine; unit_count]) -> Shift? {
  if previous is some(shift) and shift.hours_left > 0 {
    return Shift { ..shift, is_first: false, hours_left: shift.hours_left - 1, parts: 0 }
  }

  unit = try due
  edit machine = machines[Int(unit)]
  job = estimate(machine)
  machine.take_apart()
  Shift { unit, is_first: true, hours_left: job.hours - 1, parts: job.parts }
}

// After the last shift of a job, the machine is as good as new, and cold.
pub fn end_shift(shift: Shift, edit machines: [Machine; unit_count]) {
  if shift.hours_left > 0 { return }
  edit machine = machines[Int(shift.unit)]
  machine = Machine.cold(machine.unit)
}
