// Breakdowns, and the trips that they set off.
import ./machines { Machine, Unit, Wear, unit_count, worn_out }

pub const roll_count = 100_000
pub type Roll = Int where 0 <= it < roll_count

// An hour's dice, one for each machine. Low rolls are bad.
pub type Luck = [Roll; unit_count]
pub const good_luck: Luck = [roll_count - 1; unit_count]

pub type Failure = broke_down(unit: Unit, lost: Size) | tripped(unit: Unit, lost: Size, jolt: Size)

// The number of rolls on which a running machine breaks down.
pub fn bad_rolls(wear: Wear) -> Size { wear * wear * wear / 200_000 }

// The largest jolt in kW that a machine rides out. Wear takes away up to half.
pub fn tolerance(machine: Machine) -> Size {
  when_new = match machine.unit {
    :agnes => 550
    :bertha => 700
    :diesel => 700
  }

  when_new - when_new * machine.wear / (2 * worn_out)
}

// Rolls for each running machine. The power that's lost, less what the battery can `cushion`, jolts
// the others, and each one that trips adds its own output to the jolt.
pub fn strike(edit machines: [Machine; unit_count], luck: Luck, cushion: Size) -> List<Failure> {
  claim every at in 0..unit_count { is_same_or_stopped(old machines[at], machines[at]) }
  claim if result.is_empty() { machines == old machines }

  var failures = List<Failure>(), jolt = -cushion
  for at in 0..unit_count {
    edit machine = machines[at]
    if machine.output > 0 and luck[at] < bad_rolls(machine.wear) {
      failures.push(:broke_down(machine.unit, machine.output))
      jolt += machine.output
      machine.break_down()
    }
  }

  while machines.find_where(machine => machine.output > 0 and jolt > tolerance(machine))
      is some(at) {
    edit machine = machines[at]
    failures.push(:tripped(machine.unit, machine.output, jolt))
    jolt += machine.output
    machine.trip()
  }

  failures
}

pub spec fn is_same_or_stopped(before: Machine, after: Machine) -> Bool {
  after == before or (before.output > 0 and after.unit == before.unit and after.warmth == 0)
}
