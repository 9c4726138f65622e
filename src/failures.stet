// Breakdowns, and the trips that they set off.
import ./machines { Machine, Unit, Wear, unit_count, worn_out }

pub const roll_count = 100_000
pub type Roll = Int where 0 <= it < roll_count

// An hour's dice, one for each machine. Low rolls are bad.
pub type Luck = [Roll; unit_count]
pub const good_luck: Luck = [roll_count - 1; unit_count]

pub type Failure = broke_down(unit: Unit, lost: Size) | tripped(unit: Unit, lost: Size, jolt: Size)

// The number of rolls on which a running machine breaks down.
pub fn bad_rolls(wear: Wear) -> Size { wear * wear * wear / 200_000 }

// The largest jolt in kW that a machine rides out. Wear takes away up to half.
pub fn tolerance(machine: Machine) -> Size {
  when_new = match machine.unit {
    :agnes => 550
    :bertha => 700
    :diesel => 700
  }

  when_new - when_new * machine.wear / (2 * worn_out)
}

// Rolls for each running machine. The power that's lost, less what the battery can `cushion`, jolts
// the others, and each one that trips adds its own output to the jolt.
pub fn strike(edit machines: [Machine; unit_count], luck: Luck, cushion: Size) -> List<Failure> {
  proved require every at in 0..unit_count { Int(machines[at].unit) == at }
  claim every at in 0..unit_count { is_same_or_stopped(old machines[at], machines[at]) }
  claim every at in 0..unit_count { is_as_listed(result, old machines[at], machines[at]) }

  // A machine breaks down just when it's running and rolls badly, and nothing trips unless one has.
  claim every at in 0..unit_count {
    has_broken_down(result, old machines[at].unit) == is_unlucky(old machines[at], luck[at])
  }

  claim result.is_empty()
    == every at in 0..unit_count { not is_unlucky(old machines[at], luck[at]) }

  // A machine that didn't break down trips just when all the lost power is too much for it.
  claim every at in 0..unit_count {
    before = old machines[at]
    has_tripped(result, before.unit)
      == (before.output > 0
        and not is_unlucky(before, luck[at])
        and lost_by_others(old machines, machines, at) - cushion > tolerance(before))
  }

  claim is_chain(result, old machines, cushion)

  var failures = List<Failure>(), jolt = -cushion
  for at in 0..unit_count {
    invariant is_chain(failures, old machines, cushion) and jolt == total_lost(failures) - cushion
    invariant every other in 0..unit_count {
      before = old machines[other]
      is_as_listed(failures, before, machines[other])
        and not has_tripped(failures, before.unit)
        and has_broken_down(failures, before.unit)
          == (other < at and is_unlucky(before, luck[other]))
    }

    edit machine = machines[at]
    if machine.output > 0 and luck[at] < bad_rolls(machine.wear) {
      failures.push(:broke_down(machine.unit, machine.output))
      jolt += machine.output
      machine.break_down()
    }
  }

  while machines.find_where(machine => machine.output > 0 and jolt > tolerance(machine))
      is some(at) {
    decreases total_output(machines)
    invariant is_chain(failures, old machines, cushion) and jolt == total_lost(failures) - cushion
    invariant jolt == total_output(old machines) - total_output(machines) - cushion
    invariant every other in 0..unit_count {
      before = old machines[other]
      is_as_listed(failures, before, machines[other])
        and has_broken_down(failures, before.unit) == is_unlucky(before, luck[other])
        and (not has_tripped(failures, before.unit)
          or (not is_unlucky(before, luck[other]) and jolt - before.output > tolerance(before)))
    }

    spec earlier = failures
    prove machines[at] == old machines[at]
    edit machine = machines[at]
    failures.push(:tripped(machine.unit, machine.output, jolt))
    jolt += machine.output
    machine.trip()
    prove every unit: Unit {
      has_broken_down(failures, unit) == has_broken_down(earlier, unit)
        and has_tripped(failures, unit) == (has_tripped(earlier, unit) or Int(unit) == at)
    }
  }

  failures
}

pub spec fn is_same_or_stopped(before: Machine, after: Machine) -> Bool {
  after == before or (before.output > 0 and after.unit == before.unit and after.warmth == 0)
}

pub spec fn is_unlucky(machine: Machine, roll: Roll) -> Bool {
  machine.output > 0 and roll < bad_rolls(machine.wear)
}

pub spec fn has_broken_down(failures: [Failure], unit: Unit) -> Bool {
  failures.any(failure => failure is :broke_down(which, _) and which == unit)
}

pub spec fn has_tripped(failures: [Failure], unit: Unit) -> Bool {
  failures.any(failure => failure is :tripped(which, _, _) and which == unit)
}

spec fn unit_and_loss(failure: Failure) -> (Unit, Int) {
  match failure {
    :broke_down(unit, lost) | :tripped(unit, lost, _) => (unit, lost)
  }
}

spec fn total_lost(failures: [Failure]) -> Int { failures.sum(each => unit_and_loss(each).1) }

// Each failure stops another running machine, and each trip is set off by those that came before
// it. So two machines can't be each other's reason for tripping.
pub spec fn is_chain(failures: [Failure], before: [Machine; unit_count], cushion: Int) -> Bool {
  every at, failure in failures {
    (unit, lost) = unit_and_loss(failure)
    machine = before[Int(unit)]
    lost > 0
      and lost == machine.output
      and every earlier in 0..at { unit_and_loss(failures[earlier]).0 != unit }
      and match failure {
        :broke_down(_, _) => true
        :tripped(_, _, jolt) =>
          jolt == total_lost(failures[..at]) - cushion and jolt > tolerance(machine)
      }
  }
}

// Nothing happens to a machine that the list doesn't tell. One that trips stays lit, and is worn.
spec fn is_as_listed(failures: [Failure], before: Machine, after: Machine) -> Bool {
  if has_broken_down(failures, before.unit) {
    return after.condition == :broken and after.wear == before.wear
  }

  if not has_tripped(failures, before.unit) { return after == before }
  before.output > 0
    and after.is_lit
    and after.warmth == 0
    and (after.wear > before.wear or after.wear == worn_out)
}

spec fn total_output(machines: [Machine; unit_count]) -> Int {
  machines.sum(machine => machine.output)
}

// The power that has gone from every machine but this one.
spec fn lost_by_others(
  before: [Machine; unit_count],
  after: [Machine; unit_count],
  at: Int,
) -> Int {
  require 0 <= at < unit_count

  total_output(before) - total_output(after) - (before[at].output - after[at].output)
}
