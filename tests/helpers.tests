// The fixtures and helpers that several files of tests use. setups.tests has those that are drawn.

import flowstep { Boundary, JoinCount, Law, Options, RowSnapshot, Step, Stepper, Stretch }

pub const tank = Boundary.ends(:closed, :closed)
pub const open = Boundary.ends(:open, :open)
pub const whole_cells = Options { courant: 1.0 }
pub const pulse: List<Int> = [1600, 0, 0, 0]

// The pulse drifts round this at first order, so that its amounts can be worked out by hand.
pub fn pulse_ring(options: Options, speed: F64 = 1.0) -> Stepper {
  Stepper(pulse, Law.drift(speed), :ring, Options { ..options, limiter: :first_order })
}

pub fn jump(left: Int, right: Int, cells_a_side: Size) -> List<Int> {
  List.filled(cells_a_side, left) + List.filled(cells_a_side, right)
}

pub fn road(cells: Int, cars: Int, jam: F64, speed: F64 = 1.0) -> Stretch {
  Stretch { amounts: List.filled(cells, cars), law: Law.traffic(speed, jam) }
}

pub fn pipe(amounts: [Int], speed: F64, cell_width: F64? = none) -> Stretch {
  Stretch { amounts, law: Law.drift(speed), cell_width }
}

pub fn rightward(counts: [Int]) -> List<JoinCount> {
  counts.map(count => JoinCount { rightward: count })
}

pub fn at_time(time: F64, stretches: [Stretch], boundary: Boundary) -> RowSnapshot {
  flowstep.solve_row(stretches, boundary, [time]).snapshots[0]
}

// The same items on a ring, starting `places` further on.
pub fn turn<T: Owned + Copy>(items: [T], places: Int) -> List<T> {
  List.filled_by(items.size, at => items[(at + places) % items.size])
}

// Advances to `target`, and returns the steps that were taken.
pub fn steps_to(edit stepper: Stepper, target: F64) -> List<Step> {
  var steps = List<Step>()
  while stepper.step_toward(target) is some(step) { steps.push(step) }
  steps
}

pub fn end_times(steps: [Step]) -> List<F64> { steps.map(step => step.to) }

// Rounding can tip a count by a unit.
pub fn is_near(one: Int, other: Int) -> Bool { (one - other).abs() <= 1 }

pub fn highest(amounts: [Int]) -> Int { amounts.max() else panic("there's a cell") }
pub fn lowest(amounts: [Int]) -> Int { amounts.min() else panic("there's a cell") }
