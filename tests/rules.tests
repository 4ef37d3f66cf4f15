// Generated runs, which are checked after every step for the harms that must never happen.

import flowstep { Boundary, Law, Options, Stepper }
import ./setups { Edge, Setup }

fn highest(amounts: [Int]) -> Int { amounts.max() else panic("there's a cell") }
fn lowest(amounts: [Int]) -> Int { amounts.min() else panic("there's a cell") }

test "with any ends, the books balance, no cell is negative and the time is met" (
  setup: Setup,
  left: Edge,
  right: Edge,
) {
  var stepper = setup.start(:ends(setup.end(left), setup.end(right)))
  total = stepper.amounts().sum()
  target = 7.3 * setup.cell_width()
  var time = 0.0
  while stepper.step_toward(target) is some(step) {
    expect step.from == time and time < step.to <= target
    time = step.to
    ledger = stepper.ledger()
    expect stepper.amounts().sum() == total + ledger.inflow() - ledger.outflow()
    expect lowest(stepper.amounts()) >= 0
    if left is :closed { expect ledger.left.inflow == 0 and ledger.left.outflow == 0 }
    if right is :closed {
      expect ledger.right.inflow == 0 and ledger.right.outflow == 0
    }
  }

  expect time == target
}

// Checks a few steps against the wave at every density from the lowest to the highest that a
// reservoir holds, or that a cell holds before the step or after it.
fn expect_stable_steps(setup: Setup, boundary: Boundary) {
  var stepper = setup.start(boundary)
  law = setup.law()
  for _ in 0..5 {
    before = sure_range(stepper)
    step = stepper.step_toward(10.0) else return
    after = sure_range(stepper)
    var low = F64(min(before.0, after.0)) / setup.cell_width()
    var high = F64(max(before.1, after.1)) / setup.cell_width()
    for density in reservoirs(boundary) {
      low = min(low, density)
      high = max(high, density)
    }

    if low > high { continue }
    for part in 0..=300 {
      speed = law.wave_speed(low + (high - low) * F64(part) / 300.0).abs()
      cells_crossed = speed * (step.to - step.from) / setup.cell_width()
      expect cells_crossed <= F64(setup.courant) / 10.0 + 1e-9
    }
  }
}

// The amounts that the cells are sure to span. Fractions can put a cell a unit from its amount.
fn sure_range(stepper: Stepper) -> (Int, Int) {
  margin = min(stepper.steps, 1)
  (lowest(stepper.amounts()) + margin, highest(stepper.amounts()) - margin)
}

fn reservoirs(boundary: Boundary) -> List<F64> {
  :ends(left, right) = boundary else return []
  [left, right].filter_map(end => if end is :reservoir(density) { density } else { none })
}

test "no wave between the densities that are present outruns a step" (setup: Setup) {
  expect_stable_steps(setup, :ring)
}

test "no wave that an end holds or starts outruns a step" (setup: Setup, left: Edge, right: Edge) {
  expect_stable_steps(setup, :ends(setup.end(left), setup.end(right)))
}

// A drawn row nearly always has a fast wave of its own, which hides any that an end starts.
test "an end sets the step when the row itself is level and slow" {
  (shape, level) =
    each((setups.Shape.traffic, 50), (:sediment, 18), (:sediment, 45), (:ripples, 31))
  setup = Setup {
    first: level,
    rest: List.filled(each(0, 3), level),
    scale: 4,
    shape,
    runs_left: each(false, true),
    width: each(3, 25),
    courant: 9,
    limiter: none,
  }

  end = setup.end(each(Edge.closed, :feed(-120), :feed(120), :reservoir(0), :reservoir(100)))
  expect_stable_steps(setup, each(Boundary.ends(end, :open), :ends(:open, end)))
}

test "no cell goes above the highest or below the lowest that it started among" (
  setup: Setup,
  is_ring: Bool,
) {
  var stepper = setup.start(if is_ring { :ring } else { :ends(:open, :open) })
  low = lowest(stepper.amounts())
  high = highest(stepper.amounts())
  while stepper.step_toward(9.0 * setup.cell_width()) is not none {
    expect stepper.amounts().all(amount => low - setup.slack() <= amount <= high + setup.slack())
  }
}

test "a flow of exactly half a unit puts no blip in a level stretch" {
  low = each(1, 2, 4)
  start = [low, low, low, 5, 5, low, low, 5]
  options = Options { courant: each(0.5, 0.9) }
  var road = Stepper(start, Law.traffic(-0.7, 20.0), :ends(:open, :open), options)
  road.advance_to(100.0)
  expect road.amounts().all(cars => cars == 5)
}

test "rounding in a huge flow overshoots by no more than a unit" {
  high = 99_000_000_000_000
  options = Options { cell_width: 2.3, courant: 1.0 }
  law = Law.traffic(-1.3, 1e14 / 2.3)
  var road = Stepper([high, 31_000_000_000_000], law, :ends(:open, :open), options)
  while road.step_toward(20.7) is not none { expect highest(road.amounts()) <= high + 1 }
  expect road.amounts() == [high, high]
}

test "a closed end never overfills a road or a bed" (setup: Setup, is_road: Bool) {
  crowded = Setup { ..setup, shape: if is_road { :traffic } else { :sediment } }
  var stepper = crowded.start(:ends(:closed, :closed))
  while stepper.step_toward(9.0 * setup.cell_width()) is not none {
    expect highest(stepper.amounts()) <= 100 * setup.one_percent() + setup.slack()
  }
}
