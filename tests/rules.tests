// Generated runs, which are checked after every step for the harms that must never happen.

import flowstep { Law, Options, Stepper }
import ./helpers { highest, lowest }
import ./setups { Edge, Setup }

test "with any ends, the books balance, no cell is negative and the time is met" (
  setup: Setup,
  left: Edge,
  right: Edge,
) {
  var stepper = setup.start(:ends(setup.end(left), setup.end(right)))
  total = stepper.amounts().sum()
  target = 7.3 * setup.cell_width()
  var time = 0.0
  while stepper.step_toward(target) is some(step) {
    expect step.from == time and time < step.to <= target
    time = step.to
    ledger = stepper.ledger()
    expect stepper.amounts().sum() == total + ledger.inflow() - ledger.outflow()
    expect lowest(stepper.amounts()) >= 0
    if left is :closed { expect ledger.left.inflow == 0 and ledger.left.outflow == 0 }
    if right is :closed {
      expect ledger.right.inflow == 0 and ledger.right.outflow == 0
    }
  }

  expect time == target
}

test "no cell goes above the highest or below the lowest that it started among" (
  setup: Setup,
  is_ring: Bool,
) {
  var stepper = setup.start(if is_ring { :ring } else { :ends(:open, :open) })
  low = lowest(stepper.amounts())
  high = highest(stepper.amounts())
  while stepper.step_toward(9.0 * setup.cell_width()) is not none {
    expect stepper.amounts().all(amount => low - setup.slack() <= amount <= high + setup.slack())
  }
}

test "a flow of exactly half a unit puts no blip in a level stretch" {
  low = each(1, 2, 4)
  start = [low, low, low, 5, 5, low, low, 5]
  options = Options { courant: each(0.5, 0.9) }
  var road = Stepper(start, Law.traffic(-0.7, 20.0), :ends(:open, :open), options)
  road.advance_to(100.0)
  expect road.amounts().all(cars => cars == 5)
}

test "rounding in a huge flow overshoots by no more than a unit" {
  high = 99_000_000_000_000
  options = Options { cell_width: 2.3, courant: 1.0 }
  law = Law.traffic(-1.3, 1e14 / 2.3)
  var road = Stepper([high, 31_000_000_000_000], law, :ends(:open, :open), options)
  while road.step_toward(20.7) is not none { expect highest(road.amounts()) <= high + 1 }
  expect road.amounts() == [high, high]
}

test "a closed end never overfills a road or a bed" (setup: Setup, is_road: Bool) {
  crowded = Setup { ..setup, shape: if is_road { :traffic } else { :sediment } }
  var stepper = crowded.start(:ends(:closed, :closed))
  while stepper.step_toward(9.0 * setup.cell_width()) is not none {
    expect highest(stepper.amounts()) <= 100 * setup.one_percent() + setup.slack()
  }
}
