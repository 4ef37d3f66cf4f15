// No front overshoots, and no road or bed is overfilled, but for rounding.

import flowstep { Law, Options, Stepper }
import ./helpers { highest, lowest }
import ./setups { Edge, Row, Setup, amounts_in }

test "no cell goes above the highest or below the lowest that it started among" (
  setup: Setup,
  is_ring: Bool,
) {
  var stepper = setup.start(if is_ring { :ring } else { :ends(:open, :open) })
  low = lowest(stepper.amounts())
  high = highest(stepper.amounts())
  while stepper.step_toward(9.0 * setup.cell_width()) is not none {
    expect stepper.amounts().all(amount => low - setup.slack() <= amount <= high + setup.slack())
  }
}

test "a flow of exactly half a unit puts no blip in a level stretch" {
  low = each(1, 2, 4)
  start = [low, low, low, 5, 5, low, low, 5]
  options = Options { courant: each(0.5, 0.9) }
  var road = Stepper(start, Law.traffic(-0.7, 20.0), :ends(:open, :open), options)
  road.advance_to(100.0)
  expect road.amounts().all(cars => cars == 5)
}

test "rounding in a huge flow overshoots by no more than a unit" {
  high = 99_000_000_000_000
  options = Options { cell_width: 2.3, courant: 1.0 }
  law = Law.traffic(-1.3, 1e14 / 2.3)
  var road = Stepper([high, 31_000_000_000_000], law, :ends(:open, :open), options)
  while road.step_toward(20.7) is not none { expect highest(road.amounts()) <= high + 1 }
  expect road.amounts() == [high, high]
}

test "a closed end never overfills a road or a bed" (setup: Setup, is_road: Bool) {
  crowded = Setup { ..setup, shape: if is_road { :traffic } else { :sediment } }
  var stepper = crowded.start(:ends(:closed, :closed))
  while stepper.step_toward(9.0 * setup.cell_width()) is not none {
    expect highest(stepper.amounts()) <= 100 * setup.one_percent() + setup.slack()
  }
}

test "a join never overfills a road or a bed" (row: Row) {
  closed = Row { ..row, ends: row.ends.map(_ => (Edge.closed, Edge.closed)) }
  var stepper = closed.start()
  while stepper.step_toward(20.0 * row.crossing_time()) is not none {
    for at, setup in row.setups() {
      if setup.shape is :drift | :ripples { continue }
      jam = 100 * setup.one_percent() + setup.slack()
      expect amounts_in(row.setups(), at, stepper.amounts()).all(amount => amount <= jam)
    }
  }
}
