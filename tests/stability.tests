// No wave outruns a step, whether a cell holds it, or an end or a join starts it.

import flowstep { Boundary, Stepper }
import ./helpers { at_time, highest, lowest, rightward, road }
import ./setups { Edge, Row, Setup, amounts_in }

// Checks a few steps against each stretch's wave at every density from the lowest to the highest
// that a reservoir beside it holds, or that its cells hold before the step or after it.
fn expect_stable_steps(take run: Stepper, stretches: [Setup]) {
  for _ in 0..5 {
    before = List.filled_by(stretches.size, at => sure_range(run, stretches, at))
    step = run.step_toward(10.0) else return
    for at, setup in stretches {
      after = sure_range(run, stretches, at)
      (low, high) = (min(before[at].0, after.0), max(before[at].1, after.1))
      if low > high { continue }
      law = setup.law()
      for part in 0..=300 {
        speed = law.wave_speed(low + (high - low) * F64(part) / 300.0).abs()
        cells_crossed = speed * (step.to - step.from) / setup.cell_width()
        expect cells_crossed <= F64(setup.courant) / 10.0 + 1e-9
        expect speed <= step.fastest_wave + 1e-9
      }
    }
  }
}

// The densities that a stretch and its reservoirs are sure to span. Once a step has been taken,
// fractions can put a cell a unit from its amount.
fn sure_range(run: Stepper, stretches: [Setup], at: Int) -> (F64, F64) {
  held = amounts_in(stretches, at, run.amounts())
  margin = min(run.steps, 1)
  var low = F64(lowest(held) + margin) / stretches[at].cell_width()
  var high = F64(highest(held) - margin) / stretches[at].cell_width()
  :ends(left, right) = run.boundary else return (low, high)
  for (end, beside) in [(left, 0), (right, stretches.size - 1)] {
    if at == beside and end is :reservoir(density) {
      low = min(low, density)
      high = max(high, density)
    }
  }

  (low, high)
}

test "no wave between the densities that are present outruns a step" (setup: Setup) {
  expect_stable_steps(setup.start(:ring), [setup])
}

test "no wave that an end holds or starts outruns a step" (setup: Setup, left: Edge, right: Edge) {
  expect_stable_steps(setup.start(:ends(setup.end(left), setup.end(right))), [setup])
}

// A drawn row nearly always has a fast wave of its own, which hides any that an end starts.
test "an end sets the step when the row itself is level and slow" {
  (shape, level) =
    each((setups.Shape.traffic, 50), (:sediment, 18), (:sediment, 45), (:ripples, 31))
  setup = Setup {
    first: level,
    rest: List.filled(each(0, 3), level),
    scale: 4,
    shape,
    runs_left: each(false, true),
    width: each(3, 25),
    courant: 9,
    limiter: none,
  }

  end = setup.end(each(Edge.closed, :feed(-120), :feed(120), :reservoir(0), :reservoir(100)))
  expect_stable_steps(setup.start(each(Boundary.ends(end, :open), :ends(:open, end))), [setup])
}

test "no wave in any stretch outruns a step" (row: Row) {
  expect_stable_steps(row.start(), row.setups())
}

test "no tick lets a wave outrun a step" (row: Row) {
  expect_stable_steps(row.start(tick: each(0.3, 1.0, 4.0) * row.crossing_time()), row.setups())
}

// A drawn row nearly always has a fast wave of its own, which hides any that a join starts.
test "a join sets the step when the stretches themselves are level and slow" {
  (shape, level) = each((setups.Shape.traffic, 50), (:sediment, 18), (:ripples, 31))
  road = Setup {
    first: 50,
    rest: [50, 50],
    scale: 4,
    shape: :traffic,
    runs_left: each(false, true),
    width: each(3, 25),
    courant: 9,
    limiter: none,
  }

  row = Row {
    first: road,
    second: Setup { ..road, first: level, rest: [level, level], shape, width: each(3, 25) },
    rest: [],
    longest: each(1, 3),
    is_one_way: true,
    ends: if each(false, true) { (Edge.open, Edge.open) } else { none },
    caps: [each(none, 0, 5), none, none, none],
  }

  expect_stable_steps(row.start(), row.setups())
}

test "a step allows for the wave that a join starts when a pump leaves it short" {
  // The wide cell of drift offers just what the road can carry, but the pump takes much of that.
  road = Setup {
    first: 50,
    rest: List.filled(each(0, 2), 50),
    scale: 4,
    shape: :traffic,
    runs_left: each(false, true),
    width: each(10, 20, 30),
    courant: each(5, 9),
    limiter: none,
  }

  (supply, pump) =
    (Setup { ..road, first: 750 / road.width, rest: [], shape: :drift, width: 30 }, Edge.feed(-128))
  row = Row {
    first: if road.runs_left { road } else { supply },
    second: if road.runs_left { supply } else { road },
    rest: [],
    longest: 3,
    is_one_way: true,
    ends: if road.runs_left { (Edge.open, pump) } else { (pump, Edge.open) },
    caps: [none; 4],
  }

  expect_stable_steps(row.start(), row.setups())
}

test "a step allows for a wave that only the join starts" {
  row = [road(3, 100, 200.0), road(3, 64, 128.0)]
  ends = Boundary.ends(:reservoir(100.0), :open)
  end = at_time(100.0, row, ends)
  expect end.amounts == [160, 160, 160, 64, 64, 64]
  expect end.ledger.inflow() == 3380 and end.counts == rightward([3200])

  var stepper = Stepper.of_row(row, ends)
  while stepper.step_toward(100.0) is not none { expect stepper.amounts().all(cars => cars <= 161) }
  expect stepper.row_snapshot() == end
}
