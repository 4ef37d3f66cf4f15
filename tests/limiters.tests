// The limiter that the package chooses when the caller names none.

import flowstep { Boundary, JoinCount, Options, Stretch }
import ./laws { measured, two_crests }

// Its densities all lie on the first straight part of the table.
const ramp: List<Int> = [1600, 1200, 400, 0]
const wide_cells = Options { cell_width: 100.0 }

test "a reservoir counts toward the choice of limiter" {
  (density, expected) = each(
    (0.0, [1600, 1475, 800, 125]),
    (60.0, [1600, 1450, 800, 150]),
    (90.0, [1600, 1400, 800, 200]),
  )

  ends = Boundary.ends(:reservoir(16.0), :reservoir(density))
  end = flowstep.solve(ramp, measured(two_crests), ends, [50.0], wide_cells).snapshots[0]
  expect end.amounts == expected and end.steps == 1
  expect end.ledger.inflow() == 800 and end.ledger.outflow() == 0
}

test "each stretch gets its own limiter" {
  row = List.filled(2, Stretch { amounts: ramp, law: measured(two_crests) })
  ends = Boundary.ends(:reservoir(16.0), :reservoir(90.0))
  end = flowstep.solve_row(row, ends, [50.0], wide_cells).snapshots[0]
  expect end.amounts == [1600, 1475, 800, 125, 800, 1400, 800, 200] and end.steps == 1
  expect end.counts == [JoinCount {}]
}
