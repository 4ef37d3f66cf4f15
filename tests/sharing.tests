// A cell that's drawn on from both sides, and hasn't enough, favors neither.

import flowstep { Boundary, Law, Options }

// The cells at `time`, and what has gone out at the left and at the right.
fn drained(amounts: [Int], speed: F64, ends: Boundary, time: F64) -> (List<Int>, Int, Int) {
  run = flowstep.solve(amounts, Law.drift(speed), ends, [time], Options { courant: 1.0 })
  (run.snapshots[0].amounts, run.ledger.left.outflow, run.ledger.right.outflow)
}

test "two pumps share a tank by their rates" {
  expect drained([100], 0.0, :ends(:feed(-10.0), :feed(-30.0)), 2.0) == ([20], 20, 60)
  expect drained([100], 0.0, :ends(:feed(-10.0), :feed(-30.0)), 10.0) == ([0], 25, 75)
  expect drained([100], 0.0, :ends(:feed(-30.0), :feed(-10.0)), 10.0) == ([0], 75, 25)
}

test "pumps that ask for more than can be counted share by their rates too" {
  expect drained([100], 0.0, :ends(:feed(-1e18), :feed(-3e18)), 100.0) == ([0], 25, 75)
}

test "a pump shares its cell with the law, at either end" {
  expect drained([100, 0], 1.0, :ends(:feed(-25.0), :closed), 1.0) == ([0, 80], 20, 0)
  expect drained([0, 100], -1.0, :ends(:closed, :feed(-25.0)), 1.0) == ([80, 0], 0, 20)
}

test "a pump shares its cell with an open end" {
  expect drained([100], 1.0, :ends(:feed(-25.0), :open), 1.0) == ([0], 20, 80)
}
