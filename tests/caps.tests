// Signals, toll gates and valves.

import flowstep { Boundary, Cap, CapProblem, JoinCount, Ledger, Stepper, Stretch }
import ./helpers { pipe, rightward, road, tank }

const full_to_empty = Boundary.ends(:reservoir(100.0), :reservoir(0.0))

fn queue() -> List<Stretch> { [road(5, 100, 100.0), road(5, 0, 100.0)] }

fn signal_until_14() -> Stepper {
  var signal = Stepper.of_row(queue(), full_to_empty, caps: [Cap { join: 0, rate: 0.0 }])
  signal.advance_to(10.0)
  expect signal.amounts() == queue().flat_map(stretch => stretch.amounts)
  expect signal.counts() == rightward([0]) and signal.ledger() == Ledger {}
  signal.set_cap(0, none)
  signal.advance_to(14.0)
  expect signal.counts() == rightward([100])
  signal
}

fn go_on_until_64(edit signal: Stepper) {
  signal.set_cap(0, 10.0)
  signal.advance_to(24.0)
  expect signal.counts() == rightward([200])
  signal.set_cap(0, 0.25)
  signal.advance_to(64.0)
  expect signal.counts() == rightward([210])
}

test "a signal holds a queue, lets it go, and meters it" {
  var signal = signal_until_14()
  go_on_until_64(edit signal)
}

test "a bad cap is refused, and changes nothing" {
  var signal = signal_until_14(), undisturbed = signal_until_14()
  for rate in [-1.0, F64.infinity(), F64.nan()] { expect signal.set_cap(0, rate) fails :bad_cap(_) }
  expect signal.set_cap(1, 10.0) fails :no_such_join(1)
  expect signal.set_cap(-1, 10.0) fails :no_such_join(-1)
  expect signal.set_cap(1, none) fails :no_such_join(1)
  go_on_until_64(edit signal)
  go_on_until_64(edit undisturbed)
  expect signal.row_snapshot() == undisturbed.row_snapshot()
}

test "a bad cap is refused at the start too" {
  (first, second) = (Cap { join: 0, rate: 1.0 }, Cap { join: 1, rate: 1.0 })
  expect Stepper.of_row(queue(), tank, caps: [
    Cap { join: 0, rate: -1.0 },
    first,
  ]) fails CapProblem.bad_cap(_)
  expect flowstep.solve_row(queue(), tank, [], caps: [second]) fails CapProblem.no_such_join(1)
  expect Stepper.of_row(queue()[..1], :ring, caps: [first]) fails CapProblem.no_such_join(0)
}

expect "{CapProblem.no_such_join(3)}" == "the row has no join 3"
expect "{CapProblem.bad_cap(-1.0)}" == "a cap must be finite and at least 0, and not -1"

test "a cap holds leftward too, and the later of two holds" {
  caps = [Cap { join: 0, rate: 1.0 }, Cap { join: 0, rate: 3.0 }]
  run = flowstep.solve_row([pipe([0], -1.0), pipe([100], -1.0)], tank, [10.0], caps: caps)
  expect run.snapshots[0].counts == [JoinCount { leftward: 30 }]
}

test "closing a ring's last join gathers everything in its last cell" {
  var ring = Stepper.of_row([pipe([20; 4], 2.0), pipe([40; 4], 1.0)], :ring)
  ring.advance_to(10.0)
  ring.set_cap(1, 0.0)
  ring.advance_to(100.0)
  expect ring.amounts() == [0, 0, 0, 0, 0, 0, 0, 240]
  expect ring.counts() == rightward([480, 400]) and ring.ledger() == Ledger {}
}

test "fractions outlast a change of cap" {
  var valve = Stepper.of_row([pipe([100], 1.0), pipe([0], 1.0)], tank)
  for turn in 0..16 {
    valve.set_cap(0, if turn % 2 == 0 { 0.25 } else { 0.0 })
    valve.advance_to(valve.time + 1.0)
  }

  expect valve.amounts() == [98, 2] and valve.counts() == rightward([2])
}

test "unused allowance isn't saved up" {
  var valve =
    Stepper.of_row(List.filled(2, pipe([0], 1.0)), tank, caps: [Cap { join: 0, rate: 5.0 }])
  valve.advance_to(100.0)
  valve.set_ends(:reservoir(1000.0), :closed)
  valve.advance_to(100.5)
  valve.advance_to(110.5)
  expect valve.counts() == rightward([50])
}
