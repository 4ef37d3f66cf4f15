// Runs that step on a steady tick.

import flowstep { Boundary, Cap, Law, Options, Problem, Stepper }
import ./helpers { end_times, open, pipe, pulse, pulse_ring, rightward, road, steps_to, tank }

// The count of steps and the cells at each time, in a whole run of the ring.
fn solve_ring(tick: F64?, times: [F64]) -> (List<Int>, List<List<Int>>) {
  snapshots = flowstep.solve(
    pulse,
    Law.drift(1.0),
    :ring,
    times,
    pulse_ring(Options { tick }).options,
  ).snapshots
  expect snapshots.map(snapshot => snapshot.time) == times
  (snapshots.map(snapshot => snapshot.steps), snapshots.map(snapshot => snapshot.amounts))
}

test "a tick makes even steps, and adds no snapshots" {
  expect solve_ring(0.5, [1.0]) == ([2], [[400, 800, 400, 0]])
  expect solve_ring(none, [1.0]) == ([2], [[144, 1312, 144, 0]])
}

test "a time between ticks ends a step, and doesn't shift the later ticks" {
  var run = pulse_ring(Options { tick: 0.5 })
  expect end_times(steps_to(edit run, 0.75)) == [0.5, 0.75]
  between = run.snapshot().amounts
  expect between == [600, 800, 200, 0]
  expect end_times(steps_to(edit run, 2.0)) == [1.0, 1.5, 2.0]
  expect run.amounts() == [225, 425, 575, 375]
  expect solve_ring(0.5, [0.0, 0.75, 0.75, 2.0])
    == ([0, 2, 2, 5], [pulse, between, between, run.amounts()])
}

test "three ticks of 0.1 make 0.3, with no sliver of a step" {
  expect solve_ring(0.1, [0.3, 0.6, 1.0]).0 == [3, 6, 10]
  expect solve_ring(0.3, [0.9, 1.2]).0 == [3, 4]
}

test "a time stands in for a tick just if it's within a millionth of the tick's length" {
  (tick, side) = (each(1e-9, 0.5, 3600.0), each(-1.0, 1.0))
  (offset, extra_steps) = each((0.99e-6, 0), (1.01e-6, 1))
  var still = Stepper([3], Law.drift(0.0), :ring, Options { tick })
  still.advance_to((100.0 + side * offset) * tick)
  ends = end_times(steps_to(edit still, 101.5 * tick))
  expect ends.last_items(2) == [101.0 * tick, 101.5 * tick] and still.steps == 102 + extra_steps
}

test "several times near one tick are each met, and use up only that tick" {
  expect solve_ring(0.5, [1e-9, 0.4999999, 0.4999999, 0.5000001, 1.5]).0 == [1, 2, 2, 3, 5]
}

test "a tick that has been landed on can't be stood in for" {
  var run = pulse_ring(Options { tick: 0.5 })
  _ = run.step_toward(9.0)
  expect run.advance_to(0.4999999) fails :bad_time(_)
  expect end_times(steps_to(edit run, 0.5000001)) == [0.5000001]
  expect end_times(steps_to(edit run, 1.25)) == [1.0, 1.25]
}

test "ticks don't drift in a long run" {
  var run = pulse_ring(Options { tick: 0.1 })
  ends = end_times(steps_to(edit run, 1000.0))
  expect ends[4999] == 500.0 and ends == List.filled_by(10_000, at => F64(at + 1) * 0.1)
  expect run.steps == 10_000 and run.amounts() == [400, 400, 400, 400]
}

test "a run steps on its ticks even if nothing moves" {
  var still = Stepper([3, 7], Law.drift(0.0), tank, Options { tick: 2.0 })
  still.advance_to(10.0)
  expect still.steps == 5 and still.amounts() == [3, 7]
}

test "a tick may be as short or as long as a float can be" {
  (tick, target) = each((5e-324, 1e-323), (1e308, F64.max_value()))
  var still = Stepper([3], Law.drift(0.0), :ring, Options { tick })
  expect end_times(steps_to(edit still, target)) == [tick, target]
}

test "a signal that changes between ticks doesn't shift them" {
  lanes = [road(4, 40, 200.0), road(3, 0, 100.0)]
  ends = Boundary.ends(:reservoir(40.0), :open)
  red = [Cap { join: 0, rate: 0.0 }]
  var signal = Stepper.of_row(lanes, ends, Options { tick: 0.5 }, red)
  signal.advance_to(5.2)
  expect signal.steps == 11 and signal.counts() == rightward([0])
  whole = flowstep.solve_row(lanes, ends, [5.2], signal.options, red)
  expect whole.snapshots == [signal.row_snapshot()]

  signal.set_cap(0, none)
  expect signal.step_toward(15.0)?.to == 5.5
  signal.advance_to(15.0)
  expect signal.steps == 31 and signal.counts() == rightward([245])
  expect signal.ledger().inflow() == 480 and signal.ledger().outflow() == 130
  expect signal.amounts() == [40, 40, 144, 171, 42, 40, 33]
}

test "neither a change of ends nor a step that fails shifts the ticks" {
  var still = Stepper([3], Law.drift(0.0), tank, Options { tick: 0.5 })
  still.advance_to(0.7)
  still.set_ends(:reservoir(1e30), :open)
  expect still.advance_to(each(1.0, 2.0)) fails :too_many_units
  still.set_ends(:feed(1.0), :open)
  expect end_times(steps_to(edit still, 2.0)) == [1.0, 1.5, 2.0]
}

test "a bad tick is refused at the start" {
  options = Options { tick: each(0.0, -1.0, F64.infinity(), F64.nan()) }
  expect Stepper(pulse, Law.drift(1.0), :ring, options) fails :bad_setting(:tick)
  expect flowstep.solve(pulse, Law.drift(1.0), :ring, [], options) fails :bad_setting(:tick)

  row = List.filled(each(1, 2), pipe(pulse, 1.0))
  expect Stepper.of_row(row, :ring, options) fails Problem.bad_setting(:tick)
  expect flowstep.solve_row(row, :ring, [], options) fails Problem.bad_setting(:tick)
}

expect "{Problem.bad_setting(:tick)}" == "tick must be finite and above 0"

test "a tick that's too long for the waves is reached in stable steps" {
  var run = pulse_ring(Options { tick: 2.0 })
  ends = end_times(steps_to(edit run, 5.0))
  expect ends.map(end => end.to_fixed(1)).join(" ") == "0.9 1.8 2.0 2.9 3.8 4.0 4.9 5.0"
  expect ends[2] == 2.0 and ends[5] == 4.0
  expect run.amounts() == solve_ring(none, [2.0, 4.0, 5.0]).1[2]
}

test "a longer tick is split into the longest stable steps" {
  var run = pulse_ring(Options { tick: 1.0 })
  for end in [0.9, 1.0, 1.9, 2.0] { expect run.step_toward(2.0)?.to == end }
  expect run.amounts() == [26, 236, 1102, 236]
}

test "a tick is split once the waves speed up" {
  var full = Stepper.of_row([road(4, 50, 100.0)], open, Options { tick: 5.0 })
  expect end_times(steps_to(edit full, 10.0)) == [5.0, 10.0]
  full.set_ends(:open, :closed)
  ends = end_times(steps_to(edit full, 17.0))
  expect ends[0] < 12.0 and ends.has(15.0) and full.amounts().all(cars => cars <= 100)
}

test "a step that the waves end just short of a tick doesn't stand in for it" {
  var run = pulse_ring(Options { tick: 0.9000001 })
  expect end_times(steps_to(edit run, 1.0)) == [0.9, 0.9000001, 1.0]
}

test "the waves leave no sliver between a tick and a later time that stands in for it" {
  var run = pulse_ring(Options { tick: each(0.9, 0.8999999) })
  expect end_times(steps_to(edit run, 0.9000004)) == [0.4500002, 0.9000004]
  expect end_times(steps_to(edit run, 1.0)) == [1.0]
}

test "a time that stands in for a tick may be several stable steps past it" {
  var idle = Stepper.of_row([road(2, 50, 100.0)], open, Options { tick: 1e7 })
  idle.advance_to(1e7 - 11.0)
  idle.set_ends(:open, :closed)
  ends = end_times(steps_to(edit idle, 1e7 + 9.0))
  expect ends.last() == 1e7 + 9.0 and 20 <= ends.size <= 24
}
