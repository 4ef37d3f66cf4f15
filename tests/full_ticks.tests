// Runs whose tick is, on paper, just the longest stable step.

import flowstep { Law, Options, Stepper }

const pulse: List<Int> = [1600, 0, 0, 0]

fn ring(speed: F64, options: Options) -> Stepper {
  Stepper(pulse, Law.drift(speed), :ring, Options { ..options, limiter: :first_order })
}

fn cell_a_tick() -> Stepper {
  (speed, cell_width) = each((30.0, 3.0), (3.0, 0.3))
  ring(speed, Options { cell_width, courant: 1.0, tick: 0.1 })
}

test "a car that crosses a cell in just one tick takes one step a tick" {
  start = cell_a_tick()
  run = flowstep.solve(pulse, start.law, :ring, [0.3, 0.6, 100.0], start.options)
  expect run.snapshots.map(snapshot => snapshot.steps) == [3, 6, 1000]
  expect run.snapshots.map(snapshot => snapshot.amounts)
    == [[0, 0, 0, 1600], [0, 0, 1600, 0], [1600, 0, 0, 0]]
}

test "it still takes one step a tick late in a long run" {
  set_time_limit(120s)
  var run = cell_a_tick()
  run.advance_to(10_000.0)
  expect run.steps == 100_000 and run.amounts() == pulse
}

test "a tick may be just the default courant's step, but not a billionth longer" {
  (tick, time, steps) = each((0.9, 900.0, 1000), (0.900000001, 900.000001, 2000))
  var run = ring(1.0, Options { tick })
  run.advance_to(time)
  expect run.steps == steps
}

test "a longer tick is split into the longest stable steps" {
  var run = ring(1.0, Options { tick: 1.0 })
  for end in [0.9, 1.0, 1.9, 2.0] { expect run.step_toward(2.0)?.to == end }
  expect run.amounts() == [26, 236, 1102, 236]
}
