// Runs whose tick is, on paper, just the longest stable step.

import flowstep { Law, Options, Stepper }
import ./helpers { highest, lowest, pipe, pulse, pulse_ring, rightward }
import ./setups { Edge, Row, Setup }

fn cell_a_tick() -> Stepper {
  (speed, cell_width) = each((30.0, 3.0), (3.0, 0.3))
  pulse_ring(Options { cell_width, courant: 1.0, tick: 0.1 }, speed)
}

test "a car that crosses a cell in just one tick takes one step a tick" {
  start = cell_a_tick()
  run = flowstep.solve(pulse, start.law, :ring, [0.3, 0.6, 100.0], start.options)
  expect run.snapshots.map(snapshot => snapshot.steps) == [3, 6, 1000]
  expect run.snapshots.map(snapshot => snapshot.amounts)
    == [[0, 0, 0, 1600], [0, 0, 1600, 0], [1600, 0, 0, 0]]
}

test "it still takes one step a tick late in a long run" {
  set_time_limit(120s)
  var run = cell_a_tick()
  run.advance_to(10_000.0)
  expect run.steps == 100_000 and run.amounts() == pulse
}

test "a tick may be full in two stretches at once, through a signal" {
  row = [pipe([1600, 0], 30.0, cell_width: 3.0), pipe([0, 0], 3.0, cell_width: 0.3)]
  var run = Stepper.of_row(row, :ring, Options { courant: 1.0, tick: 0.1 })
  run.advance_to(0.3)
  expect run.amounts() == [0, 0, 0, 1600] and run.steps == 3

  run.set_cap(1, 0.0)
  run.advance_to(0.6)
  expect run.amounts() == [0, 0, 0, 1600] and run.steps == 6

  run.set_cap(1, none)
  run.advance_to(0.8)
  expect run.amounts() == [0, 1600, 0, 0] and run.steps == 8
  expect run.counts() == rightward([1600, 1600])
}

test "a tick may be just the default courant's step, but not a billionth longer" {
  (tick, time, steps) = each((0.9, 900.0, 1000), (0.900000001, 900.000001, 2000))
  var run = pulse_ring(Options { tick })
  run.advance_to(time)
  expect run.steps == steps
}

// How a caller works out the times of its snapshots. Each way rounds differently.
type Reckoning = in_ticks | in_snapshots | running_sum

data Log { reckoning: Reckoning, ticks_apart: Int where 1 <= it <= 12 }

fn expect_a_step_a_tick(take run: Stepper, log: Log) {
  tick = run.options.tick else panic("this run has a tick")
  interval = F64(log.ticks_apart) * tick
  for snapshot in 1..=60 / log.ticks_apart {
    time = match log.reckoning {
      :in_ticks => F64(snapshot * log.ticks_apart) * tick
      :in_snapshots => F64(snapshot) * interval
      :running_sum => run.time + interval
    }

    while run.step_toward(time) is not none {
      // A one-cell stretch at an open end can feed itself, and would soon outgrow the count.
      if run.amounts().sum() > 1 << 60 { return }
    }

    expect run.steps == snapshot * log.ticks_apart
  }
}

// The longest stable step on paper, if the law's fastest wave is present.
fn full_tick(setup: Setup) -> F64 {
  F64(setup.courant * setup.width) / (100.0 * setup.speed().abs())
}

test "a full tick takes one step, under any law and between any ends" (
  setup: Setup,
  ends: (Edge, Edge)?,
  log: Log,
) {
  boundary = setup.boundary(ends)
  expect_a_step_a_tick(setup.start(boundary, full_tick(setup)), log)
}

test "a tick that's full for the strictest stretch takes one step" (row: Row, log: Log) {
  expect_a_step_a_tick(row.start(row.setups().map(full_tick).min()), log)
}

test "a tick may be full for the slow waves of a road that's close to capacity" {
  cars = each(1..50)
  options = Options { cell_width: 3.0, courant: 1.0, tick: 5.0 / F64(50 - cars) }
  road = [3 * cars, 3 * cars, 150, 3 * cars]
  run = Stepper(road, Law.traffic(30.0, 100.0), :ends(:open, :open), options)
  expect_a_step_a_tick(run, Log { reckoning: :in_snapshots, ticks_apart: 3 })
}

test "times that are added up stay on their ticks for thousands of them" {
  var run = cell_a_tick()
  for _ in 0..1000 { run.advance_to(run.time + 0.3) }
  expect run.steps == 3000
}

test "no step passes the limit at all, with no tick or with one that's really too long" (
  setup: Setup,
) {
  drift = Setup { ..setup, shape: :drift }
  tick = each(none, (1.0 + 1e-10) * full_tick(drift), 2.0 * full_tick(drift))
  var run = drift.start(:ring, tick)
  for number in 1..=40 {
    while run.step_toward(F64(number) * (tick else full_tick(drift))) is some(step) {
      expect (step.to - step.from) * drift.speed().abs() <= run.options.courant * drift.cell_width()
    }
  }
}

test "a tick that's barely too long is still split when the clock's rounding is larger than that" {
  var run = pulse_ring(Options { courant: 1.0, tick: 1.0 + 1e-10 })
  while run.step_toward(5000.0) is some(step) { expect step.to - step.from <= 1.0 }
}

test "a time that's further from a full tick than rounding doesn't stretch a step" {
  (ticks, offset) = each((1, 1e-13), (100, 1e-11), (20_000, 2e-9))
  var run = pulse_ring(Options { courant: 1.0, tick: 1.0 })
  for time in [F64(ticks) + offset, F64(ticks + 2) - offset, F64(ticks + 4)] {
    while run.step_toward(time) is some(step) { expect step.to - step.from <= 1.0 }
  }
}

test "a full tick lets a front overshoot by no more than its steps pass the limit" (setup: Setup) {
  full_courant = Setup { ..setup, courant: 10 }
  var run = full_courant.start(:ring, full_tick(full_courant))
  (low, high) = (lowest(run.amounts()), highest(run.amounts()))
  var excess = 0.0
  while run.steps < 100 and run.step_toward(1e9) is some(step) {
    excess += max((step.to - step.from) * step.fastest_wave / setup.cell_width() - 1.0, 0.0)
    allowed = 1 + Int(excess * F64(high - low))
    expect run.amounts().all(amount => low - allowed <= amount <= high + allowed)
  }
}
