// Compares drawn runs that have a tick with runs that have none, and are asked for every time in a
// plain timetable instead. model.tests checks runs of that second kind.

import flowstep { Step, Stepper }
import ./setups { Edge, Percent, Row, Setup }

// A requested time, in ticks. It's never just a millionth from one, where rounding would decide.
data Request { quarters: Int where 1 <= it <= 24, nudges: Int where -3 <= it <= 3 }

type Tenths = Int where 1 <= it <= 30

fn times_of(requests: [Request], tick: F64) -> List<F64> {
  requests.map(asked => (F64(asked.quarters) / 4.0 + F64(asked.nudges) * 4e-7) * tick).sorted()
}

// Every requested time, and every tick that none of them stands in for.
fn timetable(times: [F64], tick: F64) -> List<F64> {
  ticks = List.filled_by(7, number => F64(number) * tick)
  (ticks.filter(due => times.all(time => (time - due).abs() > tick / 1e6)) + times).sorted()
}

// Whether a step would leave a sliver between a tick and the time that stands in for it.
fn leaves_sliver(step: Step, time: F64, tick: F64) -> Bool {
  due = (time / tick).round() * tick
  step.from < due <= step.to < time <= due + tick / 1e6
}

fn step_plainly(edit plain: Stepper, time: F64, tick: F64) -> Step? {
  var trial = copy plain
  step = try trial.step_toward(time)
  halfway = step.from + (time - step.from) / 2.0
  plain.step_toward(if leaves_sliver(step, time, tick) { halfway } else { time })
}

// `change` is made to both runs at each requested time.
fn expect_agreement<E>(
  take ticking: Stepper,
  take plain: Stepper,
  requests: [Request],
  change: fn(edit Stepper, Int) fails E,
) {
  tick = ticking.options.tick else panic("this run has a tick")
  times = times_of(requests, tick)
  for at, time in times {
    for stop in timetable(times, tick).filter(due => plain.time < due <= time) {
      while step_plainly(edit plain, stop, tick) is some(step) {
        expect ticking.step_toward(time) == step
        expect ticking.row_snapshot() == plain.row_snapshot()
      }
    }

    expect ticking.step_toward(time) is none
    change(edit ticking, at)
    change(edit plain, at)
  }
}

test "a tick keeps to its timetable as the ends change" (
  setup: Setup,
  tenths: Tenths,
  requests: [Request; 8],
  edges: [Edge; 8],
) {
  tick = F64(tenths) / 10.0 * setup.cell_width()
  ends = flowstep.Boundary.ends(:open, :closed)
  expect_agreement(setup.start(ends, tick), setup.start(ends), requests, (edit run, at) => {
    run.set_ends(setup.end(edges[at]), setup.end(edges[7 - at]))
  })
}

test "a tick keeps to its timetable as a row's cap changes" (
  row: Row,
  tenths: Tenths,
  requests: [Request; 8],
  caps: [Percent?; 8],
) {
  tick = F64(tenths) / 10.0 * row.crossing_time()
  expect_agreement(row.start(tick), row.start(), requests, (edit run, at) => {
    run.set_cap(0, Row { ..row, caps: [caps[at]; 4] }.cap(0))
  })
}
