// Compares drawn runs that have a tick with runs that have none, and are asked for every time in a
// plain timetable instead. model.tests checks runs of that second kind.

import flowstep { Step, Stepper }
import ./setups { Edge, Percent, Row, Setup }

// A requested time, in ticks. It's never just a millionth from one, where rounding would decide.
data Request { quarters: Int where 1 <= it <= 24, nudges: Int where -3 <= it <= 3 }

type Tenths = Int where 1 <= it <= 30

fn times_of(requests: [Request], tick: F64) -> List<F64> {
  requests.map(asked => (F64(asked.quarters) / 4.0 + F64(asked.nudges) * 4e-7) * tick).sorted()
}

// Every requested time, and every tick that none of them stands in for.
fn timetable(times: [F64], tick: F64) -> List<F64> {
  ticks = List.filled_by(7, number => F64(number) * tick)
  (ticks.filter(due => times.all(time => (time - due).abs() > tick / 1e6)) + times).sorted()
}

// Whether a step would leave a sliver between a tick and the time that stands in for it.
fn leaves_sliver(step: Step, time: F64, tick: F64) -> Bool {
  due = (time / tick).round() * tick
  step.from < due <= step.to < time <= due + tick / 1e6
}

fn step_plainly(edit plain: Stepper, time: F64, tick: F64) -> Step? {
  var trial = copy plain
  step = try trial.step_toward(time)
  if is_all_but_whole(step, time, tick) { return plain.step_toward(time) }
  halfway = step.from + (time - step.from) / 2.0
  plain.step_toward(if leaves_sliver(step, time, tick) { halfway } else { time })
}

// Whether rounding alone has kept a step from being a whole tick.
fn is_all_but_whole(step: Step, stop: F64, tick: F64) -> Bool {
  0.0 < stop - step.to <= 5e-11 * tick and (stop - step.from - tick).abs() <= 1e-13 * tick
}

// `change` is made to both runs at each requested time.
fn expect_agreement<E>(
  take ticking: Stepper,
  take plain: Stepper,
  requests: [Request],
  change: fn(edit Stepper, Int) fails E,
) {
  tick = ticking.options.tick else panic("this run has a tick")
  times = times_of(requests, tick)
  for at, time in times {
    for stop in timetable(times, tick).filter(due => plain.time < due <= time) {
      while step_plainly(edit plain, stop, tick) is some(step) {
        // A run with no tick can't follow there, so a copy goes on with the timetable.
        if is_all_but_whole(step, stop, tick) {
          expect ticking.step_toward(time)?.to == stop
          for cell, amount in plain.amounts() {
            expect (ticking.amounts()[cell] - amount).abs()
              <= 1 + plain.amounts().sum() / 10_000_000_000
          }

          plain = copy ticking
          continue
        }

        expect ticking.step_toward(time) == step
        expect ticking.row_snapshot() == plain.row_snapshot()
      }
    }

    expect ticking.step_toward(time) is none
    change(edit ticking, at)
    change(edit plain, at)
  }
}

test "a tick keeps to its timetable as the ends change" (
  setup: Setup,
  tenths: Tenths,
  requests: [Request; 8],
  edges: [Edge; 8],
) {
  tick = F64(tenths) / 10.0 * setup.cell_width()
  ends = flowstep.Boundary.ends(:open, :closed)
  expect_agreement(setup.start(ends, tick), setup.start(ends), requests, (edit run, at) => {
    run.set_ends(setup.end(edges[at]), setup.end(edges[7 - at]))
  })
}

test "a full tick keeps to its timetable, between times that stand in for ticks too" {
  setup = Setup {
    first: 100,
    rest: [0, 0],
    scale: 3,
    shape: :drift,
    runs_left: false,
    width: each(1..=10),
    courant: 7,
    limiter: none,
  }

  nudges = each(-1, 0, 1)
  requests = List.filled_by(6, at => Request { quarters: 4 * (at + 1), nudges })
  (ticking, plain) = (setup.start(:ring, setup.cell_width()), setup.start(:ring))
  expect_agreement(ticking, plain, requests, (edit _run, _at) => {})
}

test "a tick keeps to its timetable as a row's cap changes" (
  row: Row,
  tenths: Tenths,
  requests: [Request; 8],
  caps: [Percent?; 8],
) {
  tick = F64(tenths) / 10.0 * row.crossing_time()
  expect_agreement(row.start(tick), row.start(), requests, (edit run, at) => {
    run.set_cap(0, Row { ..row, caps: [caps[at]; 4] }.cap(0))
  })
}
