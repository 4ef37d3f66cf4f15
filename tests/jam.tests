// A law of a caller's own that stops at a greatest density, as textbook formulas and tables do.

import flowstep { Boundary, Law, Ledger, Options, Stepper, Stretch }
import ./helpers { tank }
import ./laws { settling, settling_flux, settling_speed, strict_settling, within }
import ./setups { Edge, Row, Setup }

test "a bed settles, though rounding takes a cell past its jam" {
  run = flowstep.solve(List.filled(10, 9), settling(1.01), tank, [30.0], Options {
    cell_width: 0.1,
  })

  expect run.snapshots[0].amounts == [0] + List.filled(9, 10) and run.ledger == Ledger {}
}

test "a forecast at a closed end doesn't ask beyond the jam" {
  ends = Boundary.ends(:reservoir(50.0), :closed)
  run = flowstep.solve(List.filled(10, 50), strict_settling(), ends, [100.0])
  expect run.snapshots[0].amounts == List.filled(10, 100) and run.ledger.inflow() == 500
}

test "a reservoir above the jam fills a row at the crest's flow" {
  ends = Boundary.ends(:reservoir(500.0), :reservoir(0.0))
  expect flowstep.solve(List.filled(5, 0), settling(1.5), ends, [100.0]).ledger.inflow() == 1859
}

test "a cell may start overfull" {
  expect flowstep.solve([150, 0], settling(1.5), tank, [1000.0]).snapshots[0].amounts == [50, 100]
}

test "a feed may overfill a cell" {
  run = flowstep.solve([100, 100], settling(1.5), :ends(:feed(7.0), :closed), [10.0])
  expect run.snapshots[0].amounts == [170, 100] and run.ledger.inflow() == 70
}

test "a greatest density must be finite and above 0" {
  law = Law { ..settling(1.5), max_density: each(0.0, -1.0, F64.infinity(), F64.nan()) }
  expect Stepper([1], law, tank) fails :bad_setting(:max_density)
  expect flowstep.solve([1], law, tank, []) fails :bad_setting(:max_density)
}

test "a law that states no greatest density is refused where it has no value" {
  law = Law { flux: settling_flux(_, 1.5), wave_speed: settling_speed(_, 1.5) }
  expect flowstep.solve([150, 0], law, tank, [1000.0]) fails :bad_flux(_)
}

// A settling law that's known only up to `last`, where its flux is 0 only if that's `full`.
data Partial { speed: F64, full: F64, exponent: F64, last: F64 }

// The strict form panics beyond its range, and the other does for itself what the package should.
fn Partial.percent(self, density: F64, is_strict: Bool) -> F64 {
  covered = if is_strict { within(density, @last) } else { min(density, @last) }
  100.0 * (covered / @full)
}

fn partial_flux(density: F64, law: Partial, is_strict: Bool) -> F64 {
  law.speed * law.full / 100.0 * settling_flux(law.percent(density, is_strict), law.exponent)
}

fn partial_speed(density: F64, law: Partial, is_strict: Bool) -> F64 {
  law.speed * settling_speed(law.percent(density, is_strict), law.exponent)
}

fn Partial.law(self, is_strict: Bool) -> Law {
  Law {
    flux: partial_flux(_, self, is_strict),
    wave_speed: partial_speed(_, self, is_strict),
    max_density: if is_strict { @last } else { none },
  }
}

// The percent by which a law stops short of a full cell.
type Shortfall = Int where 0 <= it < 100

fn Partial.new(setup: Setup, hundredths: u8, shortfall: Int) -> Partial {
  Partial {
    speed: setup.speed(),
    full: setup.density(100),
    exponent: 1.0 + F64(hundredths) / 100.0,
    last: setup.density(100 - shortfall),
  }
}

test "a law is asked only within its range, and anything denser counts as its greatest" (
  setup: Setup,
  ends: (Edge, Edge)?,
  hundredths: u8,
  shortfall: Shortfall,
) {
  partial = Partial(setup, hundredths, each(0, shortfall))
  boundary = setup.boundary(ends)
  start = setup.start(boundary)
  times = [1.0, 7.3].map(time => time * setup.cell_width())
  expect flowstep.solve(
    start.amounts(),
    partial.law(is_strict: true),
    boundary,
    times,
    start.options,
  )
    == flowstep.solve(
      start.amounts(),
      partial.law(is_strict: false),
      boundary,
      times,
      start.options,
    )
}

test "a join asks a law only within its range too" (
  row: Row,
  hundredths: u8,
  shortfall: Shortfall,
) {
  runs = [true, false].map(is_strict => {
    stretches = row.setups().map(setup => {
      Stretch { ..setup.stretch(), law: Partial(setup, hundredths, shortfall).law(is_strict) }
    })

    flowstep.solve_row(stretches, row.boundary(), [7.3 * row.crossing_time()], row.first.options())
  })

  expect runs[0] == runs[1]
}
