// Claims the package's promises for laws of a caller's own, as README.md says to. `stet prove`
// proves them again with these laws, one of which loops, can panic and states a greatest density.

import flowstep { Boundary, Law, Options, RowSolution, Solution, Stepper, Stretch }

fn flux(density: F64, rate: F64) -> F64 { rate * density * density / 2.0 }
fn wave_speed(density: F64, rate: F64) -> F64 { rate * density }

fn burgers(rate: F64) -> Law { Law { flux: flux(_, rate), wave_speed: wave_speed(_, rate) } }

// The flux was measured at densities of 0, 1, 2 and so on, and is straight between them.
fn measured(fluxes: List<F64>) -> Law {
  Law {
    flux: measured_flux(_, fluxes),
    wave_speed: measured_slope(_, fluxes),
    max_density: F64(fluxes.size - 1),
  }
}

fn measured_flux(density: F64, fluxes: List<F64>) -> F64 {
  below = measurement_below(density)
  fluxes[below] + (density - F64(below)) * measured_slope(density, fluxes)
}

fn measured_slope(density: F64, fluxes: List<F64>) -> F64 {
  below = measurement_below(density)
  above = fluxes.get(below + 1) else panic("this density wasn't measured")
  above - fluxes[below]
}

fn measurement_below(density: F64) -> Int {
  var below = 0
  while F64(below + 1) < density { below += 1 }
  below
}

fn run(amounts: [Int], take law: Law, boundary: Boundary, times: [F64]) -> Solution {
  claim if succeeds {
    result.snapshots.size == times.size and every at, snapshot in result.snapshots {
      snapshot.accounts_for(amounts.size, amounts.sum())
        and snapshot.is_reached_from(amounts, law, boundary, Options {})
        and snapshot.time == times[at]
    }
  }

  flowstep.solve(amounts, law, boundary, times)
}

fn run_row(stretches: [Stretch], boundary: Boundary, times: [F64]) -> RowSolution {
  claim if succeeds {
    result.snapshots.size == times.size and every at, snapshot in result.snapshots {
      snapshot.accounts_for(stretches)
        and snapshot.is_reached_from(stretches, boundary, Options {}, [])
        and snapshot.time == times[at]
    }
  }

  flowstep.solve_row(stretches, boundary, times)
}

fn hold_at_red(edit road: Stepper, until: F64) {
  claim if succeeds { road.time == until }
  claim road.ledger().right == (old road).ledger().right

  road.set_ends(:open, :closed)
  road.advance_to(until)
}

fn main() {
  padded = Law { ..measured([0.0, 0.5, 2.0, 0.0, 0.0, 0.0]), max_density: none }
  for law in [burgers(1.0), measured([0.0, 0.5, 2.0, 0.0]), padded] {
    // Under either law, a density of 2 has a flux of 2.
    solution = run([2, 2, 2], copy law, :ends(:open, :open), [5.0])
    if solution.ledger.right.outflow != 10 { panic("the wrong amount left") }

    var road = Stepper([2, 2, 2], copy law, :ends(:open, :open))
    hold_at_red(edit road, 1.0)
    if road.amounts()[2] <= 2 { panic("nothing queued") }
  }

  // A join asks about every density up to a law's greatest, so the table has to state that.
  row = [burgers(1.0), measured([0.0, 0.5, 2.0, 0.0])].map(law => Stretch { amounts: [2, 2], law })
  counts = run_row(row, :ends(:open, :open), [5.0]).snapshots[0].counts
  if counts[0].rightward != 10 { panic("the wrong amount crossed") }
}
