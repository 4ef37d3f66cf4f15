// Jumps under laws whose flux changes more than once between curving up and curving down.

import flowstep { Boundary, Law, Options }

const open = Boundary.ends(:open, :open)

// A density and its flux. A table is straight between these.
type Measurement = (F64, F64)

fn measured(points: List<Measurement>) -> Law {
  Law {
    flux: measured_flux(_, points),
    wave_speed: measured_slope(_, points),
    max_density: points[points.size - 1].0,
  }
}

fn measurement_below(density: F64, points: [Measurement]) -> Int {
  var below = 0
  while points[below + 1].0 < density { below += 1 }
  below
}

fn measured_slope(density: F64, points: List<Measurement>) -> F64 {
  below = measurement_below(density, points)
  (points[below + 1].1 - points[below].1) / (points[below + 1].0 - points[below].0)
}

fn measured_flux(density: F64, points: List<Measurement>) -> F64 {
  below = points[measurement_below(density, points)]
  below.1 + (density - below.0) * measured_slope(density, points)
}

const two_crests: List<Measurement> = [
  (0.0, 0.0),
  (20.0, 20.0),
  (50.0, 5.0),
  (80.0, 20.0),
  (100.0, 0.0),
]

const one_crest: List<Measurement> = [
  (0.0, 0.0),
  (20.0, 20.0),
  (40.0, 10.0),
  (90.0, 10.0),
  (100.0, 0.0),
]

fn jump(left: Int, right: Int, cells_a_side: Size) -> List<Int> {
  List.filled(cells_a_side, left) + List.filled(cells_a_side, right)
}

fn all_near(amounts: [Int], level: Int) -> Bool {
  amounts.all(amount => (amount - level).abs() <= 1)
}

test "a jump splits into two shocks, with any tick or courant" {
  options = each(Options { tick: 0.5 }, Options { courant: 0.5 }, Options {})
  start = jump(10, 90, 1000)
  run = flowstep.solve(start, measured(two_crests), open, [4000.0], options)
  end = run.snapshots[0].amounts
  expect all_near(end[..495], 10) and all_near(end[505..1495], 50) and all_near(end[1505..], 90)

  crossed = end[1000..].sum() - start[1000..].sum() + run.ledger.right.outflow
  expect (crossed - 20_000).abs() <= 100
}

test "two shocks part under a table with one crest" {
  run = flowstep.solve(jump(15, 100, 1000), measured(one_crest), open, [3000.0])
  end = run.snapshots[0].amounts
  expect all_near(end[..395], 15) and all_near(end[405..495], 40) and all_near(end[505..], 100)
}

fn wavy_flux(density: F64) -> F64 {
  0.3 * density * (1.0 - density / 100.0) * (1.0 + 0.6 * (0.19 * density).sin())
}

fn wavy_speed(density: F64) -> F64 {
  0.3 * (1.0 - density / 50.0) * (1.0 + 0.6 * (0.19 * density).sin())
    + 0.3 * density * (1.0 - density / 100.0) * 0.6 * 0.19 * (0.19 * density).cos()
}

test "two shocks part under a smooth law" {
  law = Law { flux: wavy_flux, wave_speed: wavy_speed, max_density: 100.0 }
  run = flowstep.solve(jump(0, 80, 100), law, open, [400.0], Options { tick: 0.5 })
  end = run.snapshots[0].amounts
  expect all_near(end[..115], 0) and all_near(end[166..], 80)
  expect end[125..155].all(amount => 57 <= amount <= 61)
}
