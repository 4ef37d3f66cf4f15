// Jumps under laws whose flux changes more than once between curving up and curving down.

import flowstep { Law, Options }
import ./helpers { is_near, jump, open }
import ./laws { Measurement, measured, measured_flux, measured_slope, one_crest, two_crests }

fn all_near(amounts: [Int], level: Int) -> Bool { amounts.all(amount => is_near(amount, level)) }

test "a jump splits into two shocks, with any tick or courant" {
  options = each(Options { tick: 0.5 }, Options { courant: 0.5 }, Options {})
  start = jump(10, 90, 1000)
  run = flowstep.solve(start, measured(two_crests), open, [4000.0], options)
  end = run.snapshots[0].amounts
  expect all_near(end[..495], 10) and all_near(end[505..1495], 50) and all_near(end[1505..], 90)

  crossed = end[1000..].sum() - start[1000..].sum() + run.ledger.right.outflow
  expect (crossed - 20_000).abs() <= 100
}

test "two shocks part under a table with one crest" {
  run = flowstep.solve(jump(15, 100, 1000), measured(one_crest), open, [3000.0])
  end = run.snapshots[0].amounts
  expect all_near(end[..395], 15) and all_near(end[405..495], 40) and all_near(end[505..], 100)
}

fn wavy_flux(density: F64) -> F64 {
  0.3 * density * (1.0 - density / 100.0) * (1.0 + 0.6 * (0.19 * density).sin())
}

fn wavy_speed(density: F64) -> F64 {
  0.3 * (1.0 - density / 50.0) * (1.0 + 0.6 * (0.19 * density).sin())
    + 0.3 * density * (1.0 - density / 100.0) * 0.6 * 0.19 * (0.19 * density).cos()
}

test "two shocks part under a smooth law" {
  law = Law { flux: wavy_flux, wave_speed: wavy_speed, max_density: 100.0 }
  run = flowstep.solve(jump(0, 80, 100), law, open, [400.0], Options { tick: 0.5 })
  end = run.snapshots[0].amounts
  expect all_near(end[..115], 0) and all_near(end[166..], 80)
  expect end[125..155].all(amount => 57 <= amount <= 61)
}

type Nudge = Int where -6 <= it <= 6
type Tenths = Int where 3 <= it <= 12

// A jump across most of a table. A random table seldom has shocks that are hard to part, so this is
// one of those above, with its inner points moved and a drift added.
data Riemann {
  has_two_crests: Bool,
  nudges: [(Nudge, Nudge); 3],
  drift: Nudge,
  low: Int where 0 <= it <= 12,
  high: Int where 97 <= it <= 100,
  rises: Bool,
  runs_left: Bool,
  courant: Int where 3 <= it <= 10,
  tick: Tenths?,
}

// A thousand units make a density of 1, so that rounding plays no part.
const cell_width = 1000.0

fn Riemann.points(self) -> List<Measurement> {
  var points = if @has_two_crests { copy two_crests } else { copy one_crest }
  for at, (across, up) in @nudges {
    points[at + 1] = (points[at + 1].0 + F64(across), points[at + 1].1 + F64(up))
  }

  way = if @runs_left { -1.0 } else { 1.0 }
  points.map(((density, flux)) => (density, way * (flux + F64(@drift) / 50.0 * density)))
}

fn Riemann.sides(self) -> (F64, F64) {
  if @rises { (F64(@low), F64(@high)) } else { (F64(@high), F64(@low)) }
}

// Osher's formula for the exact density at the place that has moved from the jump at `speed`. Seen
// from there, the flux is the least on the way up, or the greatest on the way down.
fn Riemann.exact_density(self, speed: F64) -> F64 {
  points = @points()
  corners = points.map(point => point.0.clamp(F64(@low), F64(@high)))
  sign = if @rises { 1.0 } else { -1.0 }
  corners.min_by(density => sign * (measured_flux(density, points) - speed * density))
    else panic("there's a corner")
}

// The mean error in the density, when the fastest wave has nearly reached an end.
fn Riemann.error(self, cells_a_side: Size) -> F64 {
  points = @points()
  fastest = points.map(point => measured_slope(point.0, points).abs()).max() else 0.0
  crossing_time = cell_width / fastest
  time = 0.9 * F64(cells_a_side) * crossing_time
  options = Options {
    cell_width,
    courant: F64(@courant) / 10.0,
    tick: @tick.map(tenths => F64(tenths) / 10.0 * crossing_time),
  }

  (left, right) = @sides()
  start = jump(Int(left * cell_width), Int(right * cell_width), cells_a_side)
  run = flowstep.solve(start, measured(points), open, [time], options)
  var sum = 0.0
  for cell, amount in run.snapshots[0].amounts {
    speed = (F64(cell - cells_a_side) + 0.5) * cell_width / time
    sum += (F64(amount) / cell_width - @exact_density(speed)).abs()
  }

  sum / F64(start.size)
}

// A front along a straight part of a table is the slowest to sharpen, by the square root. A coarse
// run can be lucky in where a shock falls, so the fine one is allowed one wrong cell more.
test "a jump nears its exact solution as the cells get finer" (case: Riemann) {
  expect case.error(192) <= 0.5 * case.error(12) + 100.0 / 384.0
}
