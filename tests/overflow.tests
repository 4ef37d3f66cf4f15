// A run that outgrows the count, a float or the clock stops, and says why.

import flowstep { Boundary, Cap, End, Law, Options, Stepper }
import ./helpers { open, pipe, rightward, tank, whole_cells }
import ./laws { strict_settling }
import ./setups { Edge, Row }

test "a feed that outgrows the count is too many units, and the steps before it stay taken" {
  ends = each(Boundary.ends(:feed(1e12), :closed), :ends(:closed, :feed(1e12)))
  var run = Stepper([0], Law.drift(0.0), ends)
  run.advance_to(9e6)
  expect run.amounts() == [9_000_000_000_000_000_000]
  expect run.advance_to(1e8) fails :too_many_units
  expect run.time > 9.2e6 and run.amounts() == [run.ledger().inflow()]
}

test "a density that outgrows a float is too many units" {
  ends = each(Boundary.ends(:feed(1e12), :closed), :ends(:closed, :feed(1e12)))
  var run = Stepper([0], Law.drift(0.0), ends, Options { cell_width: 1e-300 })
  expect run.advance_to(1.0) fails :too_many_units
}

test "a cell that feeds itself through an open end ends with too many units" {
  row = [pipe([20], 1.0), pipe([20, 20, 20], 1.0)]
  var run = Stepper.of_row(row, :ends(:open, :open), caps: [Cap { join: 0, rate: 0.0 }])
  expect run.advance_to(100.0) fails :too_many_units
}

test "a step that would overflow the count fails, and changes nothing" {
  var run = Stepper([0, 0], Law.drift(1.0), :ends(:reservoir(6e18), :open), whole_cells)
  expect run.advance_to(5.0) fails :too_many_units
  expect run.time == 1.0 and run.amounts() == [6_000_000_000_000_000_000, 0]
}

test "a step that would overflow a join's count fails, and changes nothing" {
  var ring = Stepper.of_row(List.filled(2, pipe([1 << 61], 1.0)), :ring, Options { courant: 1.0 })
  ring.advance_to(3.0)
  before = ring.row_snapshot()
  expect ring.advance_to(9.0) fails :too_many_units
  expect ring.row_snapshot() == before and before.counts == rightward([3 << 61; 2])
}

test "a feed that would overflow the count fails" {
  var run = Stepper([0], Law.drift(0.0), :ends(:feed(each(1.0, 1e18)), :closed))
  expect run.advance_to(1e30) fails :too_many_units
}

test "a reservoir that's too dense to count is refused for that reason" {
  var run = Stepper([0], Law.drift(1.0), :ends(:reservoir(each(1e19, 1e300)), :open))
  expect run.advance_to(1.0) fails :too_many_units
}

test "a pump that would really draw more than the ledger can count fails" {
  var run = Stepper([Int.max_value()], Law.drift(0.0), :ends(:feed(1.0), :feed(-1e300)))
  expect run.advance_to(1.0) fails :too_many_units
}

test "a wave that's too fast for the clock is still a step that's too short" {
  var ring = Stepper([0, 0], Law.drift(1e200), :ring, Options { cell_width: 1e-200 })
  expect ring.advance_to(1.0) fails :step_too_short(_)
  expect ring.time == 0.0
}

fn half_square(density: F64) -> F64 { density * density / 2.0 }
fn itself(density: F64) -> F64 { density }

test "a step that's too short for the clock fails, and doesn't spin" {
  // Burgers' law has no waves in an empty row, so one step goes far into the future.
  var run = Stepper([0], Law { flux: half_square, wave_speed: itself }, open)
  run.advance_to(1e20)
  run.set_ends(:reservoir(1.0), :open)
  expect run.advance_to(2e20) fails :step_too_short(_)
}

test "a density that overflows a float isn't passed to the law" {
  var bed = Stepper([0, 1 << 60], strict_settling(), tank, Options { cell_width: 1e-300 })
  expect bed.advance_to(1.0) fails :step_too_short(_)
}

// A feed that brings more than can be counted in from a few steps down to a tiny part of one.
data Flood { strength: Int where 0 <= it <= 400, is_left: Bool, other: Edge, has_tick: Bool }

test "whatever a flood pours into, it ends with too many units" (row: Row, flood: Flood) {
  set_time_limit(120s)
  calm = Row { ..row, ends: (flood.other, flood.other) }
  tick = if flood.has_tick { 0.3 * row.crossing_time() } else { none }
  var run = if each(false, true) {
    calm.start(tick)
  } else {
    row.first.start(calm.boundary(), tick)
  }

  run.advance_to(each(0.0, row.crossing_time()))

  feed = End.feed(2e18 * F64(1.1).powi(flood.strength) / row.crossing_time())
  other = row.first.end(flood.other)
  if flood.is_left { run.set_ends(feed, other) } else { run.set_ends(other, feed) }
  expect run.advance_to(6.0 * row.crossing_time()) fails :too_many_units
}
