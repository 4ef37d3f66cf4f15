// A run that has to stop says why.

import flowstep { Boundary, Cap, End, Law, Options, Stepper }
import ./helpers { pipe }
import ./setups { Edge, Row }

test "a feed that outgrows the count is too many units, and the steps before it stay taken" {
  ends = each(Boundary.ends(:feed(1e12), :closed), :ends(:closed, :feed(1e12)))
  var tank = Stepper([0], Law.drift(0.0), ends)
  tank.advance_to(9e6)
  expect tank.amounts() == [9_000_000_000_000_000_000]
  expect tank.advance_to(1e8) fails :too_many_units
  expect tank.time > 9.2e6 and tank.amounts() == [tank.ledger().inflow()]
}

test "a density that outgrows a float is too many units" {
  ends = each(Boundary.ends(:feed(1e12), :closed), :ends(:closed, :feed(1e12)))
  var run = Stepper([0], Law.drift(0.0), ends, Options { cell_width: 1e-300 })
  expect run.advance_to(1.0) fails :too_many_units
}

test "a cell that feeds itself through an open end ends with too many units" {
  row = [pipe([20], 1.0), pipe([20, 20, 20], 1.0)]
  var run = Stepper.of_row(row, :ends(:open, :open), caps: [Cap { join: 0, rate: 0.0 }])
  expect run.advance_to(100.0) fails :too_many_units
}

test "a wave that's too fast for the clock is still a step that's too short" {
  var ring = Stepper([0, 0], Law.drift(1e200), :ring, Options { cell_width: 1e-200 })
  expect ring.advance_to(1.0) fails :step_too_short(_)
  expect ring.time == 0.0
}

// A feed that brings more than can be counted in from a few steps down to a tiny part of one.
data Flood { strength: Int where 0 <= it <= 400, is_left: Bool, other: Edge, has_tick: Bool }

test "whatever a flood pours into, it ends with too many units" (row: Row, flood: Flood) {
  set_time_limit(120s)
  calm = Row { ..row, ends: (flood.other, flood.other) }
  tick = if flood.has_tick { 0.3 * row.crossing_time() } else { none }
  var run = if each(false, true) {
    calm.start(tick)
  } else {
    row.first.start(calm.boundary(), tick)
  }

  run.advance_to(each(0.0, row.crossing_time()))

  feed = End.feed(2e18 * F64(1.1).powi(flood.strength) / row.crossing_time())
  other = row.first.end(flood.other)
  if flood.is_left { run.set_ends(feed, other) } else { run.set_ends(other, feed) }
  expect run.advance_to(6.0 * row.crossing_time()) fails :too_many_units
}
